// Gathers each message's records, and decides what became of it.
import ./commits { Counted }
import ./covers
import ./duplicates
import ./promises { Promises }
import ./records { Ack, Delivery, Logged, Record, Send, cite, has_commits, positions }
import ./rules

part proofs/life

// A sent message's final classification.
pub type Fate =
  | delivered   // It arrived, and was acknowledged if it had to be.
  | duplicated  // It arrived again after the queue should have been done with it.
  | lost        // The queue accepted it, and its grace period passed.
  | pending     // It's still within its grace period.
  | uncertain   // Its grace period passed, but the queue never said that it had accepted it.
  | refused     // The queue refused every send, and didn't deliver it.
  | phantom     // It was delivered, though every send was refused or hadn't yet begun.

// Why no send can account for a delivery.
pub type Origin = never_sent | refused | not_yet_sent

// The records that name one message, and the commits that count for it.
pub data Life {
  sends: List<Logged<Send>> = [],
  deliveries: List<Logged<Delivery>> = [],  // The earliest is first.
  acks: List<Logged<Ack>> = [],
  commits: List<Counted> = [],  // One commit may be here for several copies.
}

// The lives have no commits until `count_commits` adds them.
pub fn gather(records: [Record]) -> Map<Text, Life> {
  claim are_gathered_from(result, records)

  var lives = Map<Text, Life>()
  for position, record in records {
    invariant every id, life in lives {
      life.collects(id, records, position) and life.is_in_log_order() and life.commits.is_empty()
    }

    invariant every earlier in 0..position {
      if records[earlier].message() is some(id) { lives.has(id) }
    }

    id = record.message() else continue
    lives.get_or_insert(id, Life {}).add(position, record)
  }

  for _, edit life in lives { life.sort_deliveries() }
  lives
}

fn Life.add(edit self, position: Int, record: Record) {
  match record {
    :send(send) => @sends.push(Logged { position, record: send })
    :delivery(delivery) => @deliveries.push(Logged { position, record: delivery })
    :ack(ack) => @acks.push(Logged { position, record: ack })
    :assignment(_) | :commit(_) => {}
  }
}

fn Life.sort_deliveries(edit self) {
  claim @sends == old @sends and @acks == old @acks and @commits == old @commits
  claim is_permutation(@deliveries, old @deliveries)
  claim if (old self).is_in_log_order() { @is_sorted() }

  @deliveries.sort_by(arrival_order)
}

fn arrival_order(delivery: Logged<Delivery>) -> (Moment, Int, Int) {
  (delivery.record.at, delivery.record.place_in_batch, delivery.position)
}

pub fn count_commits(edit lives: Map<Text, Life>, records: [Record]) {
  proved require every record in records { not rules.needs_offset(records, record) }
  proved require are_gathered_from(lives, records)
    and every _, life in lives { life.is_consistent() }
  claim describe_all(lives, records)
  claim every _, life in lives { life.is_consistent() }

  if not has_commits(records) { return }
  least = covers.find(records)
  for _, edit life in lives { life.count_commits(least) }
}

fn Life.count_commits(edit self, least: [covers.Cover?]) {
  proved require @is_sorted() and @is_consistent()
  proved require every logged in @deliveries { 0 <= logged.position < least.size }
  claim @sends == old @sends and @deliveries == old @deliveries and @acks == old @acks
  claim every id: Text, records: List<Record> {
    if (old self).is_gathered_from(id, records) and covers.are_least(least, records) {
      @has_its_commits(records)
    }
  } by {
    commits.holds_of_log(@commits, old self, id, records, least)
  }

  @commits = commits.count(self, least)
}

// The index in `deliveries` of the one that an ack refers to.
pub fn Life.delivery_for(self, ack: Ack) -> Int? {
  claim if @is_sorted() { (result is not none) == @has_delivery_for(ack) }
  claim if @is_sorted() and result is some(index) { @is_delivery_for(ack, index) }

  earlier = @deliveries.partition_point(delivery => delivery.record.at <= ack.started)
  @deliveries[..earlier].find_last_where(delivery => fits(ack, delivery.record))
}

// An ack with no receipt fits any of its consumer's deliveries.
fn fits(ack: Ack, delivery: Delivery) -> Bool {
  delivery.consumer == ack.consumer and (ack.receipt is none or delivery.receipt == ack.receipt)
}

pub fn Life.history(self, records: [Record]) -> List<Logged<Record>> {
  claim every id: Text {
    if @describes(id, records) { rules.is_history(result, records, id) }
  }

  cite(records, positions(@sends) + positions(@deliveries) + positions(@acks) + @commit_positions())
}

fn Life.commit_positions(self) -> List<Int> {
  claim every j in 0..result.size, i in 0..j { result[i] < result[j] }
  claim every counted in @commits { result.has(counted.cover.position) }
  claim every position in result {
    any counted in @commits { counted.cover.position == position }
  }

  var cited = @commits.map(counted => counted.cover.position)
  cited.sort()
  cited.dedup()
  cited
}

pub fn Life.fate(self, promises: Promises, ended: Moment) -> Fate {
  proved require @is_well_formed()

  if @phantom_origin(promises) is not none { return :phantom }
  if duplicates.is_duplicated(self, promises) { return :duplicated }
  if @may_be_done(promises) { return :delivered }
  if not @sends.any(send => send.record.may_have_landed()) { return :refused }
  if @is_within_grace(promises, ended) { return :pending }
  if @sends.any(send => send.record.answer == :accepted) { :lost } else { :uncertain }
}

// Returns none if some send can account for every delivery.
pub fn Life.phantom_origin(self, promises: Promises) -> Origin? {
  first = try @deliveries.min_by(delivery => delivery.record.at)
  if @sends.is_empty() { return :never_sent }
  if not @sends.any(send => send.record.may_have_landed()) { return :refused }
  if @sends.any(send => could_cause(send.record, first.record, promises)) { return none }
  :not_yet_sent
}

// A delivery may come before the send's answer, and even long after it has timed out.
pub fn could_cause(send: Send, delivery: Delivery, promises: Promises) -> Bool {
  send.may_have_landed() and send.started - delivery.at <= promises.clock_skew
}

// An ack or a commit that timed out may have counted, so the queue doesn't owe another delivery.
fn Life.may_be_done(self, promises: Promises) -> Bool {
  match promises.done_when {
    :delivered => not @deliveries.is_empty()
    :acknowledged => @acks.any(ack => ack.record.answer != :refused) or not @commits.is_empty()
  }
}

// The grace period starts again with each of the message's records, apart from a refused send. A
// message that a commit counts for is done, and needs no grace.
fn Life.is_within_grace(self, promises: Promises, ended: Moment) -> Bool {
  wait = promises.grace + promises.clock_skew
  @sends.any(send => send.record.may_have_landed() and ended - send.record.ended <= wait)
    or @deliveries.any(delivery => ended - delivery.record.at <= wait)
    or @acks.any(ack => ended - ack.record.ended <= wait)
}

// The claims above are written in these terms.

pub spec fn Life.has_one_key(self) -> Bool {
  every logged in @sends { logged.record.key == @sends[0].record.key }
}

pub spec fn Life.has_delivery_for(self, ack: Ack) -> Bool {
  any logged in @deliveries { fits(ack, logged.record) and logged.record.at <= ack.started }
}

pub spec fn Life.is_delivery_for(self, ack: Ack, index: Int) -> Bool {
  0 <= index < @deliveries.size
    and fits(ack, @deliveries[index].record)
    and @deliveries[index].record.at <= ack.started
    and every later in index + 1..@deliveries.size {
      not fits(ack, @deliveries[later].record) or @deliveries[later].record.at > ack.started
    }
}

pub spec fn Life.is_consistent(self) -> Bool {
  @has_one_key() and every logged in @acks { @has_delivery_for(logged.record) }
}

spec fn Life.is_in_log_order(self) -> Bool {
  every j in 0..@deliveries.size, i in 0..j { @deliveries[i].position < @deliveries[j].position }
}

pub spec fn Life.is_sorted(self) -> Bool {
  every j in 0..@deliveries.size, i in 0..j {
    arrival_order(@deliveries[i]) < arrival_order(@deliveries[j])
  }
}

// Of the first `count` records, this life has all that name the message, and no others.
pub spec fn Life.collects(self, id: Str, records: [Record], count: Int) -> Bool {
  0 <= count <= records.size
    and (every j in 0..@sends.size, i in 0..j { @sends[i].position < @sends[j].position })
    and (every j in 0..@acks.size, i in 0..j { @acks[i].position < @acks[j].position })
    and (every logged in @sends {
      0 <= logged.position < count
        and records[logged.position] == :send(logged.record)
        and logged.record.message == id
    })
    and (every logged in @deliveries {
      0 <= logged.position < count
        and records[logged.position] == :delivery(logged.record)
        and logged.record.message == id
    })
    and (every logged in @acks {
      0 <= logged.position < count
        and records[logged.position] == :ack(logged.record)
        and logged.record.message == id
    })
    and every position in 0..count {
      match records[position] {
        :send(send) => send.message != id or any logged in @sends { logged.position == position }
        :delivery(delivery) => delivery.message != id
          or any logged in @deliveries { logged.position == position }
        :ack(ack) => ack.message != id or any logged in @acks { logged.position == position }
        :assignment(_) | :commit(_) => true
      }
    }
}

pub spec fn Life.is_gathered_from(self, id: Str, records: [Record]) -> Bool {
  @collects(id, records, records.size) and @is_sorted()
}

pub spec fn Life.has_its_commits(self, records: [Record]) -> Bool {
  opaque
  commits.are_all_of(@commits, self, records)
}

pub spec fn Life.is_well_formed(self) -> Bool {
  @is_sorted() and every counted in @commits { 0 <= counted.delivery < @deliveries.size }
}

pub spec fn Life.describes(self, id: Str, records: [Record]) -> Bool {
  @is_gathered_from(id, records) and @is_well_formed() and @has_its_commits(records)
}

spec fn name_all(lives: Map<Text, Life>, records: [Record]) -> Bool {
  every record in records {
    if record.message() is some(id) { lives.has(id) }
  }
}

pub spec fn are_gathered_from(lives: Map<Text, Life>, records: [Record]) -> Bool {
  (every id, life in lives {
    life.is_gathered_from(id, records) and life.commits.is_empty()
  }) and name_all(lives, records)
}

pub spec fn describe_all(lives: Map<Text, Life>, records: [Record]) -> Bool {
  (every id, life in lives { life.describes(id, records) }) and name_all(lives, records)
}
