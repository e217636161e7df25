// Audits a simulated queue whose real behavior is known. Its clients time out, retry, crash and
// hand over, their clocks disagree, and their deliveries take time. Its consumers either
// acknowledge each message, or now and then commit an offset.
import queueaudit { Answer, Assignment, Completion, Guarantee, Promises, Record, Report }
import random
import ./helpers { ack, assign, commit, deliver, run, send }

const clock_skew = 6
const handover = 4
const grace = 50

const key_count = 4

// One copy of a message. A retry that lands makes another, with its own `offset`.
data Entry { id: Text, offset: Int }

data Partition {
  name: Text,
  holder: Text,
  held_since: Int = 100,
  waiting: List<Entry> = [],  // The copies that the queue isn't done with.
  next_offset: Int = 0,       // With commits, the holder reads on from here.
}

// A delivery that has left the queue.
data Flight { entry: Entry, partition: Int, consumer: Text, due: Int, receipt: Text? }

// How the consumers fill in `place_in_batch`.
type Numbering = unnumbered | each_from_zero | running_on

type Queue {
  promises: Promises,
  rng: random.Rng,
  clock_errors: Map<Text, Int>,
  transit: Int,
  gives_receipts: Bool,
  uses_commits: Bool,
  gives_offsets: Bool = false,  // It does so even without commits.
  numbering: Numbering = :unnumbered,
  now: Int = 100,
  partitions: List<Partition>,
  on_the_way: List<Flight> = [],
  landed: Set<Text> = Set(),
  promised: Set<Text> = Set(),  // The producer was told that these were accepted.
  consumed: Set<Text> = Set(),
  received: Map<(Text, Int), List<Entry>> = Map(),  // By consumer and partition, with commits.
  committers: Map<Entry, Set<Text>> = Map(),        // Whose accepted commits covered each copy.
  next_message: Int = 0,
  records: List<Record> = [],
}

fn Queue.new(seed: u64, uses_commits: Bool) -> Queue {
  var rng = random.new(seed)

  // A consumer has `handover` to give a partition up, and as long again for its last deliveries.
  transit = if rng.below(4) == 0 { 0 } else { 1 + rng.below(2 * handover) }
  promises = Promises {
    delivery: Guarantee.all[rng.below(3)],
    done_when: if uses_commits { :acknowledged } else { Completion.all[rng.below(2)] },
    deduplicates_sends: rng.below(2) == 0,
    order_within_key: true,
    one_consumer_per_partition: true,
    handover: handover * 1ms,
    grace: grace * 1ms,
    clock_skew: clock_skew * 1ms,
    transit: transit * 1ms,
  }

  var clock_errors = Map<Text, Int>()
  for name in ["p0", "p1", "c0", "c1", "c2"] { clock_errors[name] = rng.below(clock_skew + 1) }
  partitions =
    List.filled_by(1 + rng.below(3), index => Partition { name: "q{index}", holder: "c{index}" })
  gives_receipts = rng.below(2) == 0
  Queue { promises, rng, clock_errors, transit, gives_receipts, uses_commits, partitions }
}

fn Queue.clock(self, name: Str) -> Int { @now + @clock_errors[name] }

fn Queue.one_in(edit self, times: Int) -> Bool { @rng.below(times) == 0 }

fn Queue.draw_answer(edit self) -> Answer {
  match @rng.below(6) {
    0 => :refused
    1 | 2 => :unknown
    else => :accepted
  }
}

// A new message or a retry reaches the queue, perhaps well after its producer gave up on it.
fn Queue.produce(edit self) {
  if not @one_in(3) { @next_message += 1 }
  number = @next_message - @rng.below(2)
  id = "m{number}"
  key = number.floor_div(3).floor_mod(key_count)
  producer = "p{@rng.below(2)}"
  answer = @draw_answer()
  ended = @clock(producer) + (if answer == :unknown { -@rng.below(30) } else { @rng.below(3) })
  started = min(ended, @clock(producer)) - @rng.below(3)
  @records.push(send(id, started, ended, answer, "k{key}", producer))

  if answer == :accepted { @promised.add(id) }
  if answer == :refused or (answer == :unknown and @one_in(2)) { return }
  if not (@promises.deduplicates_sends and @landed.has(id)) {
    @partitions[key % @partitions.size].waiting.push(Entry { id, offset: @records.size })
  }

  @landed.add(id)
}

// The partition's first message leaves for its holder. Until the queue is done with it, it may
// leave again, even while it's still on its way. With commits, it's the first that the holder
// hasn't read since it last went back to the committed offset.
fn Queue.dispatch(edit self, index: Int, delay: Int) {
  Partition { holder, waiting, next_offset, .. } = copy @partitions[index]
  entry = waiting.first_where(unread => unread.offset >= next_offset) else {
    if @uses_commits { @idle(index) }
    return
  }

  if @uses_commits { @partitions[index].next_offset = entry.offset + 1 }
  due = max(@now + delay, @last_due(holder))
  receipt: Text? = if @gives_receipts { "r{@rng.below(3)}" } else { none }
  @on_the_way.push(Flight { entry, partition: index, consumer: holder, due, receipt })
  if @promises.done_when == :delivered { @finish(index) }
  @wait(0)
}

// A consumer gets its deliveries in the order that they left, so a new one can't arrive before
// this.
fn Queue.last_due(self, consumer: Str) -> Int {
  (@on_the_way.last_where(flight => flight.consumer == consumer) else return @now).due
}

// Lets time pass, and each delivery arrive when it's due.
fn Queue.wait(edit self, duration: Int) {
  end = @now + duration
  while @on_the_way.find_min_by(flight => flight.due) is some(next)
      and @on_the_way[next].due <= end {
    flight = @on_the_way.remove(next)
    @now = flight.due
    @consume(flight)
  }

  @now = end
}

fn Queue.consume(edit self, flight: Flight) {
  Flight { entry, partition, consumer, receipt, .. } = flight
  at = @clock(consumer)
  name = copy @partitions[partition].name
  @records.push(
    deliver(
      entry.id,
      at,
      consumer,
      partition: name,
      receipt: receipt,
      offset: @logged(entry.offset),
    )
  )
  if @uses_commits {
    @received.get_or_insert((consumer, partition), []).push(entry)
    if @one_in(4) { @commit_read(consumer, partition) }
    return
  }

  if @promises.done_when == :delivered {
    @consumed.add(entry.id)
    return
  }

  if @one_in(4) { return }  // The consumer crashed.

  // The queue accepts no ack of a copy that it's already done with.
  is_owed = @partitions[partition].waiting.first() == entry
  var answer = @draw_answer()
  if answer == :accepted and not is_owed { answer = :refused }
  @records.push(ack(entry.id, at, at + @rng.below(5), answer, consumer, receipt))
  if answer != :refused { @consumed.add(entry.id) }
  if answer == :refused or (answer == :unknown and @one_in(2)) { return }
  if is_owed { @finish(partition) }
}

fn Queue.logged(self, offset: Int) -> Int? {
  if @uses_commits or @gives_offsets { offset } else { none }
}

// The holder has nothing more to read. It commits, or restarts from the committed offset.
fn Queue.idle(edit self, index: Int) {
  if @one_in(4) {
    @partitions[index].next_offset = 0
  } else {
    @commit_read(copy @partitions[index].holder, index)
  }
}

// The consumer commits the offset after the last one that it read. It may no longer be the holder,
// or may have got the partition back and read nothing since.
fn Queue.commit_read(edit self, consumer: Str, index: Int) {
  entries = copy @received.get_or_insert((consumer, index), [])
  offset = if entries.last() is some(last) { last.offset + 1 } else { 0 }
  answer = @draw_answer()
  at = @clock(consumer)
  @records.push(commit(offset, at, at + @rng.below(5), answer, consumer, @partitions[index].name))
  if answer == :refused { return }
  for entry in entries {
    if entry.offset >= offset { continue }
    @consumed.add(entry.id)
    if answer == :accepted { @committers.get_or_insert(entry, Set()).add(consumer) }
  }

  if answer == :unknown and @one_in(2) { return }
  if not @forgets() {
    @partitions[index].waiting.retain(entry => entry.offset >= offset)
  }
}

// Under at-least-once, the queue may forget that it's done with a message.
fn Queue.forgets(edit self) -> Bool { @promises.delivery == :at_least_once and @one_in(5) }

fn Queue.finish(edit self, index: Int) {
  if not @forgets() { @drop_first(index) }
}

fn Queue.drop_first(edit self, index: Int) {
  edit waiting = @partitions[index].waiting
  if not waiting.is_empty() { _ = waiting.remove(0) }
}

// The partition's holder logs its assignment.
fn Queue.log_holder(edit self, index: Int, until: Int?) {
  Partition { name, holder, held_since, .. } = @partitions[index]
  error = @clock_errors[holder]
  @records.push(assign(holder, held_since + error, until.map(time => time + error), name))
}

// The old consumer is slow to hear of it, and may not have by the end of the test.
fn Queue.hand_over(edit self, index: Int, is_heard: Bool = true) {
  until = max(@now + @rng.below(handover + 1), @last_due(@partitions[index].holder) - handover)
  @log_holder(index, if is_heard { until } else { none })
  @partitions[index].holder = "c{@rng.below(3)}"
  @partitions[index].held_since = @now
  @partitions[index].next_offset = 0
}

// A backlog builds up. The old consumer's last message is slow, and the new one's first are quick.
fn Queue.hand_over_under_load(edit self, index: Int) {
  for _ in 0..6 {
    @wait(3)
    @produce()
  }

  @dispatch(index, @transit)
  @hand_over(index)
  for _ in 0..3 { @dispatch(index, 0) }
}

// A partition's holder stays on after the end, for one more message.
fn Queue.linger(edit self, index: Int) {
  Partition { name, holder, .. } = copy @partitions[index]
  delay = @rng.below(30)
  @records.push(send("late{index}", @clock("p1"), @clock("p1"), :accepted, none, "p1"))
  offset = @logged(@records.size)
  @records.push(
    deliver("late{index}", @clock(holder) + delay, holder, partition: name, offset: offset)
  )
  @log_holder(index, if @one_in(3) { @now + delay } else { none })
}

// The consumers stop listening, perhaps in the middle of a handover, and some later than others. A
// producer may wait on for the answer to its last send.
fn Queue.stop(edit self) {
  for index in 0..@partitions.size {
    if @one_in(2) { @hand_over(index, is_heard: false) }
  }

  @now += @rng.below(handover + 1)
  for index in 0..@partitions.size {
    if @one_in(3) {
      @linger(index)
    } else {
      @log_holder(index, if @one_in(3) { @now } else { none })
    }
  }

  if @one_in(2) {
    @records.push(send("last", @clock("p0"), @clock("p0") + 30, :unknown, none, "p0"))
  }
}

// Splits what each consumer got into batches, one or more at a time, and numbers them.
fn Queue.number_deliveries(edit self) {
  if @numbering == :unnumbered { return }
  var latest = Map<Text, (Moment, Int)>()
  for edit record in @records {
    if edit record is :delivery(delivery) {
      if latest.get(delivery.consumer) is some((at, place))
          and (@numbering == :running_on or (at == delivery.at and @rng.below(3) > 0)) {
        delivery.place_in_batch = place + 1
      }

      latest[delivery.consumer] = (delivery.at, delivery.place_in_batch)
    }
  }
}

// Runs a stress test, lets the consumers catch up and waits out the grace period.
fn Queue.stress(edit self, drops_messages: Bool) -> Report {
  for _ in 0..400 {
    @wait(@rng.below(3))
    index = @rng.below(@partitions.size)
    match @rng.below(20) {
      0 => if @one_in(2) { @hand_over(index) } else { @hand_over_under_load(index) }
      1 => if drops_messages { @drop_first(index) }
      2..=9 => @produce()
      else => @dispatch(index, @rng.below(@transit + 1))
    }
  }

  for index in 0..@partitions.size {
    while not @partitions[index].waiting.is_empty() {
      @wait(1)
      @dispatch(index, @rng.below(@transit + 1))
    }
  }

  @wait(2 * grace)
  @stop()
  @number_deliveries()
  @rng.shuffle(edit @records)
  run(@records, @promises, @now)
}

test "a queue that keeps its promises is never accused" (seed: u64) {
  var queue = Queue(seed, uses_commits: each(false, true))
  queue.numbering = each(Numbering.all)
  queue.gives_offsets = seed % 2 == 0
  expect queue.stress(drops_messages: queue.promises.delivery == :at_most_once).violations == []
}

test "a queue that drops messages is caught for exactly those that it had accepted" (seed: u64) {
  var queue = Queue(seed, uses_commits: each(false, true))
  report = queue.stress(drops_messages: true)
  lost = report.messages.filter(message => message.fate == :lost).map(message => message.id)
  expect Set.of(lost) == queue.promised.difference(queue.consumed)
}

// Otherwise the first test would pass even if the audit ignored `transit`.
test "the honest queue is slow enough to be accused, if transit isn't allowed for" {
  var duplicating = 0, overtaking = 0
  for seed in 0..200 {
    var queue = Queue(u64(seed), uses_commits: false)
    queue.promises.transit = 0s
    violations = queue.stress(drops_messages: false).violations
    if violations.any(finding => finding.anomaly is :duplicate(_, _)) { duplicating += 1 }
    if violations.any(finding => finding.anomaly is :overtaking(_, _)) { overtaking += 1 }
  }

  expect min(duplicating, overtaking) >= 5
}

// Otherwise the first test would pass even if every commit that covers a copy counted for it.
test "with commits, the honest queue replays, gives partitions back and has slow deliveries" {
  var replaying = 0, giving_back = 0, slow = 0
  for seed in 0..200 {
    var queue = Queue(u64(seed), uses_commits: true)
    if queue.promises.delivery == :at_least_once { continue }
    expect queue.stress(drops_messages: false).is_clean()
    if queue.is_accused(Promises { ..queue.promises, done_when: :delivered }) { replaying += 1 }
    if queue.is_accused(Promises { ..queue.promises, transit: 0s }) { slow += 1 }
    if queue.committers.any((_, consumers) => consumers.size > 1) and queue.has_returning_holder() {
      giving_back += 1
    }
  }

  expect min(replaying, giving_back) >= 100 and slow >= 5
}

fn Queue.is_accused(self, promises: Promises) -> Bool {
  run(@records, promises, @now).violations.any(finding => finding.anomaly is :duplicate(_, _))
}

// Whether some consumer held a partition both before and after another did.
fn Queue.has_returning_holder(self) -> Bool {
  var assignments = List<Assignment>()
  for record in @records {
    if record is :assignment(held) { assignments.push(held) }
  }

  assignments.sort_by(held => held.from)
  assignments.group_by(held => held.partition).any((_, turns) => {
    var holders = turns.map(held => held.consumer)
    holders.dedup()
    holders.size > Set.of(holders).size
  })
}
