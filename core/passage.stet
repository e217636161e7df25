// The moments in a message's life that bear on order, and what it takes to overtake.
import ./batches { ConsumerTime, are_mixed_times }
import ./life { Life, phantom_is_right }
import ./promises { Allowance, Promises }
import ./records { Delivery, Logged, Record, Send }
import ./rules

part proofs/passage

// A time that one record gives.
pub data Mark {
  position: Int,
  clock: Text,  // The producer or consumer that logged it.
  at: Moment,
  rank: Int,  // Orders the marks that one clock gave the same time.

  // This is the earliest of its kind by the clocks, but one from another clock may really be.
  is_contested: Bool = false,
}

pub data Passage {
  id: Text,
  key: Text,
  offered: Mark,            // It can't have been in the queue before this.
  acceptances: List<Mark>,  // It was surely in the queue by each of these, which have one time.
  received: Mark,           // Its first delivery. Redeliveries have no bearing on order.
}

// Returns none for a message whose order can't be judged.
pub fn Passage.of(id: Str, life: Life, mixed: Set<ConsumerTime>, promises: Promises) -> Passage? {
  claim if result is some(passage) {
    passage.id == id and if life.has_one_key() { passage.summarizes(life, mixed, promises) }
  }

  claim if life.has_one_key() and has_order(life, promises) { result is not none }

  key = try (try life.sends.first()).record.key
  if life.phantom_origin(promises) is not none { return none }

  // A `filter` before a `map` would copy every send, here and below.
  starts = life.sends.filter_map(send => if send.record.may_have_landed() {
    start_mark(send, promises)
  } else {
    none
  })

  offered = try earliest(starts, promises.clock_skew)
  arrivals = life.deliveries.map(delivery => delivery_mark(delivery, mixed))
  received = try earliest(arrivals, promises.delivery_margin())

  // A queue that may lose messages might drop the accepted copy and deliver a later one.
  may_be_later_copy =
    starts.size > 1 and promises.delivery.may_lose and not promises.deduplicates_sends
  answers = life.sends.filter_map(send => if send.record.answer == :accepted {
    end_mark(send, promises)
  } else {
    none
  })

  prove starts.size == life.sends.count(send => send.record.answer != :refused)
  prove may_be_later_copy == may_drop_first_copy(life, promises)
  acceptances = if may_be_later_copy { List<Mark>() } else { first_acceptances(answers, promises) }
  Passage { id, key, offered, acceptances, received }
}

// The earliest answer, and then any that other producers had at the very same time. One that waits
// may have started its next send then too, which only its own acceptance shows.
fn first_acceptances(answers: [Mark], promises: Promises) -> List<Mark> {
  claim every answer in answers {
    result.first() is some(mark) and mark.leads(answer, promises.clock_skew)
  }

  claim every mark in result {
    any answer in answers { mark.agrees_with(answer) }
  }

  first = earliest(answers, promises.clock_skew) else return []
  if not promises.producers_wait { return [first] }
  [first] + answers.filter(answer => answer.at == first.at and answer.clock != first.clock)
}

// Whether it overtook the other, going by `accepted`, which is one of the other's acceptances.
pub fn Passage.overtakes(self, other: Passage, accepted: Mark, promises: Promises) -> Bool {
  @key == other.key
    and accepted.precedes(@offered, promises.clock_skew)
    and @received.precedes(other.received, promises.delivery_margin())
}

fn Mark.precedes(self, later: Mark, margin: Allowance) -> Bool {
  @is_before(later, margin, is_one_clock: @clock == later.clock and not later.is_contested)
}

// Times from two clocks have to differ by more than `margin`.
pub fn Mark.is_before(self, later: Mark, margin: Allowance, is_one_clock: Bool) -> Bool {
  if is_one_clock { (@at, @rank) < (later.at, later.rank) } else { later.at - @at > margin }
}

fn earliest(marks: [Mark], margin: Allowance) -> Mark? {
  claim if result is some(first) {
    (every mark in marks { first.leads(mark, margin) })
      and any mark in marks { first.agrees_with(mark) }
  }

  claim (result is none) == marks.is_empty()
  claim if result is some(first) and first.is_contested {
    any mark in marks { mark.clock != first.clock }
  }

  first = try marks.min_by(mark => (mark.at, mark.clock[..], mark.rank))
  is_contested = marks.any(mark => mark.clock != first.clock and not first.precedes(mark, margin))
  Mark { ..first, is_contested }
}

// At one time by its clock, a producer that waits first ends a send that began earlier, then makes
// any that take no time, and last starts one that ends later. Nothing shows the order of those in
// the middle, nor of any sends if producers don't wait.
const first_rank = -1
const middle_rank = 0
const last_rank = 1

fn start_mark(send: Logged<Send>, promises: Promises) -> Mark {
  rank = if shows_rank(send.record, promises) { last_rank } else { middle_rank }
  Mark { position: send.position, clock: send.record.producer, at: send.record.started, rank }
}

fn end_mark(send: Logged<Send>, promises: Promises) -> Mark {
  rank = if shows_rank(send.record, promises) { first_rank } else { middle_rank }
  Mark { position: send.position, clock: send.record.producer, at: send.record.ended, rank }
}

fn shows_rank(send: Send, promises: Promises) -> Bool {
  promises.producers_wait and send.started < send.ended
}

// A delivery's rank is its place in its batch. At a mixed time they all get one rank, so that none
// precedes another.
fn delivery_mark(logged: Logged<Delivery>, mixed: Set<ConsumerTime>) -> Mark {
  Delivery { consumer, at, place_in_batch, .. } = logged.record
  rank = if mixed.has((consumer, at)) { 0 } else { place_in_batch }
  Mark { position: logged.position, clock: consumer, at, rank }
}

// The claims above are written in these terms.

// The two are alike, but for whether they're contested.
pub spec fn Mark.agrees_with(self, mark: Mark) -> Bool {
  @position == mark.position and @clock == mark.clock and @at == mark.at and @rank == mark.rank
}

// It's no later than the other mark. Unless it's contested, it's surely before one of another
// clock.
pub spec fn Mark.leads(self, other: Mark, margin: Allowance) -> Bool {
  @at <= other.at
    and if @clock == other.clock {
      @at < other.at or @rank <= other.rank
    } else {
      @is_contested or other.at - @at > margin
    }
}

// What a passage says of its message's records.
pub spec fn Passage.summarizes(
  self,
  life: Life,
  mixed: Set<ConsumerTime>,
  promises: Promises,
) -> Bool {
  life.phantom_origin(promises) is none
    and (if @offered.is_contested {
      any send in life.sends { send.record.producer != @offered.clock }
    })
    and (if @received.is_contested {
      any delivery in life.deliveries { delivery.record.consumer != @received.clock }
    })
    and (every send in life.sends {
      if send.record.answer == :accepted and not may_drop_first_copy(life, promises) {
        @acceptances.first() is some(mark)
          and mark.leads(end_mark(send, promises), promises.clock_skew)
      }
    })
    and (any send in life.sends {
      send.record.answer != :refused and @offered.agrees_with(start_mark(send, promises))
    })
    and (every send in life.sends {
      send.record.key == some(@key)
        and (send.record.answer == :refused
          or @offered.leads(start_mark(send, promises), promises.clock_skew))
    })
    and (any delivery in life.deliveries { @received.agrees_with(delivery_mark(delivery, mixed)) })
    and (every delivery in life.deliveries {
      @received.leads(delivery_mark(delivery, mixed), promises.delivery_margin())
    })
    and every mark in @acceptances {
      not may_drop_first_copy(life, promises) and any send in life.sends {
        send.record.answer == :accepted and mark.agrees_with(end_mark(send, promises))
      }
    }
}

// It overtook the other, going by any of the other's acceptances.
pub spec fn Passage.is_ahead_of(self, other: Passage, promises: Promises) -> Bool {
  any accepted in other.acceptances { @overtakes(other, accepted, promises) }
}

pub spec fn has_order(life: Life, promises: Promises) -> Bool {
  life.phantom_origin(promises) is none
    and not life.deliveries.is_empty()
    and any send in life.sends { send.record.key is not none }
}

pub spec fn may_drop_first_copy(life: Life, promises: Promises) -> Bool {
  promises.delivery == :at_most_once
    and not promises.deduplicates_sends
    and life.sends.count(send => send.record.answer != :refused) > 1
}

// A delivery's mark, in terms of the log.
spec fn arrival_mark(records: [Record], position: Int, delivery: Delivery) -> Mark {
  Delivery { consumer, at, place_in_batch, .. } = delivery
  rank = if rules.repeats_a_place(records, consumer, at) { 0 } else { place_in_batch }
  Mark { position, clock: consumer, at, rank }
}

// What it says of the log.
pub spec fn Passage.is_drawn_from(self, records: [Record], promises: Promises) -> Bool {
  opaque
  not rules.is_phantom(records, @id, promises)
    and records.get(@offered.position) is some(:send(offer))
    and rules.may_land(:send(offer), @id)
    and @offered.agrees_with(
      start_mark(Logged { position: @offered.position, record: offer }, promises)
    )
    and records.get(@received.position) is some(:delivery(arrival))
    and arrival.message == @id
    and @received.agrees_with(arrival_mark(records, @received.position, arrival))
    and (every position, record in records {
      if record is :send(send) and send.message == @id {
        send.key == some(@key)
          and (send.answer == :refused
            or @offered.leads(
              start_mark(Logged { position, record: send }, promises),
              promises.clock_skew,
            ))
      }
    })
    and (every position, record in records {
      if record is :delivery(delivery) and delivery.message == @id {
        @received.leads(arrival_mark(records, position, delivery), promises.delivery_margin())
      }
    })
    and every mark in @acceptances {
      not rules.may_be_later_copy(records, @id, promises)
        and records.get(mark.position) is some(:send(send))
        and send.message == @id
        and send.answer == :accepted
        and mark.agrees_with(end_mark(Logged { position: mark.position, record: send }, promises))
    }
}

// It's as early and as certain as the log allows.
pub spec fn Passage.is_exact(self, records: [Record], promises: Promises) -> Bool {
  opaque
  (if @offered.is_contested {
    any record in records {
      record is :send(send) and send.message == @id and send.producer != @offered.clock
    }
  })
    and (if @received.is_contested {
      any record in records {
        record is :delivery(delivery)
          and delivery.message == @id
          and delivery.consumer != @received.clock
      }
    })
    and every position, record in records {
      if record is :send(send)
          and send.message == @id
          and send.answer == :accepted
          and not rules.may_be_later_copy(records, @id, promises) {
        @acceptances.first() is some(mark)
          and mark.leads(end_mark(Logged { position, record: send }, promises), promises.clock_skew)
      }
    }
}

pub spec fn is_judged_for_order(records: [Record], id: Str, promises: Promises) -> Bool {
  not rules.is_phantom(records, id, promises)
    and rules.was_delivered(records, id)
    and any record in records {
      record is :send(send) and send.message == id and send.key is not none
    }
}
