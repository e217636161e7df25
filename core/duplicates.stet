// Tells a duplicate from a redelivery that the queue owed.
//
// Each send that may have landed puts up to one copy of a message in the queue, and each finished
// delivery uses one up. A delivery that comes after a finished one is a duplicate, and it's the
// queue's own doing if no copy was left for it, or if its offset shows that its copy was used up.
import ./commits { Counted, copy_of }
import ./life { Life, could_cause }
import ./promises { Promises }
import ./records { Ack, Delivery, Record, Send }
import ./rules

part proofs/duplicates

pub type Cause =
  | resent       // The producer's retries can account for it.
  | redelivered  // They can't, since they made too few copies or an offset shows one coming twice.

// When a consumer learned that the queue was done with a delivery.
type Finish { consumer: Str, at: Moment }

// Whether one copy is too few for its deliveries.
pub fn is_duplicated(life: Life, promises: Promises) -> Bool {
  proved require life.is_well_formed()
  claim result == is_repeated(life, promises)

  life.deliveries.size >= 2 and runs_short(life, List.filled(life.deliveries.size, 1), promises)
}

// Whose doing a duplicate is.
pub fn cause_of(life: Life, promises: Promises) -> Cause {
  proved require life.is_well_formed()
  claim (result == :redelivered) == is_redelivered(life, promises)

  if has_too_few_sends(life, promises) or has_replay(life, promises) {
    :redelivered
  } else {
    :resent
  }
}

// Whether the sends made too few copies for the deliveries.
fn has_too_few_sends(life: Life, promises: Promises) -> Bool {
  proved require life.is_well_formed()
  claim result == runs_out_of_copies(life, promises)

  sends = sends_in_order(life)
  supply = life.deliveries.map(logged => max(1, copies_for(logged.record, sends, promises)))
  prove every index, logged in life.deliveries {
    supply[index] == max(1, copies_sent(life, logged.record, promises))
  }

  runs_short(life, supply, promises)
}

// Whether one copy came again after the queue was done with it. No retry can account for that,
// since a retry's copy would have another offset.
fn has_replay(life: Life, promises: Promises) -> Bool {
  proved require life.is_well_formed()
  claim result == is_replayed(life, promises)

  copies = life.deliveries.group_by(logged => copy_of(logged.record))
  if promises.done_when == :delivered
      and copies.any((copy_id, own) => copy_id is (some(_), some(_)) and own.size > 1) {
    return true
  }

  life.commits.any(counted => {
    committed = life.deliveries[counted.delivery].record
    finish = Finish { consumer: committed.consumer, at: counted.cover.ended }
    not counted.cover.timed_out
      and copies[copy_of(committed)].any(logged => finish.precedes(logged.record, promises))
  })
}

// Whether some delivery came when earlier ones had used up all the copies that there were for it.
// `supply` has that number for each delivery.
fn runs_short(life: Life, supply: [Int], promises: Promises) -> Bool {
  proved require life.is_well_formed() and supply.size == life.deliveries.size
  claim result == any index, copies in supply { copies_used(life, index, promises) >= copies }

  finished_at = finish_times(life, promises)
  var finishes = List<Finish>()
  for index, logged in life.deliveries {
    invariant finishes.size
      == range_list(0, index).count(earlier => is_finished(life, earlier, promises))
    invariant if promises.done_when == :acknowledged {
      every later in life.deliveries {
        finishes.count(finish => finish.precedes(later.record, promises))
          == range_list(0, index)
            .count(earlier => was_confirmed_before(life, earlier, later.record, promises))
      }
    }

    invariant every earlier in 0..index { copies_used(life, earlier, promises) < supply[earlier] }

    delivery = logged.record
    prove if finished_at[index] is not none {
      copies_used(life, index, promises) == finishes.size
    } by {
      unfold copies_used(life, index, promises)
    }

    prove if finished_at[index] is none {
      copies_used(life, index, promises)
        == finishes.count(finish => finish.precedes(delivery, promises))
    } by {
      unfold copies_used(life, index, promises)
    }

    // Two finished deliveries need two copies, even if they overlapped.
    is_done = finished_at[index] is not none
    copies = supply[index]
    if finishes.size >= copies
        and (is_done or finishes.count(finish => finish.precedes(delivery, promises)) >= copies) {
      return true
    }

    if finished_at[index] is some(at) { finishes.push(Finish { consumer: delivery.consumer, at }) }
  }

  false
}

// The sends that may have landed, with the first to begin first.
fn sends_in_order(life: Life) -> List<Send> {
  claim are_in_order(result)
  claim is_permutation(
    result,
    life.sends.map(send => send.record).filter(send => send.may_have_landed()),
  )

  var sends = life.sends.map(send => send.record).filter(send => send.may_have_landed())
  sends.sort_by(send => send.started)
  sends
}

fn copies_for(delivery: Delivery, sends: [Send], promises: Promises) -> Int {
  proved require are_in_order(sends)
  claim result == sends.count(send => could_cause(send, delivery, promises))

  sends.partition_point(send => could_cause(send, delivery, promises))
}

// For each delivery, when it was first known to be finished, if it ever was.
fn finish_times(life: Life, promises: Promises) -> List<Moment?> {
  proved require life.is_well_formed()
  claim result.size == life.deliveries.size
  claim every index, time in result { (time is not none) == is_finished(life, index, promises) }
  claim if promises.done_when == :acknowledged {
    are_first_confirmed(result, life, life.acks.size, life.commits.size)
  }

  if promises.done_when == :delivered {
    return life.deliveries.map(delivery => some(delivery.record.at))
  }

  var times = List<Moment?>.filled(life.deliveries.size, none)
  for done, logged in life.acks {
    invariant times.size == life.deliveries.size
    invariant are_first_confirmed(times, life, done, 0)

    ack = logged.record
    if ack.answer != :accepted { continue }
    index = life.delivery_for(ack) else panic("check_life refuses an ack that has no delivery")
    times[index] = min(times[index] else ack.ended, ack.ended)
  }

  for done, counted in life.commits {
    invariant times.size == life.deliveries.size
    invariant are_first_confirmed(times, life, life.acks.size, done)

    Counted { cover, delivery } = counted
    if not cover.timed_out {
      times[delivery] = min(times[delivery] else cover.ended, cover.ended)
    }
  }

  times
}

// Whether it was finished before the delivery left the queue.
fn Finish.precedes(self, delivery: Delivery, promises: Promises) -> Bool {
  promises.is_surely_before(
    @at,
    delivery.at - promises.transit,
    is_one_clock: @consumer == delivery.consumer,
  )
}

// The claims above are written in these terms. Each is a rule of core/rules/duplicates.stet, for
// one life, in which a delivery is named by its index.

spec fn confirms(life: Life, ack: Ack, index: Int) -> Bool {
  ack.answer == :accepted and life.is_delivery_for(ack, index)
}

spec fn commits_to(counted: Counted, index: Int) -> Bool {
  not counted.cover.timed_out and counted.delivery == index
}

spec fn is_finished(life: Life, index: Int, promises: Promises) -> Bool {
  promises.done_when == :delivered
    or (any logged in life.acks { confirms(life, logged.record, index) })
    or any counted in life.commits { commits_to(counted, index) }
}

spec fn was_confirmed_before(
  life: Life,
  index: Int,
  delivery: Delivery,
  promises: Promises,
) -> Bool {
  (any logged in life.acks {
    confirms(life, logged.record, index)
      and rules.left_after(delivery, logged.record.ended, logged.record.consumer, promises)
  })
    or any counted in life.commits {
      commits_to(counted, index)
        and life.deliveries.get(index) is some(own)
        and rules.left_after(delivery, counted.cover.ended, own.record.consumer, promises)
    }
}

spec fn is_repeat_of(life: Life, earlier: Int, later: Int, promises: Promises) -> Bool {
  if is_finished(life, later, promises) {
    is_finished(life, earlier, promises)
  } else {
    life.deliveries.get(later) is some(logged)
      and was_confirmed_before(life, earlier, logged.record, promises)
  }
}

spec fn copies_used(life: Life, index: Int, promises: Promises) -> Int {
  opaque
  range_list(0, index).count(earlier => is_repeat_of(life, earlier, index, promises))
}

spec fn copies_sent(life: Life, delivery: Delivery, promises: Promises) -> Int {
  opaque
  life.sends.count(send => could_cause(send.record, delivery, promises))
}

spec fn has_no_copy_left(life: Life, index: Int, promises: Promises) -> Bool {
  life.deliveries.get(index) is some(logged)
    and copies_used(life, index, promises) >= max(1, copies_sent(life, logged.record, promises))
}

pub spec fn is_repeated(life: Life, promises: Promises) -> Bool {
  any index in 0..life.deliveries.size { copies_used(life, index, promises) > 0 }
}

spec fn runs_out_of_copies(life: Life, promises: Promises) -> Bool {
  any index in 0..life.deliveries.size { has_no_copy_left(life, index, promises) }
}

spec fn is_replay_of(life: Life, earlier: Int, later: Int, promises: Promises) -> Bool {
  life.deliveries.get(earlier) is some(first)
    and life.deliveries.get(later) is some(second)
    and copy_of(first.record) == copy_of(second.record)
    and ((promises.done_when == :delivered
        and earlier != later
        and copy_of(first.record) is (some(_), some(_)))
      or any counted in life.commits {
        commits_to(counted, earlier)
          and rules.left_after(second.record, counted.cover.ended, first.record.consumer, promises)
      })
}

spec fn is_replayed(life: Life, promises: Promises) -> Bool {
  opaque
  any earlier in 0..life.deliveries.size, later in 0..life.deliveries.size {
    is_replay_of(life, earlier, later, promises)
  }
}

// The cause is `:redelivered`.
pub spec fn is_redelivered(life: Life, promises: Promises) -> Bool {
  runs_out_of_copies(life, promises) or is_replayed(life, promises)
}

// Each time is the earliest at which one of the first so many acks and commits confirmed its
// delivery.
spec fn are_first_confirmed(times: [Moment?], life: Life, acks: Int, commits: Int) -> Bool {
  0 <= acks <= life.acks.size and 0 <= commits <= life.commits.size and every index, time in times {
    (every at in 0..acks {
      if confirms(life, life.acks[at].record, index) {
        time is some(first) and first <= life.acks[at].record.ended
      }
    })
      and (every at in 0..commits {
        if commits_to(life.commits[at], index) {
          time is some(first) and first <= life.commits[at].cover.ended
        }
      })
      and if time is some(first) {
        (any at in 0..acks {
          confirms(life, life.acks[at].record, index) and life.acks[at].record.ended == first
        })
          or any at in 0..commits {
            commits_to(life.commits[at], index) and life.commits[at].cover.ended == first
          }
      }
  }
}

spec fn are_in_order(sends: [Send]) -> Bool {
  every j, send in sends {
    send.may_have_landed() and every i in 0..j { sends[i].started <= send.started }
  }
}
