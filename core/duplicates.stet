// Tells a duplicate from a redelivery that the queue owed.
//
// Each send that may have landed puts up to one copy of a message in the queue, and each finished
// delivery uses one up. A delivery that comes after a finished one is a duplicate, and it's the
// queue's own doing if no copy was left for it.
import ./life { Life, could_cause }
import ./promises { Promises }
import ./records { Delivery }

pub type Cause =
  | resent       // The producer's retries are enough to account for it.
  | redelivered  // They aren't.

// When a consumer learned that the queue was done with a delivery.
type Finish { consumer: Str, at: Moment }

pub fn find(life: Life, promises: Promises) -> Cause? {
  claim if result is not none { life.deliveries.size >= 2 }

  if life.deliveries.size < 2 { return none }

  var sends = life.sends.map(send => send.record).filter(send => send.may_have_landed())
  sends.sort_by(send => send.started)
  finished_at = finish_times(life, promises)

  var finishes = List<Finish>(), cause: Cause? = none
  for index, logged in life.deliveries {
    delivery = logged.record
    copies = sends.partition_point(send => could_cause(send, delivery, promises))

    // Two finished deliveries need two copies, even if they overlapped.
    is_finished = finished_at[index] is not none
    if finishes.any(finish => is_finished or finish.precedes(delivery, promises)) {
      if finishes.size >= copies
          and (is_finished
            or finishes.count(finish => finish.precedes(delivery, promises)) >= copies) {
        return :redelivered
      }

      cause = :resent
    }

    if finished_at[index] is some(at) { finishes.push(Finish { consumer: delivery.consumer, at }) }
  }

  cause
}

// For each delivery, when it was first known to be finished, if it ever was.
fn finish_times(life: Life, promises: Promises) -> List<Moment?> {
  if promises.done_when == :delivered {
    return life.deliveries.map(delivery => some(delivery.record.at))
  }

  var times = List<Moment?>.filled(life.deliveries.size, none)
  for logged in life.acks {
    ack = logged.record
    if ack.answer != :accepted { continue }
    index = life.delivery_for(ack) else panic("reconstruct refuses an ack that has no delivery")
    times[index] = min(times[index] else ack.ended, ack.ended)
  }

  times
}

fn Finish.precedes(self, delivery: Delivery, promises: Promises) -> Bool {
  promises.is_surely_before(@at, delivery.at, is_one_clock: @consumer == delivery.consumer)
}
