// The moments in a message's life that bear on order, and what it takes to overtake.
import ./life { Life }
import ./promises { Promises }
import ./records { Delivery, Logged, Record, Send }
import ./rules

// A time that one record gives.
pub data Mark {
  position: Int,
  clock: Text,  // The producer or consumer that logged it.
  at: Moment,
  place_in_batch: Int = 0,

  // This is the earliest of its kind by the clocks, but one from another clock may really be.
  is_contested: Bool = false,
}

pub data Passage {
  id: Text,
  key: Text,
  offered: Mark,    // It can't have been in the queue before this.
  accepted: Mark?,  // It was surely in the queue by this.
  received: Mark,   // Its first delivery. Redeliveries have no bearing on order.
}

// Returns none for a message whose order can't be judged.
pub fn Passage.of(id: Str, life: Life, promises: Promises) -> Passage? {
  claim if result is some(passage) {
    passage.id == id and if life.has_one_key() { passage.summarizes(life) }
  }

  if life.phantom_origin(promises) is not none { return none }
  sends = life.sends.filter(send => send.record.may_have_landed())
  key = try (try sends.first()).record.key
  offered = try earliest(sends.map(start_mark), promises)
  received = try earliest(life.deliveries.map(delivery_mark), promises)

  // A queue that may lose messages might drop the accepted copy and deliver a later one.
  may_be_later_copy =
    sends.size > 1 and promises.delivery.may_lose and not promises.deduplicates_sends
  answers = sends.filter(send => send.record.answer == :accepted).map(end_mark)
  accepted = if may_be_later_copy { none } else { earliest(answers, promises) }
  Passage { id, key, offered, accepted, received }
}

pub fn Passage.overtakes(self, other: Passage, promises: Promises) -> Bool {
  accepted = other.accepted else return false
  @key == other.key
    and accepted.precedes(@offered, promises)
    and @received.precedes(other.received, promises)
}

fn Mark.precedes(self, later: Mark, promises: Promises) -> Bool {
  @is_before(later, promises, is_one_clock: @clock == later.clock and not later.is_contested)
}

pub fn Mark.is_before(self, later: Mark, promises: Promises, is_one_clock: Bool) -> Bool {
  promises.is_surely_before(@at, later.at, is_one_clock)
    or (is_one_clock and @at == later.at and @place_in_batch < later.place_in_batch)
}

fn earliest(marks: [Mark], promises: Promises) -> Mark? {
  claim if result is some(first) {
    (every mark in marks { first.at <= mark.at }) and any mark in marks {
      first.at == mark.at and first.place_in_batch == mark.place_in_batch
    }
  }

  first = try marks.min_by(mark => (mark.at, mark.clock[..], mark.place_in_batch))
  is_contested = marks.any(mark => mark.clock != first.clock and not first.precedes(mark, promises))
  Mark { ..first, is_contested }
}

fn start_mark(send: Logged<Send>) -> Mark {
  Mark { position: send.position, clock: send.record.producer, at: send.record.started }
}

fn end_mark(send: Logged<Send>) -> Mark { Mark { ..start_mark(send), at: send.record.ended } }

fn delivery_mark(logged: Logged<Delivery>) -> Mark {
  Delivery { consumer, at, place_in_batch, .. } = logged.record
  Mark { position: logged.position, clock: consumer, at, place_in_batch }
}

// What a passage says of its message's sends.
pub spec fn Passage.summarizes(self, life: Life) -> Bool {
  @offered.place_in_batch == 0
    and (any send in life.sends { send.record.answer != :refused })
    and (every send in life.sends {
      send.record.key == some(@key)
        and (send.record.answer == :refused or @offered.at <= send.record.started)
    })
    and if @accepted is some(mark) {
      mark.place_in_batch == 0 and any send in life.sends {
        send.record.answer == :accepted and send.record.ended == mark.at
      }
    }
}

pub proof fn overtaking_is_fair(
  first: Passage,
  second: Passage,
  lives: Map<Text, Life>,
  records: [Record],
  promises: Promises,
) {
  require lives.get(first.id) is some(life)
    and life.describes(first.id, records)
    and first.summarizes(life)
  require lives.get(second.id) is some(life)
    and life.describes(second.id, records)
    and second.summarizes(life)
  require second.overtakes(first, promises)
  claim rules.were_sent_in_turn(records, first.id, second.id)
}
