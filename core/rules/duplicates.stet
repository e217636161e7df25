// What makes a duplicate. A delivery is named by its position, since two may look alike.
part of rules

pub spec fn delivery_at(records: [Record], position: Int) -> Delivery? {
  if records.get(position) is some(:delivery(delivery)) { delivery } else { none }
}

// Two deliveries of one message, in order of time. A tie goes by their places in a batch, and
// then by position.
pub spec fn arrives_before(records: [Record], earlier: Int, later: Int) -> Bool {
  delivery_at(records, earlier) is some(first)
    and delivery_at(records, later) is some(second)
    and first.message == second.message
    and (first.at, first.place_in_batch, earlier) < (second.at, second.place_in_batch, later)
}

pub spec fn could_refer_to(records: [Record], ack: Ack, position: Int) -> Bool {
  delivery_at(records, position) is some(delivery)
    and delivery.message == ack.message
    and delivery.consumer == ack.consumer
    and delivery.at <= ack.started
    and (ack.receipt is none or delivery.receipt == ack.receipt)
}

// The ack was accepted, and this is the latest delivery that it could refer to.
pub spec fn confirms(records: [Record], ack: Ack, position: Int) -> Bool {
  ack.answer == :accepted
    and could_refer_to(records, ack, position)
    and every other in 0..records.size {
      if could_refer_to(records, ack, other) { not arrives_before(records, position, other) }
    }
}

pub spec fn is_finished(records: [Record], position: Int, promises: Promises) -> Bool {
  promises.done_when == :delivered
    or (any record in records { record is :ack(ack) and confirms(records, ack, position) })
    or any at, record in records {
      record is :commit(commit)
        and commit.answer == :accepted
        and acknowledges(records, at, position)
    }
}

// The queue had confirmed the delivery at `position` before it made this one.
pub spec fn was_confirmed_before(
  records: [Record],
  position: Int,
  delivery: Delivery,
  promises: Promises,
) -> Bool {
  (any record in records {
    record is :ack(ack)
      and confirms(records, ack, position)
      and left_after(delivery, ack.ended, ack.consumer, promises)
  })
    or any at, record in records {
      record is :commit(commit)
        and commit.answer == :accepted
        and acknowledges(records, at, position)
        and left_after(delivery, commit.ended, commit.consumer, promises)
    }
}

// The earlier delivery used up a copy of the message, so the later one needed another.
pub spec fn is_repeat_of(records: [Record], earlier: Int, later: Int, promises: Promises) -> Bool {
  opaque
  arrives_before(records, earlier, later)
    and delivery_at(records, later) is some(delivery)
    and if is_finished(records, later, promises) {
      is_finished(records, earlier, promises)
    } else {
      was_confirmed_before(records, earlier, delivery, promises)
    }
}

// How many copies earlier deliveries had used up.
pub spec fn copies_used(records: [Record], position: Int, promises: Promises) -> Int {
  opaque
  range_list(0, records.size).count(earlier => is_repeat_of(records, earlier, position, promises))
}

// How many copies the producers may have put in the queue in time for this delivery.
pub spec fn copies_sent(records: [Record], delivery: Delivery, promises: Promises) -> Int {
  opaque
  records.count(record => could_supply(record, delivery, promises))
}

pub spec fn is_repeated(records: [Record], id: Str, promises: Promises) -> Bool {
  any position, record in records {
    record is :delivery(delivery)
      and delivery.message == id
      and copies_used(records, position, promises) > 0
  }
}

// The delivery at `later` is of the very copy that was done with at `earlier`, by a commit or by
// being delivered.
pub spec fn is_replay_of(records: [Record], earlier: Int, later: Int, promises: Promises) -> Bool {
  delivery_at(records, earlier) is some(first)
    and delivery_at(records, later) is some(second)
    and is_same_copy(first, second)
    and ((promises.done_when == :delivered
        and earlier != later
        and first.partition is not none
        and first.offset is not none)
      or any at, record in records {
        record is :commit(commit)
          and commit.answer == :accepted
          and acknowledges(records, at, earlier)
          and left_after(second, commit.ended, commit.consumer, promises)
      })
}

// One of its copies came again, which no retry can account for.
pub spec fn is_replayed(records: [Record], id: Str, promises: Promises) -> Bool {
  opaque
  any earlier in 0..records.size, later in 0..records.size {
    records[later] is :delivery(delivery)
      and delivery.message == id
      and is_replay_of(records, earlier, later, promises)
  }
}

// It's repeated, and the producers' retries can't account for that.
pub spec fn is_redelivered(records: [Record], id: Str, promises: Promises) -> Bool {
  is_replayed(records, id, promises) or any position, record in records {
    record is :delivery(delivery)
      and delivery.message == id
      and copies_used(records, position, promises)
        >= max(1, copies_sent(records, delivery, promises))
  }
}

// The queue accepted acks of it with two different receipts, so its work was done twice.
pub spec fn has_two_receipts(records: [Record], id: Str) -> Bool {
  any one in records, other in records {
    accepted_receipt(one, id) is some(first)
      and accepted_receipt(other, id) is some(second)
      and first != second
  }
}

pub spec fn accepted_receipt(record: Record, id: Str) -> Text? {
  if record is :ack(ack) and ack.message == id and ack.answer == :accepted {
    ack.receipt
  } else {
    none
  }
}
