// What makes an overtaking.
part of rules

// A producer that waits may start a send just as another ends. But if neither took any time, either
// may have been first.
pub spec fn is_sent_before(earlier: Send, later: Send, promises: Promises) -> Bool {
  is_surely_before(earlier.ended, earlier.producer, later.started, later.producer, promises)
    or (promises.producers_wait
      and earlier.producer == later.producer
      and earlier.ended == later.started
      and (earlier.started < earlier.ended or later.started < later.ended))
}

// This send was accepted before any send that could land the other message began, and they share a
// key.
pub spec fn is_sent_ahead(records: [Record], earlier: Send, id: Str, promises: Promises) -> Bool {
  earlier.answer == :accepted
    and earlier.key is not none
    and may_have_landed(records, id)
    and every record in records {
      if record is :send(later) and later.message == id and later.answer != :refused {
        later.key == earlier.key and is_sent_before(earlier, later, promises)
      }
    }
}

// The consumer got this delivery at that time, and in that place.
pub spec fn is_placed(record: Record, consumer: Str, at: Moment, place: Int) -> Bool {
  record is :delivery(delivery)
    and delivery.consumer == consumer
    and delivery.at == at
    and delivery.place_in_batch == place
}

// It's one of the consumer's deliveries at that time, and an earlier one in the list has its place.
pub spec fn reuses_place(records: [Record], position: Int, consumer: Str, at: Moment) -> Bool {
  delivery_at(records, position) is some(delivery)
    and delivery.consumer == consumer
    and delivery.at == at
    and any earlier in 0..position {
      is_placed(records[earlier], consumer, at, delivery.place_in_batch)
    }
}

pub spec fn repeats_a_place(records: [Record], consumer: Str, at: Moment) -> Bool {
  opaque
  any position in 0..records.size { reuses_place(records, position, consumer, at) }
}

// One consumer gets its deliveries in the order that they left the queue.
pub spec fn is_received_before(
  records: [Record],
  first: Delivery,
  second: Delivery,
  promises: Promises,
) -> Bool {
  if first.consumer == second.consumer {
    first.at < second.at
      or (first.at == second.at
        and first.place_in_batch < second.place_in_batch
        and not repeats_a_place(records, first.consumer, first.at))
  } else {
    left_after(second, first.at, first.consumer, promises)
  }
}

// The other message arrived too, but each of its deliveries came after this one.
pub spec fn is_received_ahead(
  records: [Record],
  earlier: Delivery,
  id: Str,
  promises: Promises,
) -> Bool {
  was_delivered(records, id) and every record in records {
    if record is :delivery(later) and later.message == id {
      is_received_before(records, earlier, later, promises)
    }
  }
}

// A queue that may lose messages might have dropped one copy, and delivered a later one.
pub spec fn may_be_later_copy(records: [Record], id: Str, promises: Promises) -> Bool {
  promises.delivery == :at_most_once
    and not promises.deduplicates_sends
    and any j in 0..records.size, i in 0..j {
      may_land(records[i], id) and may_land(records[j], id)
    }
}

pub spec fn may_land(record: Record, id: Str) -> Bool {
  record is :send(send) and send.message == id and send.answer != :refused
}

pub spec fn was_overtaken(records: [Record], first: Str, second: Str, promises: Promises) -> Bool {
  opaque
  (any record in records {
    record is :send(send)
      and send.message == first
      and is_sent_ahead(records, send, second, promises)
  })
    and (any record in records {
      record is :delivery(delivery)
        and delivery.message == second
        and is_received_ahead(records, delivery, first, promises)
    })
    and not is_phantom(records, first, promises)
    and not is_phantom(records, second, promises)
    and not may_be_later_copy(records, first, promises)
}

// One producer made every send of the two messages, or they were further apart than the skew.
pub spec fn are_plainly_sent(
  records: [Record],
  first: Str,
  second: Str,
  promises: Promises,
) -> Bool {
  (every one in records, other in records {
    if one is :send(a) and other is :send(b) and a.message == first and b.message == second {
      a.producer == b.producer
    }
  })
    or any one in records {
      one is :send(earlier)
        and earlier.message == first
        and earlier.answer == :accepted
        and every other in records {
          if other is :send(later) and may_land(other, second) {
            earlier.ended.micros() + promises.clock_skew.micros() < later.started.micros()
          }
        }
    }
}

// One consumer had every delivery of the two messages, or they were further apart than the skew and
// the transit together.
pub spec fn are_plainly_received(
  records: [Record],
  first: Str,
  second: Str,
  promises: Promises,
) -> Bool {
  (every one in records, other in records {
    if one is :delivery(a)
        and other is :delivery(b)
        and a.message == first
        and b.message == second {
      a.consumer == b.consumer
    }
  })
    or any one in records {
      one is :delivery(earlier) and earlier.message == first and every other in records {
        if other is :delivery(later) and later.message == second {
          earlier.at.micros() + promises.clock_skew.micros() + promises.transit.micros()
            < later.at.micros()
        }
      }
    }
}

// An overtaking that's no close call between several clocks.
pub spec fn was_plainly_overtaken(
  records: [Record],
  first: Str,
  second: Str,
  promises: Promises,
) -> Bool {
  opaque
  was_overtaken(records, first, second, promises)
    and are_plainly_sent(records, first, second, promises)
    and are_plainly_received(records, second, first, promises)
}

// For all that the log shows, the producer may have finished a send of the second message before it
// began any accepted send of the first.
pub spec fn may_be_sent_in_reverse(records: [Record], first: Str, second: Str) -> Bool {
  any one in records {
    one is :send(early) and may_land(one, second) and every other in records {
      if other is :send(late) and late.message == first and late.answer == :accepted {
        late.producer == early.producer and early.ended <= late.started
      }
    }
  }
}

// Two batches that are numbered from 0 began at that time.
pub spec fn has_two_batches(records: [Record], consumer: Str, at: Moment) -> Bool {
  any j in 0..records.size, i in 0..j {
    is_placed(records[i], consumer, at, 0) and is_placed(records[j], consumer, at, 0)
  }
}

// For all that the log shows, the consumer may have got the first message before it ever got the
// second: at an earlier time, in an earlier place, or in an earlier batch.
pub spec fn may_be_received_in_order(records: [Record], first: Str, second: Str) -> Bool {
  any one in records {
    one is :delivery(early) and early.message == first and every other in records {
      if other is :delivery(late) and late.message == second {
        late.consumer == early.consumer
          and early.at <= late.at
          and (early.at < late.at
            or early.place_in_batch <= late.place_in_batch
            or has_two_batches(records, early.consumer, early.at))
      }
    }
  }
}

pub spec fn reports_overtaken(findings: [Finding], id: Str) -> Bool {
  any finding in findings {
    finding.anomaly is :overtaking(overtaken, _) and overtaken == id
  }
}

pub spec fn reports_every_overtaking(
  findings: [Finding],
  records: [Record],
  promises: Promises,
) -> Bool {
  every first: Text, second: Text {
    if was_plainly_overtaken(records, first, second, promises) {
      reports_overtaken(findings, first)
    }
  }
}
