// The terms that the claims use. They speak only of the records, and call nothing that the audit
// itself does. This file has those for a message's fate, and rules/ has the rest.
import ./duplicates { Cause }
import ./life { Fate, Origin }
import ./promises { Promises }
import ./records { Ack, Assignment, Delivery, Logged, Record, Send }
import ./refusals { Problem }
import ./report { Anomaly, Finding, Message }

part rules/commits, rules/duplicates, rules/evidence, rules/findings, rules/order
part rules/partitions, rules/refusals
part proofs/audit, proofs/commit_rules, proofs/rules

pub spec fn was_sent(records: [Record], id: Str) -> Bool {
  any record in records { record is :send(send) and send.message == id }
}

pub spec fn may_have_landed(records: [Record], id: Str) -> Bool {
  any record in records {
    record is :send(send) and send.message == id and send.answer != :refused
  }
}

pub spec fn was_accepted(records: [Record], id: Str) -> Bool {
  any record in records {
    record is :send(send) and send.message == id and send.answer == :accepted
  }
}

pub spec fn was_delivered(records: [Record], id: Str) -> Bool {
  any record in records { record is :delivery(delivery) and delivery.message == id }
}

pub spec fn may_be_acknowledged(records: [Record], id: Str) -> Bool {
  any position, record in records {
    (record is :ack(ack) and ack.message == id and ack.answer != :refused)
      or counts_for(records, position, id)
  }
}

pub spec fn is_in_grace(records: [Record], id: Str, promises: Promises, ended: Moment) -> Bool {
  since = ended.micros() - promises.grace.micros() - promises.clock_skew.micros()
  any record in records {
    match record {
      :send(send) => send.message == id and send.answer != :refused and send.ended.micros() >= since
      :delivery(delivery) => delivery.message == id and delivery.at.micros() >= since
      :ack(ack) => ack.message == id and ack.ended.micros() >= since
      :assignment(_) | :commit(_) => false
    }
  }
}

// A consumer has finished with it, or may have.
pub spec fn is_consumed(records: [Record], id: Str, promises: Promises) -> Bool {
  match promises.done_when {
    :delivered => was_delivered(records, id)
    :acknowledged => may_be_acknowledged(records, id)
  }
}

// The queue accepted it, no consumer has finished with it, and its time is up.
pub spec fn is_missing(records: [Record], id: Str, promises: Promises, ended: Moment) -> Bool {
  was_accepted(records, id)
    and not is_in_grace(records, id, promises, ended)
    and not is_consumed(records, id, promises)
}

// Whether one time is earlier than another, whatever the skew of the clocks that gave them.
pub spec fn is_surely_before(
  first: Moment,
  first_clock: Str,
  second: Moment,
  second_clock: Str,
  promises: Promises,
) -> Bool {
  first.micros() + (if first_clock == second_clock { 0 } else { promises.clock_skew.micros() })
    < second.micros()
}

// The delivery left the queue after this time, however long it took on the way.
pub spec fn left_after(delivery: Delivery, time: Moment, clock: Str, promises: Promises) -> Bool {
  skew = if clock == delivery.consumer { 0 } else { promises.clock_skew.micros() }
  time.micros() + skew < delivery.at.micros() - promises.transit.micros()
}

// This send may have put the message in the queue in time for the delivery.
pub spec fn could_supply(record: Record, delivery: Delivery, promises: Promises) -> Bool {
  record is :send(send)
    and send.message == delivery.message
    and send.answer != :refused
    and send.started.micros() <= delivery.at.micros() + promises.clock_skew.micros()
}

// It has a delivery that no send can account for.
pub spec fn is_phantom(records: [Record], id: Str, promises: Promises) -> Bool {
  any record in records {
    record is :delivery(delivery)
      and delivery.message == id
      and not any other in records { could_supply(other, delivery, promises) }
  }
}

// The table of fates in README.md.
pub spec fn fate_of(records: [Record], id: Str, promises: Promises, ended: Moment) -> Fate {
  if is_phantom(records, id, promises) { return :phantom }
  if is_repeated(records, id, promises) { return :duplicated }
  if is_consumed(records, id, promises) { return :delivered }
  if not may_have_landed(records, id) { return :refused }
  if is_in_grace(records, id, promises, ended) { return :pending }
  if was_accepted(records, id) { :lost } else { :uncertain }
}

// What a fate must never get wrong, whatever that table says.
pub spec fn is_fair(
  fate: Fate,
  records: [Record],
  id: Str,
  promises: Promises,
  ended: Moment,
) -> Bool {
  is_unseen = not was_delivered(records, id) and not may_be_acknowledged(records, id)
  is_owed = not is_consumed(records, id, promises) and not is_phantom(records, id, promises)
  is_waiting = may_have_landed(records, id) and is_in_grace(records, id, promises, ended)
  (if fate == :lost { is_missing(records, id, promises, ended) })
    and (if is_unseen or is_owed { (fate == :lost) == is_missing(records, id, promises, ended) })
    and (if is_unseen or is_owed { (fate == :pending) == is_waiting })
    and (if is_consumed(records, id, promises) { fate is :delivered | :duplicated | :phantom })
    and (if fate is :delivered | :duplicated { is_consumed(records, id, promises) })
    and (if fate == :refused {
      not may_have_landed(records, id) and not was_delivered(records, id)
    })
}

// Every sent message has exactly one classification, and nothing else has one.
pub spec fn classifies_once(messages: [Message], records: [Record]) -> Bool {
  every id: Text {
    messages.count(message => message.id == id) == (if was_sent(records, id) { 1 } else { 0 })
  }
}
