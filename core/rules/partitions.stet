// What breaks the promise of one consumer per partition.
part of rules

// When the consumers stopped listening: at `ended`, unless their own records show a later time.
pub spec fn end_of_listening(records: [Record], ended: Moment) -> Moment {
  claim every record in records {
    if record is :delivery(delivery) { delivery.at <= result }
  }

  last = records.last() else return ended
  before = end_of_listening(records[..records.size - 1], ended)
  match last {
    :delivery(delivery) => max(before, delivery.at)
    :assignment(held) => max(before, held.until else held.from)
    :send(_) | :ack(_) => before
  }
}

pub spec fn outlasts(time: Moment, handed_over: Moment, promises: Promises) -> Bool {
  time.micros() > handed_over.micros() + promises.handover.micros() + promises.clock_skew.micros()
}

// Two consumers held one partition, and neither gave it up in time for that to be a handover.
pub spec fn clash(earlier: Assignment, later: Assignment, end: Moment, promises: Promises) -> Bool {
  earlier.partition == later.partition
    and earlier.consumer != later.consumer
    and earlier.from <= later.from
    and outlasts(earlier.until else end, later.from, promises)
    and outlasts(later.until else end, earlier.from, promises)
}

pub spec fn are_rivals(
  first: Record,
  second: Record,
  anomaly: Anomaly,
  end: Moment,
  promises: Promises,
) -> Bool {
  first is :assignment(earlier)
    and second is :assignment(later)
    and clash(earlier, later, end, promises)
    and anomaly == :shared_partition(later.partition, earlier.consumer, later.consumer)
}

pub spec fn entitles(record: Record, delivery: Delivery, promises: Promises) -> Bool {
  record is :assignment(held)
    and held.consumer == delivery.consumer
    and some(held.partition) == delivery.partition
    and held.from.micros() <= delivery.at.micros() + promises.clock_skew.micros()
    and if held.until is some(until) { not outlasts(delivery.at, until, promises) }
}

// The record is a delivery that no assignment entitled its consumer to, and the anomaly says so.
pub spec fn is_trespass(
  record: Record,
  anomaly: Anomaly,
  records: [Record],
  promises: Promises,
) -> Bool {
  record is :delivery(delivery)
    and delivery.partition is some(name)
    and anomaly == :wrong_consumer(delivery.message, name, delivery.consumer)
    and not any other in records { entitles(other, delivery, promises) }
}

pub spec fn reports_every_trespass(
  findings: [Finding],
  records: [Record],
  promises: Promises,
) -> Bool {
  every record in records, anomaly: Anomaly {
    if is_trespass(record, anomaly, records, promises) { reports(findings, anomaly) }
  }
}

pub spec fn reports_newcomer(findings: [Finding], partition: Str, consumer: Str) -> Bool {
  any finding in findings {
    finding.anomaly is :shared_partition(name, _, newcomer)
      and name == partition
      and newcomer == consumer
  }
}

// If two assignments began together, either may be called the newcomer.
pub spec fn reports_every_clash(
  findings: [Finding],
  records: [Record],
  promises: Promises,
  ended: Moment,
) -> Bool {
  every first in records, second in records {
    if first is :assignment(earlier)
        and second is :assignment(later)
        and clash(earlier, later, end_of_listening(records, ended), promises) {
      reports_newcomer(findings, later.partition, later.consumer)
        or (earlier.from == later.from
          and reports_newcomer(findings, later.partition, earlier.consumer))
    }
  }
}
