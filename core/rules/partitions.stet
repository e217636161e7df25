// What breaks the promise of one consumer per partition.
part of rules

pub spec fn outlasts(time: Moment, handed_over: Moment, promises: Promises) -> Bool {
  time.micros() > handed_over.micros() + promises.handover.micros() + promises.clock_skew.micros()
}

pub spec fn is_served_by(held: Assignment, delivery: Delivery) -> Bool {
  delivery.consumer == held.consumer and delivery.partition == some(held.partition)
}

// The consumer kept the partition for longer than a handover allows. If it never gave it up, it
// stopped when the test ended, unless it went on getting that partition's messages.
pub spec fn is_kept_past(
  held: Assignment,
  handed_over: Moment,
  records: [Record],
  promises: Promises,
  ended: Moment,
) -> Bool {
  if held.until is some(until) { return outlasts(until, handed_over, promises) }
  outlasts(max(ended, held.from), handed_over, promises) or any record in records {
    record is :delivery(delivery)
      and is_served_by(held, delivery)
      and outlasts(delivery.at, handed_over, promises)
  }
}

// Two consumers held one partition, and neither gave it up in time for that to be a handover.
pub spec fn clash(
  earlier: Assignment,
  later: Assignment,
  records: [Record],
  promises: Promises,
  ended: Moment,
) -> Bool {
  earlier.partition == later.partition
    and earlier.consumer != later.consumer
    and earlier.from <= later.from
    and is_kept_past(earlier, later.from, records, promises, ended)
    and is_kept_past(later, earlier.from, records, promises, ended)
}

pub spec fn are_rivals(
  first: Record,
  second: Record,
  anomaly: Anomaly,
  records: [Record],
  promises: Promises,
  ended: Moment,
) -> Bool {
  first is :assignment(earlier)
    and second is :assignment(later)
    and clash(earlier, later, records, promises, ended)
    and anomaly == :shared_partition(later.partition, earlier.consumer, later.consumer)
}

pub spec fn entitles(record: Record, delivery: Delivery, promises: Promises) -> Bool {
  record is :assignment(held)
    and held.consumer == delivery.consumer
    and some(held.partition) == delivery.partition
    and held.from.micros() <= delivery.at.micros() + promises.clock_skew.micros()
    and if held.until is some(until) { not outlasts(delivery.at, until, promises) }
}

// The record is a delivery that no assignment entitled its consumer to, and the anomaly says so.
pub spec fn is_trespass(
  record: Record,
  anomaly: Anomaly,
  records: [Record],
  promises: Promises,
) -> Bool {
  record is :delivery(delivery)
    and delivery.partition is some(name)
    and anomaly == :wrong_consumer(delivery.message, name, delivery.consumer)
    and not any other in records { entitles(other, delivery, promises) }
}

pub spec fn reports_every_trespass(
  findings: [Finding],
  records: [Record],
  promises: Promises,
) -> Bool {
  every record in records, anomaly: Anomaly {
    if is_trespass(record, anomaly, records, promises) { reports(findings, anomaly) }
  }
}

pub spec fn reports_newcomer(findings: [Finding], partition: Str, consumer: Str) -> Bool {
  any finding in findings {
    finding.anomaly is :shared_partition(name, _, newcomer)
      and name == partition
      and newcomer == consumer
  }
}

// If two assignments began together, either may be called the newcomer.
pub spec fn reports_every_clash(
  findings: [Finding],
  records: [Record],
  promises: Promises,
  ended: Moment,
) -> Bool {
  every first in records, second in records {
    if first is :assignment(earlier)
        and second is :assignment(later)
        and clash(earlier, later, records, promises, ended) {
      reports_newcomer(findings, later.partition, later.consumer)
        or (earlier.from == later.from
          and reports_newcomer(findings, later.partition, earlier.consumer))
    }
  }
}
