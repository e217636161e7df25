// What a report has to say, and what it may.
part of rules

// The records bear the finding out.
pub spec fn is_justified(
  anomaly: Anomaly,
  records: [Record],
  promises: Promises,
  ended: Moment,
) -> Bool {
  match anomaly {
    :loss(id) => is_missing(records, id, promises, ended) and not is_phantom(records, id, promises)
    :duplicate(id, cause) => is_repeated(records, id, promises)
      and not is_phantom(records, id, promises)
      and (cause == :redelivered) == is_redelivered(records, id, promises)
    :phantom(id, origin) => is_phantom(records, id, promises) and origin == origin_of(records, id)
    :overtaking(first, second) => was_overtaken(records, first, second, promises)
    :shared_partition(_, _, _) => promises.one_consumer_per_partition
      and any first in records, second in records {
        are_rivals(first, second, anomaly, records, promises, ended)
      }
    :wrong_consumer(_, _, _) => promises.one_consumer_per_partition
      and any record in records { is_trespass(record, anomaly, records, promises) }
  }
}

pub spec fn origin_of(records: [Record], id: Str) -> Origin {
  if not was_sent(records, id) { return :never_sent }
  if may_have_landed(records, id) { :not_yet_sent } else { :refused }
}

// The table of promises in README.md.
pub spec fn is_forbidden(anomaly: Anomaly, promises: Promises) -> Bool {
  match anomaly {
    :loss(_) => promises.delivery is :at_least_once | :exactly_once
    :duplicate(_, cause) => promises.delivery is :at_most_once | :exactly_once
      and (cause == :redelivered or promises.deduplicates_sends)
    :phantom(_, _) => true
    :overtaking(_, _) => promises.order_within_key
    :shared_partition(_, _, _) | :wrong_consumer(_, _, _) => promises.one_consumer_per_partition
  }
}

// A verdict is a finding that settles a message's fate. This returns that message.
pub spec fn verdict_on(anomaly: Anomaly) -> Text? {
  match anomaly {
    :loss(id) | :duplicate(id, _) | :phantom(id, _) => id
    :overtaking(_, _) | :shared_partition(_, _, _) | :wrong_consumer(_, _, _) => none
  }
}

pub spec fn reports(findings: [Finding], anomaly: Anomaly) -> Bool {
  any finding in findings { finding.anomaly == anomaly }
}

// The queue is blamed for delivering the message again, or else for delivering it at all.
pub spec fn blames_queue_for(findings: [Finding], records: [Record], id: Text) -> Bool {
  reports(findings, :duplicate(id, :redelivered))
    or reports(findings, :phantom(id, origin_of(records, id)))
}

pub spec fn reports_every_verdict(
  findings: [Finding],
  records: [Record],
  promises: Promises,
  ended: Moment,
) -> Bool {
  every anomaly: Anomaly {
    if verdict_on(anomaly) is not none and is_justified(anomaly, records, promises, ended) {
      reports(findings, anomaly)
    }
  }
}

pub spec fn repeats_no_verdict(findings: [Finding]) -> Bool {
  every id: Text {
    findings.count(finding => verdict_on(finding.anomaly) == some(id)) <= 1
  }
}

pub spec fn matches_findings(message: Message, findings: [Finding]) -> Bool {
  (message.fate == :lost) == reports(findings, :loss(message.id))
    and (message.fate == :duplicated)
      == (any cause: Cause { reports(findings, :duplicate(message.id, cause)) })
    and (message.fate == :phantom)
      == (any origin: Origin { reports(findings, :phantom(message.id, origin)) })
}

// The queue accepted it, it never arrived, and its time is up.
pub spec fn has_vanished(records: [Record], id: Str, promises: Promises, ended: Moment) -> Bool {
  was_accepted(records, id)
    and not was_delivered(records, id)
    and not is_in_grace(records, id, promises, ended)
}

pub spec fn is_from_nowhere(records: [Record], id: Str) -> Bool {
  was_delivered(records, id) and not was_sent(records, id)
}
