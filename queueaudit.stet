// Audits the records of a stress test against what a message queue promises.

pub module

import ./core/duplicates
import ./core/life
import ./core/order
import ./core/partitions
import ./core/passage { Passage }
import ./core/promises as promised
import ./core/records as logs
import ./core/report

// What goes in.
pub type Record = logs.Record
pub type Send = logs.Send
pub type Delivery = logs.Delivery
pub type Ack = logs.Ack
pub type Assignment = logs.Assignment
pub type Answer = logs.Answer
pub type Promises = promised.Promises
pub type Guarantee = promised.Guarantee
pub type Completion = promised.Completion
pub type Allowance = promised.Allowance

// What comes out.
pub type Report = report.Report
pub type Message = report.Message
pub type Fate = life.Fate
pub type Finding = report.Finding
pub type Anomaly = report.Anomaly
pub type Cause = duplicates.Cause
pub type Origin = life.Origin
pub type LoggedRecord = logs.Logged<Record>
pub type BadRecord = logs.BadRecord
pub type Problem = logs.Problem

// Classifies every sent message, and finds what went wrong. The records may be in any order.
// `ended` is when the consumers stopped listening.
pub fn audit(records: [Record], promises: Promises, ended: Moment) -> Report fails BadRecord {
  logs.check_times(records)

  var messages = List<Message>(), passages = List<Passage>(), findings = List<Finding>()
  for id, story in life.reconstruct(records) {
    history = logs.cite(records, story.positions())
    fate = story.fate(promises, ended)
    if anomaly_in(id, story, fate, promises) is some(anomaly) {
      findings.push(Finding { anomaly, evidence: history })
    }

    if not story.sends.is_empty() { messages.push(Message { id, fate, history }) }
    if fate != :phantom and Passage.of(id, story, promises) is some(passage) {
      passages.push(passage)
    }
  }

  for overtaking in order.find(passages, promises) {
    findings.push(
      overtaking_finding(records, passages[overtaking.overtaken], passages[overtaking.by])
    )
  }

  if promises.one_consumer_per_partition {
    findings.append(partitions.find(records, promises, ended))
  }

  Report {
    messages,
    violations: findings.filter(finding => finding.anomaly.breaks(promises)),
    tolerated: findings.filter(finding => not finding.anomaly.breaks(promises)),
  }
}

fn anomaly_in(id: Str, story: life.Life, fate: Fate, promises: Promises) -> Anomaly? {
  match fate {
    :lost => :loss(id)
    :duplicated => duplicates.find(story, promises).map(cause => Anomaly.duplicate(id, cause))
    :phantom => story.phantom_origin(promises).map(origin => Anomaly.phantom(id, origin))
    :delivered | :pending | :uncertain | :refused => none
  }
}

fn overtaking_finding(records: [Record], first: Passage, second: Passage) -> Finding {
  accepted = first.accepted else panic("only an accepted message can be overtaken")
  shown_by = [
    accepted.position,
    second.offered.position,
    second.received.position,
    first.received.position,
  ]
  Finding { anomaly: :overtaking(first.id, second.id), evidence: logs.cite(records, shown_by) }
}
