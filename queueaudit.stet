// Audits the records of a stress test against what a message queue promises.

pub module

import ./core/duplicates
import ./core/life
import ./core/promises as promised
import ./core/records as logs
import ./core/report

// What goes in.
pub type Record = logs.Record
pub type Send = logs.Send
pub type Delivery = logs.Delivery
pub type Ack = logs.Ack
pub type Answer = logs.Answer
pub type Promises = promised.Promises
pub type Guarantee = promised.Guarantee
pub type Completion = promised.Completion
pub type Allowance = promised.Allowance

// What comes out.
pub type Report = report.Report
pub type Message = report.Message
pub type Fate = life.Fate
pub type Finding = report.Finding
pub type Anomaly = report.Anomaly
pub type Cause = duplicates.Cause
pub type Origin = life.Origin
pub type LoggedRecord = logs.Logged<Record>
pub type BadRecord = logs.BadRecord
pub type Problem = logs.Problem

// Classifies every sent message, and finds what went wrong. The records may be in any order.
// `ended` is when the consumers stopped listening.
pub fn audit(records: [Record], promises: Promises, ended: Moment) -> Report fails BadRecord {
  logs.check_times(records)

  var messages = List<Message>(), findings = List<Finding>()
  for id, story in life.reconstruct(records) {
    history = logs.cite(records, story.positions())
    if story.phantom_origin(promises) is some(origin) {
      findings.push(Finding { anomaly: :phantom(id, origin), evidence: history })
    }

    if story.sends.is_empty() { continue }
    fate = story.fate(promises, ended)
    if fate == :lost {
      findings.push(Finding { anomaly: :loss(id), evidence: history })
    }

    if fate == :duplicated and duplicates.find(story, promises) is some(cause) {
      findings.push(Finding { anomaly: :duplicate(id, cause), evidence: history })
    }

    messages.push(Message { id, fate, history })
  }

  Report {
    messages,
    violations: findings.filter(finding => finding.anomaly.breaks(promises)),
    tolerated: findings.filter(finding => not finding.anomaly.breaks(promises)),
  }
}
