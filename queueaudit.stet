// Audits the records of a stress test against what a message queue promises.

pub module

import ./core/duplicates
import ./core/life
import ./core/order
import ./core/partitions
import ./core/promises as promised
import ./core/records as logs
import ./core/refusals
import ./core/report
import ./core/rules
import ./core/verdicts

// What goes in.
pub type Record = logs.Record
pub type Send = logs.Send
pub type Delivery = logs.Delivery
pub type Ack = logs.Ack
pub type Commit = logs.Commit
pub type Assignment = logs.Assignment
pub type Answer = logs.Answer
pub type Promises = promised.Promises
pub type Guarantee = promised.Guarantee
pub type Completion = promised.Completion
pub type Allowance = promised.Allowance

// What comes out.
pub type Report = report.Report
pub type Message = report.Message
pub type Fate = life.Fate
pub type Finding = report.Finding
pub type Anomaly = report.Anomaly
pub type Cause = duplicates.Cause
pub type Origin = life.Origin
pub type LoggedRecord = logs.Logged<Record>
pub type BadRecord = refusals.BadRecord
pub type Problem = refusals.Problem

// Classifies every sent message, and finds what went wrong. The records may be in any order.
// `ended` is when the consumers stopped listening.
pub fn audit(records: [Record], promises: Promises, ended: Moment) -> Report fails BadRecord {
  // --- Refusals ---

  // An audit always ends, with a report or a BadRecord.
  claim never panics
  claim terminates

  // The records are refused exactly when one is bad, and the refusal names one that is.
  claim if fails BadRecord { position, problem } {
    rules.has_problem(records, position, problem, promises, ended)
  }

  claim if succeeds {
    every position in 0..records.size, problem: Problem {
      not rules.has_problem(records, position, problem, promises, ended)
    }
  }

  // There's no report on messages that were all sent once the consumers had stopped listening.
  claim if succeeds and not result.messages.is_empty() { rules.has_send_before(records, ended) }

  // No loss goes unreported because the end was refused.
  claim if fails BadRecord { problem: :ended_too_early, .. } {
    every id: Text { not rules.is_missing(records, id, promises, ended) }
  }

  // --- Fates ---

  // Every sent message gets one fate, and it's the right one.
  claim if succeeds { rules.classifies_once(result.messages, records) }
  claim if succeeds {
    every message in result.messages {
      message.fate == rules.fate_of(records, message.id, promises, ended)
        and rules.is_fair(message.fate, records, message.id, promises, ended)
    }
  }

  // A commit finishes what its own consumer had read, and nothing else. A replay is a duplicate if
  // it came after an accepted commit, and not if it came before.
  claim if succeeds {
    every message in result.messages {
      rules.is_fair_to_commits(message.fate, records, message.id, promises)
    }
  }

  // --- Findings of every kind ---

  // Nothing is reported without grounds.
  claim if succeeds {
    every finding in result.violations + result.tolerated {
      rules.is_justified(finding.anomaly, records, promises, ended)
    }
  }

  // A finding is a violation exactly when the promises forbid it.
  claim if succeeds {
    (every finding in result.violations { rules.is_forbidden(finding.anomaly, promises) })
      and every finding in result.tolerated { not rules.is_forbidden(finding.anomaly, promises) }
  }

  // --- Losses, duplicates and phantoms ---

  // Every loss, duplicate and phantom is reported, once, and agrees with its message's fate.
  claim if succeeds {
    rules.reports_every_verdict(result.violations + result.tolerated, records, promises, ended)
  }

  claim if succeeds {
    rules.repeats_no_verdict(result.violations + result.tolerated)
  }

  claim if succeeds {
    every message in result.messages {
      rules.matches_findings(message, result.violations + result.tolerated)
    }
  }

  // A message that vanished is lost, however far the consumers committed. That's a violation
  // wherever losses are forbidden.
  claim if succeeds {
    every id: Text {
      if rules.has_vanished(records, id, promises, ended) {
        (any message in result.messages { message.id == id and message.fate == :lost })
          and (promises.delivery == :at_most_once or rules.reports(result.violations, :loss(id)))
      }
    }
  }

  // A message that was acknowledged under two receipts is never merely delivered.
  claim if succeeds {
    every message in result.messages {
      if rules.has_two_receipts(records, message.id) { message.fate is :duplicated | :phantom }
    }
  }

  // Where duplicates are forbidden, a replay is a violation, whatever was retried.
  claim if succeeds and promises.delivery != :at_least_once {
    every id: Text {
      if rules.is_replayed(records, id, promises)
          or rules.arrives_unacked_after_any_commit(records, id, promises) {
        rules.blames_queue_for(result.violations, records, id)
      }
    }
  }

  // A delivery of a message that nobody sent is always a violation.
  claim if succeeds {
    every id: Text {
      if rules.is_from_nowhere(records, id) {
        rules.reports(result.violations, :phantom(id, :never_sent))
      }
    }
  }

  // --- Order ---

  // Every overtaken message is reported, unless it was a close call between several clocks.
  claim if succeeds {
    rules.reports_every_overtaking(result.violations + result.tolerated, records, promises)
  }

  // The queue is never blamed for an order that the producer itself may have used.
  claim if succeeds {
    every finding in result.violations + result.tolerated {
      if finding.anomaly is :overtaking(first, second) {
        not rules.may_be_sent_in_reverse(records, first, second)
      }
    }
  }

  // The queue is never blamed if the consumer may have got the two in order, however it numbered
  // them.
  claim if succeeds {
    every finding in result.violations + result.tolerated {
      if finding.anomaly is :overtaking(first, second) {
        not rules.may_be_received_in_order(records, first, second)
      }
    }
  }

  // --- Partitions ---

  // Every breach of one consumer per partition is reported, if that was promised.
  claim if succeeds and promises.one_consumer_per_partition {
    rules.reports_every_trespass(result.violations, records, promises)
      and rules.reports_every_clash(result.violations, records, promises, ended)
  }

  // --- Evidence ---

  // Every finding comes with the records that show it.
  claim if succeeds {
    every finding in result.violations + result.tolerated {
      rules.is_shown(finding, records, promises, ended)
    }
  }

  // Every message comes with all of its own records.
  claim if succeeds {
    every message in result.messages { rules.is_history(message.history, records, message.id) }
  }

  // --- The audit itself ---

  var lives = refusals.gather_or_refuse(records, promises, ended)
  life.count_commits(edit lives, records)

  var findings = verdicts.find(lives, records, promises, ended)
  spec settled = findings
  findings.append(order.find(lives, records, promises))
  if promises.one_consumer_per_partition {
    findings.append(partitions.find(records, promises, ended))
  }

  messages = verdicts.classify(lives, records, promises, ended)
  violations = findings.filter(finding => finding.anomaly.breaks(promises))
  tolerated = findings.filter(finding => not finding.anomaly.breaks(promises))

  proof rules.do_no_harm(records, promises, ended)
  proof rules.verdicts_stay_single(settled, findings[settled.size..], violations + tolerated)
  proof rules.messages_agree(messages, violations + tolerated, records, promises, ended)
  Report { messages, violations, tolerated }
}
