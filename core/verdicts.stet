// Turns each message's life into its classification, and into a finding if it went wrong.
import ./duplicates
import ./life { Life, describe_all, fate_is_right }
import ./promises { Promises }
import ./records { Record }
import ./report { Anomaly, Finding, Message }
import ./rules

part proofs/verdicts

pub fn classify(
  lives: Map<Text, Life>,
  records: [Record],
  promises: Promises,
  ended: Moment,
) -> List<Message> {
  proved require describe_all(lives, records)
  claim rules.classifies_once(result, records)
  claim every message in result {
    message.fate == rules.fate_of(records, message.id, promises, ended)
      and rules.is_fair(message.fate, records, message.id, promises, ended)
  }

  claim every message in result { rules.is_history(message.history, records, message.id) }

  var messages = List<Message>()
  for id, life in lives {
    invariant every other: Text {
      messages.count(message => message.id == other)
        == (if rules.was_sent(records, other) and not _rest.has(other) { 1 } else { 0 })
    }

    proof fate_is_right(life, id, records, promises, ended)
    proof rules.table_is_fair(records, id, promises, ended)
    if life.sends.is_empty() { continue }
    history = life.history(records)
    messages.push(Message { id, fate: life.fate(promises, ended), history })
  }

  messages
}

// Losses, duplicates and phantoms.
pub fn find(
  lives: Map<Text, Life>,
  records: [Record],
  promises: Promises,
  ended: Moment,
) -> List<Finding> {
  proved require describe_all(lives, records)
  claim every finding in result {
    rules.verdict_on(finding.anomaly) is not none
      and rules.is_justified(finding.anomaly, records, promises, ended)
  }

  claim rules.reports_every_verdict(result, records, promises, ended)
  claim rules.repeats_no_verdict(result)
  claim every finding in result { rules.is_shown(finding, records, promises, ended) }

  var findings = List<Finding>()
  for id, life in lives {
    invariant every finding in findings {
      rules.verdict_on(finding.anomaly) is not none
        and rules.is_justified(finding.anomaly, records, promises, ended)
    }

    invariant every anomaly: Anomaly {
      if rules.verdict_on(anomaly) is some(other)
          and not _rest.has(other)
          and rules.is_justified(anomaly, records, promises, ended) {
        rules.reports(findings, anomaly)
      }
    }

    invariant every other: Text {
      findings.count(finding => rules.verdict_on(finding.anomaly) == some(other))
        <= (if _rest.has(other) { 0 } else { 1 })
    }

    proof anomaly_is_right(life, id, records, promises, ended)
    anomaly = anomaly_in(id, life, promises, ended) else continue
    findings.push(Finding { anomaly, evidence: life.history(records) })
  }

  findings
}

fn anomaly_in(id: Str, life: Life, promises: Promises, ended: Moment) -> Anomaly? {
  proved require life.is_well_formed()

  match life.fate(promises, ended) {
    :lost => :loss(id)
    :duplicated => :duplicate(id, duplicates.cause_of(life, promises))
    :phantom => life.phantom_origin(promises).map(origin => Anomaly.phantom(id, origin))
    :delivered | :pending | :uncertain | :refused => none
  }
}
