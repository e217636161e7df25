// What follows from the rules alone.
part of rules

pub proof fn table_is_fair(records: [Record], id: Str, promises: Promises, ended: Moment) {
  claim is_fair(fate_of(records, id, promises, ended), records, id, promises, ended)

  repeats_are_consumed(records, id, promises)
}

pub proof fn repeats_are_consumed(records: [Record], id: Str, promises: Promises) {
  claim if is_repeated(records, id, promises) { is_consumed(records, id, promises) }
}

pub proof fn fate_matches_findings(
  message: Message,
  findings: [Finding],
  records: [Record],
  promises: Promises,
  ended: Moment,
) {
  require message.fate == fate_of(records, message.id, promises, ended)
  require every finding in findings { is_justified(finding.anomaly, records, promises, ended) }
  require reports_every_verdict(findings, records, promises, ended)
  claim matches_findings(message, findings)

  table_is_fair(records, message.id, promises, ended)
}

pub proof fn verdicts_stay_single(verdicts: [Finding], others: [Finding], all: [Finding]) {
  require repeats_no_verdict(verdicts),
    every finding in others { verdict_on(finding.anomaly) is none }
  require is_permutation(all, verdicts + others)
  claim repeats_no_verdict(all)
}
