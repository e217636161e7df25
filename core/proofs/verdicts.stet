// Why a life's finding is the one that the log calls for.
part of verdicts

proof fn anomaly_is_right(
  life: Life,
  id: Text,
  records: [Record],
  promises: Promises,
  ended: Moment,
) {
  require life.describes(id, records)
  claim if anomaly_in(id, life, promises, ended) returns found {
    every anomaly: Anomaly {
      (found == some(anomaly))
        == (rules.verdict_on(anomaly) == some(id)
          and rules.is_justified(anomaly, records, promises, ended))
    }
  }

  fate_is_right(life, id, records, promises, ended)
  duplicates.holds_of_log(life, id, records, promises)
  rules.table_is_fair(records, id, promises, ended)
}
