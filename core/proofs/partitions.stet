// Carries what a partition's tenures say over to the whole log.
part of partitions

proof fn entitled_alike(
  tenures: [Tenure],
  name: Text,
  delivery: Delivery,
  records: [Record],
  promises: Promises,
  ended: Moment,
) {
  require are_all_of(tenures, name, records, records.size, rules.end_of_listening(records, ended))
  require records.has(:delivery(delivery)), delivery.partition == some(name)
  claim (any tenure in tenures { tenure.entitles(delivery, promises) })
    == any record in records { rules.entitles(record, delivery, promises) }
}

proof fn clashes_alike(
  findings: [Finding],
  partitions: Map<Text, Partition>,
  records: [Record],
  promises: Promises,
  ended: Moment,
) {
  require describe_all(partitions, records, ended)
  require every name, partition in partitions {
    reports_clashes(
      findings, name, partition.everyone.tenures, partition.everyone.tenures.size, promises,
    )
  }

  claim rules.reports_every_clash(findings, records, promises, ended)

  prove every record in records {
    if record is :assignment(held) { partitions.has(held.partition) }
  }
}
