// Carries what a partition's tenures say over to the whole log.
part of partitions

proof fn entitled_alike(
  tenures: [Tenure],
  name: Text,
  delivery: Delivery,
  records: [Record],
  promises: Promises,
  ended: Moment,
) {
  require are_all_of(tenures, name, records, records.size, rules.end_of_listening(records, ended))
  require records.has(:delivery(delivery)), delivery.partition == some(name)
  claim (any tenure in tenures { tenure.entitles(delivery, promises) })
    == any record in records { rules.entitles(record, delivery, promises) }
}
