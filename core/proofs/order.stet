// Why the sweeps miss no overtaking.
part of order

proof fn some_sweep_compares(first: Passage, second: Passage, promises: Promises) {
  require second.overtakes(first, promises)
  claim Pairs.unrelated.catches(first, second, promises)
    or Pairs.one_producer.catches(first, second, promises)
    or Pairs.one_consumer.catches(first, second, promises)
    or Pairs.one_of_each.catches(first, second, promises)
}

proof fn none_is_missed(
  findings: [Finding],
  passages: [Passage],
  records: [Record],
  promises: Promises,
) {
  require cover(passages, records, promises)
  require every first in passages, second in passages {
    if second.overtakes(first, promises) { rules.reports_overtaken(findings, first.id) }
  }

  claim rules.reports_every_overtaking(findings, records, promises)

  prove every first in passages, second in passages {
    if rules.was_plainly_overtaken(records, first.id, second.id, promises) {
      second.overtakes(first, promises)
    }
  } by {
    plain_overtaking_is_seen(first, second, records, promises)
  }
}
