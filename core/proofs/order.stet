// The terms of this module's inner claims, and why the sweeps miss no overtaking.
part of order

spec fn Overtaker.is_real(self, first: Passage, passages: [Passage], promises: Promises) -> Bool {
  0 <= @passage < passages.size
    and 0 <= @acceptance < first.acceptances.size
    and passages[@passage].overtakes(first, first.acceptances[@acceptance], promises)
}

spec fn are_real(overtakers: [Overtaker?], passages: [Passage], promises: Promises) -> Bool {
  overtakers.size == passages.size and every index, overtaker in overtakers {
    if overtaker is some(by) { by.is_real(passages[index], passages, promises) }
  }
}

// Each passage is true of the log, and each message that has an order has an exact one.
spec fn represent_log(passages: [Passage], records: [Record], promises: Promises) -> Bool {
  (every passage in passages { passage.is_drawn_from(records, promises) }) and every id: Text {
    if is_judged_for_order(records, id, promises) {
      any passage in passages { passage.id == id and passage.is_exact(records, promises) }
    }
  }
}

spec fn keeps(overtakers: [Overtaker?], before: [Overtaker?]) -> Bool {
  overtakers.size == before.size
    and every index, overtaker in before { overtaker is none or overtakers[index] is not none }
}

spec fn share_key(passages: [Passage], arrivals: [Int], key: Str) -> Bool {
  every index in arrivals { 0 <= index < passages.size and passages[index].key == key }
}

spec fn are_in_order(passages: [Passage], arrivals: [Int]) -> Bool {
  (every index in arrivals { 0 <= index < passages.size })
    and every j in 0..arrivals.size, i in 0..j {
      (passages[arrivals[i]].received.at, passages[arrivals[i]].received.rank)
        <= (passages[arrivals[j]].received.at, passages[arrivals[j]].received.rank)
    }
}

// The second overtook the first, in the way that this sweep looks for.
spec fn Pairs.catches(self, first: Passage, second: Passage, promises: Promises) -> Bool {
  any accepted in first.acceptances { @catches_by(first, second, accepted, promises) }
}

spec fn Pairs.catches_by(
  self,
  first: Passage,
  second: Passage,
  accepted: Mark,
  promises: Promises,
) -> Bool {
  (if @share_producer {
    accepted.clock == second.offered.clock and not second.offered.is_contested
  })
    and (if @share_consumer {
      first.received.clock == second.received.clock and not first.received.is_contested
    })
    and accepted.is_before(second.offered, promises.clock_skew, @share_producer)
    and second.received.is_before(first.received, promises.delivery_margin(), @share_consumer)
}

spec fn are_found(
  overtakers: [Overtaker?],
  passages: [Passage],
  arrivals: [Int],
  pairs: Pairs,
  promises: Promises,
) -> Bool {
  overtakers.size == passages.size and every index in arrivals, by in arrivals {
    if 0 <= index < passages.size
        and 0 <= by < passages.size
        and pairs.catches(passages[index], passages[by], promises) {
      overtakers[index] is not none
    }
  }
}

// The group that a sweep files a passage under, if it does.
spec fn Pairs.group_of(self, passage: Passage) -> (Text, Text)? {
  if @share_producer and passage.offered.is_contested {
    none
  } else {
    @group(passage.offered.clock, passage.received.clock)
  }
}

// Of the first `count` arrivals, it has the last of each group to be sent.
spec fn are_last_sent(
  last_sent: Map<(Text, Text), Int>,
  passages: [Passage],
  arrivals: [Int],
  count: Int,
  pairs: Pairs,
) -> Bool {
  0 <= count <= arrivals.size
    and (every index in arrivals { 0 <= index < passages.size })
    and (every group, last in last_sent {
      (any at in 0..count { arrivals[at] == last })
        and pairs.group_of(passages[last]) == some(group)
    })
    and every at in 0..count {
      if pairs.group_of(passages[arrivals[at]]) is some(group) {
        last_sent.get(group) is some(last)
          and (passages[arrivals[at]].offered.at, passages[arrivals[at]].offered.rank)
            <= (passages[last].offered.at, passages[last].offered.rank)
      }
    }
}

proof fn some_sweep_compares(first: Passage, second: Passage, promises: Promises) {
  require second.is_ahead_of(first, promises)
  claim Pairs.unrelated.catches(first, second, promises)
    or Pairs.one_producer.catches(first, second, promises)
    or Pairs.one_consumer.catches(first, second, promises)
    or Pairs.one_of_each.catches(first, second, promises)
}

proof fn none_is_missed(
  findings: [Finding],
  passages: [Passage],
  records: [Record],
  promises: Promises,
) {
  require represent_log(passages, records, promises)
  require every first in passages, second in passages {
    if second.is_ahead_of(first, promises) { rules.reports_overtaken(findings, first.id) }
  }

  claim rules.reports_every_overtaking(findings, records, promises)

  prove every first in passages, second in passages {
    if first.is_exact(records, promises)
        and second.is_exact(records, promises)
        and rules.was_plainly_overtaken(records, first.id, second.id, promises) {
      second.is_ahead_of(first, promises)
    }
  } by {
    // An overtaking that the log shows plainly is one that the two passages show.
    plain_overtaking_is_seen(first, second, records, promises)
  }
}
