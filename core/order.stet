// Finds the messages that were overtaken, without comparing every pair.
import ./batches
import ./life { Life, describe_all }
import ./passage {
  Mark, Passage, is_judged_for_order, judged_life_has_order, overtaking_is_real,
  plain_overtaking_is_seen, summary_holds_of_log,
}
import ./promises { Promises }
import ./records { Record, cite }
import ./report { Finding }
import ./rules

part proofs/order

// Which pairs of messages a sweep compares. Two times from one clock need no allowance for skew or
// transit, so each case needs a sweep of its own.
table Pairs    | share_producer: Bool | share_consumer: Bool {
  unrelated    | false                | false
  one_producer | true                 | false
  one_consumer | false                | true
  one_of_each  | true                 | true
}

// The index of a passage that overtook another, and of the other's acceptance that shows it.
data Overtaker { passage: Int, acceptance: Int }

// Returns each message that was overtaken, with one message that overtook it.
pub fn find(lives: Map<Text, Life>, records: [Record], promises: Promises) -> List<Finding> {
  proved require describe_all(lives, records) and every _, life in lives { life.has_one_key() }
  claim every finding in result {
    finding.anomaly is :overtaking(first, second)
      and rules.was_overtaken(records, first, second, promises)
      and rules.shows_overtaking(finding.evidence, records, first, second, promises)
  }

  claim rules.reports_every_overtaking(result, records, promises)

  passages = passages_of(lives, records, promises)
  overtakers = overtakers_of(passages, promises)
  var findings = List<Finding>()
  for index, overtaker in overtakers {
    by = overtaker else continue
    first = passages[index]
    second = passages[by.passage]
    accepted = first.acceptances[by.acceptance]
    marks = [accepted, second.offered, second.received, first.received]
    evidence = cite(records, marks.map(mark => mark.position))
    proof overtaking_is_real(first, second, accepted, evidence, records, promises)
    findings.push(Finding { anomaly: :overtaking(first.id, second.id), evidence })
  }

  proof none_is_missed(findings, passages, records, promises)
  findings
}

// One for each message whose order can be judged.
fn passages_of(lives: Map<Text, Life>, records: [Record], promises: Promises) -> List<Passage> {
  proved require describe_all(lives, records) and every _, life in lives { life.has_one_key() }
  claim represent_log(result, records, promises)

  mixed = batches.mixed_times(records)
  var passages = List<Passage>()
  for id, life in lives {
    invariant every other: Text {
      if is_judged_for_order(records, other, promises) and not _rest.has(other) {
        any passage in passages { passage.id == other and passage.is_exact(records, promises) }
      }
    }

    proof judged_life_has_order(life, id, records, promises)
    passage = Passage.of(id, life, mixed, promises) else continue
    proof summary_holds_of_log(passage, life, mixed, records, promises)
    passages.push(passage)
  }

  passages
}

// For each passage, one that overtook it, if any did.
fn overtakers_of(passages: [Passage], promises: Promises) -> List<Overtaker?> {
  claim are_real(result, passages, promises)
  claim every index, first in passages {
    every second in passages {
      if second.is_ahead_of(first, promises) { result[index] is not none }
    }
  }

  by_key = arrivals_by_key(passages)
  var overtakers = List<Overtaker?>.filled(passages.size, none)
  for _, arrivals in by_key {
    invariant are_real(overtakers, passages, promises)
    invariant every other, done in by_key {
      _rest.has(other)
        or every pairs: Pairs { are_found(overtakers, passages, done, pairs, promises) }
    }

    spec before = overtakers
    for turn, pairs in Pairs.all {
      invariant are_real(overtakers, passages, promises) and keeps(overtakers, before)
      invariant every earlier in 0..turn {
        are_found(overtakers, passages, arrivals, Pairs.all[earlier], promises)
      }

      sweep(passages, arrivals, pairs, promises, edit overtakers)
    }
  }

  prove every i, first in passages {
    every j, second in passages {
      if second.is_ahead_of(first, promises) { overtakers[i] is not none }
    }
  } by {
    some_sweep_compares(first, second, promises)
    prove by_key[first.key].has(i) and by_key[first.key].has(j)
  }

  overtakers
}

// For each key, the indexes of its passages in the order that they arrived.
fn arrivals_by_key(passages: [Passage]) -> Map<Text, List<Int>> {
  claim every key, arrivals in result {
    share_key(passages, arrivals, key) and are_in_order(passages, arrivals)
  }

  claim every index, passage in passages {
    result.get(passage.key) is some(arrivals) and arrivals.has(index)
  }

  var by_key = Map<Text, List<Int>>()
  for index, passage in passages {
    invariant every key, arrivals in by_key { share_key(passages, arrivals, key) }
    invariant every earlier in 0..index {
      by_key.get(passages[earlier].key) is some(arrivals) and arrivals.has(earlier)
    }

    by_key.get_or_insert(passage.key, []).push(index)
  }

  for _, edit arrivals in by_key { sort_arrivals(passages, edit arrivals) }
  by_key
}

fn sort_arrivals(passages: [Passage], edit arrivals: List<Int>) {
  proved require every index in arrivals { 0 <= index < passages.size }
  claim is_permutation(arrivals, old arrivals) and are_in_order(passages, arrivals)

  arrivals.sort_by(index => {
    passage = passages[index]
    (passage.received.at, passage.received.rank, passage.id[..])
  })
}

// Of the messages that arrived before a given one, the last to be sent overtook it if any did.
fn sweep(
  passages: [Passage],
  arrivals: [Int],
  pairs: Pairs,
  promises: Promises,
  edit overtakers: List<Overtaker?>,
) {
  proved require are_real(overtakers, passages, promises) and are_in_order(passages, arrivals)
  proved require every i in arrivals, j in arrivals { passages[i].key == passages[j].key }
  claim are_real(overtakers, passages, promises) and keeps(overtakers, old overtakers)
  claim are_found(overtakers, passages, arrivals, pairs, promises)

  margin = promises.delivery_margin()
  var last_sent = Map<(Text, Text), Int>(), arrived = 0
  for turn, index in arrivals {
    invariant are_real(overtakers, passages, promises) and keeps(overtakers, old overtakers)
    invariant 0 <= arrived <= turn
    invariant if turn < arrivals.size {
      every at in 0..arrived {
        passages[arrivals[at]].received.is_before(
          passages[arrivals[turn]].received,
          margin,
          pairs.share_consumer,
        )
      }
    }

    invariant are_last_sent(last_sent, passages, arrivals, arrived, pairs)
    invariant every at in 0..turn, by in arrivals {
      if pairs.catches(passages[arrivals[at]], passages[by], promises) {
        overtakers[arrivals[at]] is not none
      }
    }

    passage = passages[index]

    // This stops at `passage` itself, if not before.
    while passages[arrivals[arrived]].received.is_before(
      passage.received, margin, pairs.share_consumer,
    ) {
      invariant 0 <= arrived <= turn
      invariant every at in 0..arrived {
        passages[arrivals[at]].received.is_before(passage.received, margin, pairs.share_consumer)
      }

      invariant are_last_sent(last_sent, passages, arrivals, arrived, pairs)

      next = arrivals[arrived]
      arrived += 1
      Passage { offered, received, .. } = passages[next]
      if pairs.share_producer and offered.is_contested { continue }
      edit last = last_sent.get_or_insert(pairs.group(offered.clock, received.clock), next)
      if (offered.at, offered.rank) > (passages[last].offered.at, passages[last].offered.rank) {
        last = next
      }
    }

    prove every at in 0..arrivals.size {
      if pairs.catches(passage, passages[arrivals[at]], promises) { at < arrived }
    }

    // A finding cites the first acceptance that shows an overtaking, whichever sweep finds it.
    limit = overtakers[index]?.acceptance else passage.acceptances.size
    if find_overtaker(passage, limit, passages, last_sent, pairs, promises) is some(found) {
      overtakers[index] = found
    }
  }
}

// Tries the passage's first `limit` acceptances in turn, each against the last of its group to be
// sent.
fn find_overtaker(
  passage: Passage,
  limit: Int,
  passages: [Passage],
  last_sent: Map<(Text, Text), Int>,
  pairs: Pairs,
  promises: Promises,
) -> Overtaker? {
  proved require 0 <= limit <= passage.acceptances.size
  proved require every _, last in last_sent { 0 <= last < passages.size }
  claim if result is some(found) { found.is_real(passage, passages, promises) }
  claim every acceptance, accepted in passage.acceptances {
    if acceptance < limit
        and last_sent.get(pairs.group(accepted.clock, passage.received.clock)) is some(suspect)
        and passages[suspect].overtakes(passage, accepted, promises) {
      result is not none
    }
  }

  for acceptance in 0..limit {
    accepted = passage.acceptances[acceptance]
    suspect = last_sent.get(pairs.group(accepted.clock, passage.received.clock)) else continue
    if passages[suspect].overtakes(passage, accepted, promises) {
      return Overtaker { passage: suspect, acceptance }
    }
  }

  none
}

fn Pairs.group(self, producer: Str, consumer: Str) -> (Text, Text) {
  (if @share_producer { producer } else { "" }, if @share_consumer { consumer } else { "" })
}
