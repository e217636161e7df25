// Finds the messages that were overtaken, without comparing every pair.
import ./life { Life, describe_all }
import ./passage { Passage, overtaking_is_real, summary_holds_of_log }
import ./promises { Promises }
import ./records { Record, cite }
import ./report { Finding }
import ./rules

// Which pairs of messages a sweep compares. Two times from one clock need no allowance for skew,
// so each case needs a sweep of its own.
table Pairs    | share_producer: Bool | share_consumer: Bool {
  unrelated    | false                | false
  one_producer | true                 | false
  one_consumer | false                | true
  one_of_each  | true                 | true
}

// Returns each message that was overtaken, with one message that overtook it.
pub fn find(lives: Map<Text, Life>, records: [Record], promises: Promises) -> List<Finding> {
  proved require describe_all(lives, records) and every _, life in lives { life.has_one_key() }
  claim every finding in result {
    finding.anomaly is :overtaking(first, second)
      and rules.was_overtaken(records, first, second, promises)
      and rules.shows_overtaking(finding.evidence, records, first, second, promises)
  }

  var passages = List<Passage>()
  for id, life in lives {
    invariant every passage in passages { passage.is_drawn_from(records, promises) }

    passage = Passage.of(id, life, promises) else continue
    proof summary_holds_of_log(passage, life, records, promises)
    passages.push(passage)
  }

  var findings = List<Finding>()
  for index, overtaker in overtakers_of(passages, promises) {
    first = passages[index]
    second = passages[overtaker else continue]
    accepted = first.accepted else panic("only an accepted message can be overtaken")
    marks = [accepted, second.offered, second.received, first.received]
    evidence = cite(records, marks.map(mark => mark.position))
    proof overtaking_is_real(first, second, evidence, records, promises)
    findings.push(Finding { anomaly: :overtaking(first.id, second.id), evidence })
  }

  findings
}

// For each passage, the index of one that overtook it, if any did.
fn overtakers_of(passages: [Passage], promises: Promises) -> List<Int?> {
  claim are_real(result, passages, promises)

  var by_key = Map<Text, List<Int>>()
  for index, passage in passages { by_key.get_or_insert(passage.key, []).push(index) }

  var overtakers = List<Int?>.filled(passages.size, none)
  for _, edit arrivals in by_key {
    arrivals.sort_by(index => {
      passage = passages[index]
      (passage.received.at, passage.received.place_in_batch, passage.id[..])
    })

    for pairs in Pairs.all { sweep(passages, arrivals, pairs, promises, edit overtakers) }
  }

  overtakers
}

// Of the messages that arrived before a given one, the last to be sent overtook it if any did.
fn sweep(
  passages: [Passage],
  arrivals: [Int],
  pairs: Pairs,
  promises: Promises,
  edit overtakers: List<Int?>,
) {
  claim if are_real(old overtakers, passages, promises) { are_real(overtakers, passages, promises) }

  var last_sent = Map<(Text, Text), Int>(), arrived = 0
  for index in arrivals {
    passage = passages[index]

    // This stops at `passage` itself, if not before.
    while passages[arrivals[arrived]].received.is_before(
      passage.received, promises, pairs.share_consumer,
    ) {
      next = arrivals[arrived]
      arrived += 1
      Passage { offered, received, .. } = passages[next]
      if pairs.share_producer and offered.is_contested { continue }
      edit last = last_sent.get_or_insert(pairs.group(offered.clock, received.clock), next)
      if offered.at > passages[last].offered.at { last = next }
    }

    if overtakers[index] is none
        and passage.accepted is some(accepted)
        and last_sent.get(pairs.group(accepted.clock, passage.received.clock)) is some(suspect)
        and passages[suspect].overtakes(passage, promises) {
      overtakers[index] = suspect
    }
  }
}

fn Pairs.group(self, producer: Str, consumer: Str) -> (Text, Text) {
  (if @share_producer { producer } else { "" }, if @share_consumer { consumer } else { "" })
}

spec fn are_real(overtakers: [Int?], passages: [Passage], promises: Promises) -> Bool {
  overtakers.size == passages.size and every index, overtaker in overtakers {
    if overtaker is some(by) {
      0 <= by < passages.size and passages[by].overtakes(passages[index], promises)
    }
  }
}
