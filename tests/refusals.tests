// The lists of records that can't be audited, and which problem is given when there are several.
import queueaudit { Answer, BadRecord, Delivery, Problem, Promises, Record }
import ./helpers {
  a_then_b, ack, acked_once, assign, cited, commit, deliver, exclusive, fates, ms, ordered, run,
  send,
}

// The text of the refusal, if there is one.
fn refusal(records: [Record], promises: Promises, ended: Int) -> Text? {
  _ = run(records, promises, ended) catch bad { return "{bad}" }
  none
}

// Records that contradict themselves, or lack what the audit needs.

test "a send can't end before it starts" {
  expect run([send("a", 0, 1), send("b", 3, 2)]) fails BadRecord {
    position: 1,
    problem: :ends_before_start,
  }
}

test "an ack can't end before it starts" {
  expect run([deliver("a", 5), ack("a", 7, 6)]) fails BadRecord {
    position: 1,
    problem: :ends_before_start,
  }
}

test "a commit can't end before it starts" {
  deliveries = [deliver("a", 10, offset: 0), deliver("b", 10, offset: 1)]
  records = a_then_b + deliveries + [commit(2, 21, 20), commit(2, 30, 31)]
  expect run(records, acked_once) fails BadRecord { position: 4, problem: :ends_before_start }
}

test "an assignment can't end before it starts" {
  expect run([assign("c1", 5, 4)]) fails BadRecord { position: 0, problem: :ends_before_start }
}

test "once there's a commit, each delivery needs a partition and an offset" {
  incomplete = each(deliver("b", 10), deliver("b", 10, partition: none, offset: 1))
  commits = [commit(2, 20, 21, each(Answer.all), partition: each("q0", "q1"))]
  records = a_then_b + [deliver("a", 10, offset: 0), incomplete] + commits
  strict = Promises { ..acked_once, one_consumer_per_partition: each(false, true) }
  expect run(records, strict) fails BadRecord { position: 3, problem: :no_offset }
}

test "a message can't change its key" {
  expect run([send("a", 0, 1), send("a", 2, 3, key: none)]) fails BadRecord {
    position: 1,
    problem: :key_changed,
  }
}

test "an ack needs an earlier delivery to the same consumer" {
  delivery = each(deliver("b", 5), deliver("a", 5, "c2"), deliver("a", 7))
  expect run([send("a", 0, 1), delivery, ack("a", 6, 8)]) fails BadRecord {
    position: 2,
    problem: :ack_without_delivery,
  }
}

test "an ack's receipt has to have come with that message, to that consumer, by then" {
  other = each(
    deliver("a", 10),
    deliver("b", 10, receipt: "r3"),
    deliver("a", 10, "c2", receipt: "r3"),
    deliver("a", 14, receipt: "r3"),
  )
  start: List<Record> = [
    send("a", 0, 1),
    deliver("a", 10, receipt: "r1"),
    deliver("a", 10, receipt: "r2"),
    ack("a", 11, 12, receipt: "r1"),
  ]
  stray = ack("a", 13, 14, each(:accepted, :refused), receipt: "r3")
  expect run(start + [stray, other], acked_once) fails BadRecord {
    position: 4,
    problem: :ack_without_delivery,
  }
}

test "the refusal of an ack says that its receipt may be what's wrong" {
  delivery =
    each(deliver("a", 10, receipt: "r1"), deliver("a", 10), deliver("a", 10, "c2", receipt: "r1"))
  _ = run([send("a", 0, 1), delivery, ack("a", 11, 12, receipt: "r2")]) catch bad {
    expect bad.problem == :ack_without_delivery
    expect "{bad}"
      == "can't audit record #2: its message hadn't been delivered to that "
        + "consumer, or not with that receipt"
    return
  }

  panic("the ack wasn't refused")
}

test "the promise isn't passed or failed for want of records" {
  bare = Record.delivery(Delivery { message: "a", consumer: "c1", at: ms(5) })
  expect run([assign("c1", 0, none), bare], exclusive) fails BadRecord {
    position: 1,
    problem: :no_partition,
  }

  expect run([deliver("a", 5)], exclusive) fails BadRecord {
    position: 0,
    problem: :partition_never_assigned,
  }
}

// An `ended` that comes before the test did.

const late_sends: List<Record> = [send("a", 200_000, 200_001), send("b", 200_002, 200_003)]
const b_arrives: List<Record> = [deliver("b", 900_000)]

test "an end that no send starts before is refused" {
  expect refusal(late_sends + b_arrives, ordered, each(100_000, 200_000))
    == "can't audit record #0: no send starts before the end that was given"
}

test "the refusal names the first send in the list, and not the earliest" {
  records = b_arrives + [send("z", 300_000, 300_001, each(Answer.all))] + late_sends
  expect refusal(records, ordered, 100_000)
    == "can't audit record #1: no send starts before the end that was given"
}

test "the skew isn't allowed for" {
  skewed = Promises { ..ordered, clock_skew: 5ms }
  expect run(late_sends, skewed, 200_000) fails BadRecord { position: 0, problem: :ended_too_early }
  expect fates(run(late_sends, skewed, 200_001)) == [:pending, :pending]
}

test "any other problem is given first" {
  expect run(late_sends + b_arrives, exclusive, 100_000) fails BadRecord {
    position: 2,
    problem: :partition_never_assigned,
  }
}

test "any later end is taken as it's given" {
  expect fates(run(late_sends + b_arrives, ordered, 200_001)) == [:pending, :delivered]
  expect fates(run(late_sends + b_arrives, ordered, 900_000)) == [:lost, :delivered]
}

test "one send that starts before the end is enough, even if it was refused" {
  early = send("z", 99_999, 300_000, each(Answer.all))
  expect refusal(late_sends + b_arrives + [early], ordered, 100_000) is none
}

test "a list with no sends may have any end" {
  expect cited(run(b_arrives, ordered, 100_000).violations) == [(:phantom("b", :never_sent), [0])]
}

// Several problems in one list.

test "each kind of problem is given before the next, wherever it is in the list" {
  var records: List<Record> = [
    send("a", 0, 1),
    deliver("a", 10, partition: none, offset: 0),
    send("a", 2, 3, key: "j"),
    commit(1, 20, 21),
    send("b", 5, 4),
    assign("c1", 0, none),
  ]
  expect run(records, exclusive, 0) fails BadRecord { position: 4, problem: :ends_before_start }

  records[4] = send("b", 4, 5)
  expect run(records, exclusive, 0) fails BadRecord { position: 1, problem: :no_offset }

  records[1] = deliver("a", 10, partition: "q1", offset: 0)
  expect run(records, exclusive, 0) fails BadRecord { position: 2, problem: :key_changed }

  records[2] = send("a", 2, 3)
  expect run(records, exclusive, 0) fails BadRecord {
    position: 1,
    problem: :partition_never_assigned,
  }

  records[1] = deliver("a", 10, offset: 0)
  expect run(records, exclusive, 0) fails BadRecord { position: 0, problem: :ended_too_early }
}

test "messages are checked in the order that they're first named, each for its key and then acks" {
  start: List<Record> = [
    send("a", 0, 1),
    send("b", 2, 3),
    send("b", 4, 5, key: "j"),
    ack("a", 6, 7),
  ]
  expect run(start) fails BadRecord { position: 3, problem: :ack_without_delivery }
  expect run(start + [send("a", 8, 9, key: "j")]) fails BadRecord {
    position: 4,
    problem: :key_changed,
  }
}

test "of the deliveries with a partition that's missing or unassigned, the first is named" {
  (missing, unassigned) = (deliver("a", 5, partition: none), deliver("a", 5))
  expect run([missing, unassigned], exclusive) fails BadRecord {
    position: 0,
    problem: :no_partition,
  }

  expect run([unassigned, missing], exclusive) fails BadRecord {
    position: 0,
    problem: :partition_never_assigned,
  }
}

// What a refusal says.

expect "{BadRecord { position: 3, problem: :ends_before_start }}"
  == "can't audit record #3: it ends before it starts"

fn reason(problem: Problem) -> Text {
  "{BadRecord { position: 0, problem }}".trim_prefix("can't audit record #0: ")
}

test reason {
  :key_changed              => "an earlier send of its message has another key"
  :ack_without_delivery     => "its message hadn't been delivered to that consumer, or not with that receipt"
  :no_partition             => "it names no partition, and one consumer per partition is promised"
  :partition_never_assigned => "no assignment names its partition"
  :no_offset                => "it lacks a partition or an offset, and the records include a commit"
  :ended_too_early          => "no send starts before the end that was given"
}
