// An `ended` that comes before the test did.
import queueaudit { Answer, BadRecord, Promises, Record }
import ./helpers { at_least_once, cited, deliver, fates, run, send }

const promises = Promises { ..at_least_once, grace: 1s, order_within_key: true }
const sends: List<Record> = [send("a", 200_000, 200_001), send("b", 200_002, 200_003)]
const b_arrives: List<Record> = [deliver("b", 900_000)]

fn refusal(records: [Record], ended: Int) -> Text? {
  _ = run(records, promises, ended) catch bad { return "{bad}" }
  none
}

test "an end that no send starts before is refused" {
  expect refusal(sends + b_arrives, each(100_000, 200_000))
    == "can't audit record #0: no send starts before the end that was given"
}

test "the refusal names the first send in the list, and not the earliest" {
  expect refusal(b_arrives + [send("z", 300_000, 300_001, each(Answer.all))] + sends, 100_000)
    == "can't audit record #1: no send starts before the end that was given"
}

test "the skew isn't allowed for" {
  skewed = Promises { ..promises, clock_skew: 5ms }
  expect run(sends, skewed, 200_000) fails BadRecord { position: 0, problem: :ended_too_early }
  expect fates(run(sends, skewed, 200_001)) == [:pending, :pending]
}

test "any other problem is given first" {
  exclusive = Promises { ..promises, one_consumer_per_partition: true }
  expect run(sends + b_arrives, exclusive, 100_000) fails BadRecord {
    position: 2,
    problem: :partition_never_assigned,
  }
}

test "any later end is taken as it's given" {
  expect fates(run(sends + b_arrives, promises, 200_001)) == [:pending, :delivered]
  expect fates(run(sends + b_arrives, promises, 900_000)) == [:lost, :delivered]
}

test "one send that starts before the end is enough, even if it was refused" {
  early = send("z", 99_999, 300_000, each(Answer.all))
  expect refusal(sends + b_arrives + [early], 100_000) is none
}

test "a list with no sends may have any end" {
  expect cited(run(b_arrives, promises, 100_000).violations) == [(:phantom("b", :never_sent), [0])]
}
