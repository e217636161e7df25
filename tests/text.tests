import json
import queueaudit { Anomaly, Record }
import ./helpers { ack, assign, commit, deliver, exactly_once, run, send, until_acked }

test "a report prints its totals, and each violation with its evidence" {
  records = [send("a", 0, 1), deliver("a", 5), ack("a", 6, 8, :refused), send("b", 2, 3, :unknown)]
  expect "{run(records, until_acked)}" == """
    2 messages sent, 1 lost, 1 uncertain
    1 violation, 0 tolerated

    a was lost
      #0 1970-01-01T00:00:00.000Z p1 sent a with key k: accepted after 1ms
      #1 1970-01-01T00:00:00.005Z c1 received a from q0
      #2 1970-01-01T00:00:00.006Z c1 acknowledged a: refused after 2ms
    """
}

test "each count in the totals has its digits grouped" {
  var records = List<Record>()
  for number in 0..1000 {
    id = "m{number}"
    records.append([send(id, 0, 1), deliver(id, 5), deliver(id, 6)])
  }

  expect "{run(records)}" == "1,000 messages sent, 1,000 duplicated\n0 violations, 1,000 tolerated"
  expect "{run(records, exactly_once)}".lines()[1] == "1,000 violations, 0 tolerated"
}

expect "{run([])}" == "0 messages sent\n0 violations, 0 tolerated"
expect "{send("a", 0, 1, :unknown, key: none)}" == "p1 sent a: unknown after 1ms"
expect "{deliver("a", 0, "c1", 2)}" == "c1 received a from q0, at place 2 in its batch"
expect "{assign("c1", 0, none)}" == "c1 held q0 until the end"
expect "{assign("c1", 0, 5)}" == "c1 held q0 until 1970-01-01T00:00:00.005Z"
expect "{Anomaly.overtaking("a", "b")}" == "a was overtaken by b"
expect "{Anomaly.wrong_consumer("a", "q0", "c1")}" == "c1 received a without holding q0"

expect "{deliver("a", 0, partition: none)}" == "c1 received a"

expect "{deliver("a", 0, "c1", 2, receipt: "r1")}"
  == "c1 received a from q0 with receipt r1, at place 2 in its batch"

expect "{deliver("a", 10, "c", partition: "x", offset: 0)}" == "c received a from x at offset 0"

expect "{deliver("a", 0, "c1", 2, receipt: "r1", offset: 1234)}"
  == "c1 received a from q0 at offset 1234 with receipt r1, at place 2 in its batch"

expect "{ack("a", 0, 1, receipt: "r1")}" == "c1 acknowledged a with receipt r1: accepted after 1ms"

expect "{commit(2, 20, 21, :accepted, "c", "x")}"
  == "c committed x up to offset 2: accepted after 1ms"

test "a newline in an id can't forge a line of the report" {
  report = run([deliver("x\n0 violations", 10)])
  expect "{report}".lines() == [
    "0 messages sent",
    "1 violation, 0 tolerated",
    "",
    `x\n0 violations was delivered but never sent`,
    `  #0 1970-01-01T00:00:00.010Z c1 received x\n0 violations from q0`,
  ]

  expect report.violations[0].anomaly == :phantom("x\n0 violations", :never_sent)
}

fn describe(anomaly: Anomaly) -> Text { "{anomaly}" }

test describe {
  :duplicate("a", :resent)            => "a was duplicated, which its producer's retry may explain"
  :duplicate("a", :redelivered)       => "a was duplicated by the queue"
  :phantom("a", :never_sent)          => "a was delivered but never sent"
  :phantom("a", :refused)             => "a was delivered though the queue refused it"
  :phantom("a", :not_yet_sent)        => "a was delivered before it was sent"
  :shared_partition("q0", "c1", "c2") => "c1 and c2 held q0 at once"
}

test "a record reads back from its JSON, with or without its optional fields" {
  record = each(
    send("a", 1, 2),
    send("a", 1, 2, :unknown, key: none),
    deliver("a", 3, "c2", 4),
    deliver("a", 3, partition: none),
    deliver("a", 3, receipt: "r1"),
    deliver("a", 3, offset: Int.max_value()),
    ack("a", 5, 6, :refused),
    ack("a", 5, 6, receipt: "r1"),
    assign("c1", 7, 8),
    assign("c1", 7, none),
    commit(2, 9, 10, :unknown),
  )
  expect json.decode_strict<Record>(json.encode(record)) == record
}

test "a receipt is in the JSON as `receipt`, and only if there is one" {
  record = each(deliver("a", 3, receipt: "r1"), ack("a", 5, 6, receipt: "r1"))
  expect json.encode(record).contains(`"receipt":"r1"`)
  expect not json.encode(each(deliver("a", 3), ack("a", 5, 6))).contains("receipt")
}

test "a delivery's offset is in the JSON as `offset`, and only if there is one" {
  expect json.encode(deliver("a", 3, offset: 0)).contains(`"offset":0`)
  expect not json.encode(deliver("a", 3)).contains("offset")
}

test "a commit's type in JSON is `commit`" {
  line = """
    \{"type": "commit", "consumer": "c1", "partition": "q0", "offset": 2, "answer": "accepted",
    "started": "1970-01-01T00:00:00.020Z", "ended": "1970-01-01T00:00:00.021Z"}
    """
  expect json.decode_strict<Record>(line) == commit(2, 20, 21)
}
