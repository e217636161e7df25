import queueaudit { Promises }
import ./helpers { ack, assign, cited, deliver, exclusive, run, send }

const relaxed = Promises { ..exclusive, handover: 10ms, clock_skew: 2ms }

test "a partition can change hands, and come back" {
  turns = [assign("c1", 0, 10), assign("c2", 10, 20), assign("c1", 20, none)]
  traffic = [send("a", 0, 1), deliver("a", 10), deliver("a", 10, "c2"), deliver("a", 5000)]
  expect run(turns[..] + traffic, exclusive).is_clean()
}

test "two consumers can't hold a partition at once" {
  records = [assign("c2", 10, none), assign("c1", 0, each(some(11), none))]
  expect cited(run(records, exclusive).violations)
    == [(:shared_partition("q0", "c1", "c2"), [1, 0])]
}

test "partitions aren't looked at without the promise" {
  report =
    run([assign("c1", 0, none), assign("c2", 0, none), send("a", 0, 1), deliver("a", 5, "c3")])
  expect report.is_clean() and report.tolerated.is_empty()
}

test "assignments may overlap if they differ in partition, or share a consumer" {
  expect run([assign("c1", 0, 50), assign("c2", 0, 50, "q1"), assign("c1", 5, 60)], exclusive)
    .is_clean()
}

test "a handover may overlap by its allowance and the skew" {
  expect run([assign("c1", 0, 112), assign("c2", 100, none)], relaxed).is_clean()
  expect not run([assign("c1", 0, 113), assign("c2", 100, none)], relaxed).is_clean()
}

test "a brief assignment in the middle of another's is no handover" {
  expect not run([assign("c1", 0, 500), assign("c2", 100, 101)], relaxed).is_clean()
}

test "a handover that's under way at the end isn't judged" {
  expect run([assign("c1", 0, none), assign("c2", 990, none)], relaxed).is_clean()
}

test "a request that times out after the end doesn't prolong a handover" {
  records = [assign("c1", 0, none), assign("c2", 990, none), send("a", 1, 2), deliver("a", 995)]
  late = each(send("b", 999, 5000, :unknown), ack("a", 996, 5000, :unknown))
  expect run(records + [late], relaxed).is_clean()
}

test "a handover isn't prolonged by what goes on elsewhere after the end" {
  records = [
    assign("c1", 0, none),
    assign("c2", 990, none),
    assign("c3", 0, none, "q1"),
    assign("c1", 0, none, "q2"),
    send("a", 1, 2),
    deliver("a", 5),
  ]

  late = each(
    deliver("a", 5000, "c2"),
    deliver("a", 5000, "c3", partition: "q1"),
    deliver("a", 5000, "c1", partition: "q2"),
    assign("c3", 0, 5000, "q3"),
    assign("c3", 5000, none, "q3"),
  )
  expect cited(run(records + [late], relaxed).violations) == []
}

test "a delivery to the old consumer after the end shows that a handover went on" {
  records = [assign("c1", 0, none), assign("c2", 990, none), send("a", 1, 2)]
  expect run(records + [deliver("a", 1002)], relaxed).is_clean()
  expect cited(run(records + [deliver("a", 1003)], relaxed).violations)
    == [(:shared_partition("q0", "c1", "c2"), [0, 1, 3])]
}

test "two consumers that both go on after the end are shown with the last delivery to each" {
  records = [assign("c1", 0, none), assign("c2", 995, none), send("a", 1, 2)]
  late = [deliver("a", 1030), deliver("a", 1020), deliver("a", 1010, "c2")]
  expect cited(run(records[..] + late, relaxed).violations)
    == [(:shared_partition("q0", "c1", "c2"), [0, 1, 5, 3])]
}

test "a consumer's own longer assignment doesn't hide a rival" {
  report = run([assign("c1", 0, 900), assign("c2", 1, 50), assign("c1", 20, 30)], exclusive)
  expect cited(report.violations) == [
    (:shared_partition("q0", "c1", "c2"), [0, 1]),
    (:shared_partition("q0", "c2", "c1"), [1, 2]),
  ]
}

test "a message on its way may reach the old consumer for a while" {
  records = [assign("c1", 0, 100), assign("c2", 100, none), send("a", 1, 2)]
  expect run(records + [deliver("a", 112)], relaxed).is_clean()
  expect cited(run(records + [deliver("a", 113)], relaxed).violations)
    == [(:wrong_consumer("a", "q0", "c1"), [0, 1, 3])]
}

test "a consumer gets nothing before it's assigned the partition" {
  records = [assign("c1", 0, 100), assign("c2", 100, none), send("a", 1, 2)]
  expect run(records + [deliver("a", 98, "c2")], relaxed).is_clean()
  expect cited(run(records + [deliver("a", 97, "c2")], relaxed).violations)
    == [(:wrong_consumer("a", "q0", "c2"), [0, 3])]
}
