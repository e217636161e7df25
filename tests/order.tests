import queueaudit { Promises }
import ./helpers { a_then_b, b_arrives_first, cited, deliver, fates, ordered, run, send }

const skewed = Promises { ..ordered, clock_skew: 5ms }

test "an overtaking is shown by two sends and two deliveries" {
  report = run(a_then_b + b_arrives_first + [deliver("a", 70)], ordered)
  expect cited(report.violations) == [(:overtaking("a", "b"), [0, 1, 2, 3])]
}

test "an overtaking is tolerated if order wasn't promised" {
  report = run(a_then_b + b_arrives_first)
  expect report.is_clean() and cited(report.tolerated) == [(:overtaking("a", "b"), [0, 1, 2, 3])]
}

test "messages with different keys, or with none, have no order" {
  expect run([send("a", 0, 1), send("b", 2, 3, key: "other")] + b_arrives_first, ordered).is_clean()
  expect run([send("a", 0, 1, key: none), send("b", 2, 3, key: none)] + b_arrives_first, ordered)
    .is_clean()
}

test "sends that overlap or touch have no order" {
  expect run([send("a", 0, 5), send("b", each(1, 5), 9)] + b_arrives_first, ordered).is_clean()
}

test "a timed-out send may land late, but not early" {
  expect run([send("a", 0, 1, :unknown), send("b", 2, 3)] + b_arrives_first, ordered).is_clean()
  expect not run([send("a", 0, 1), send("b", 2, 3, :unknown)] + b_arrives_first, ordered).is_clean()
}

test "an earlier attempt may have put the second message ahead" {
  records = [send("a", 10, 11), send("b", 12, 13)] + b_arrives_first
  expect run(records + [send("b", 0, 1, :unknown)], ordered).is_clean()
  expect not run(records + [send("b", 0, 1, :refused)], ordered).is_clean()
}

test "a queue that may lose messages may deliver just the retry" {
  records = a_then_b + [send("a", 4, 5)] + b_arrives_first
  lossy = Promises { ..ordered, delivery: :at_most_once }
  expect run(records, lossy).is_clean()
  expect not run(records, each(ordered, Promises { ..lossy, deduplicates_sends: true })).is_clean()
}

test "a replay after a handover is no overtaking" {
  expect run(a_then_b + [deliver("a", 5), deliver("b", 6), deliver("a", 7, "c2")], ordered)
    .is_clean()
}

test "the allowance for a handover excuses no overtaking" {
  records = a_then_b + [deliver("b", 102, "c2"), deliver("a", 105)]
  expect cited(run(records, Promises { ..ordered, handover: 10ms }).violations)
    == [(:overtaking("a", "b"), [0, 1, 2, 3])]
}

test "a message that hasn't arrived isn't overtaken" {
  report = run(a_then_b + [deliver("b", 5)], ordered, ended: 10)
  expect fates(report) == [:pending, :delivered] and report.is_clean()
}

test "each message that's jumped is reported once" {
  sends = a_then_b + [send("c", 4, 5)]
  report = run(sends + [deliver("c", 7), deliver("b", 8), deliver("a", 9)], ordered)
  expect report.violations.map(finding => finding.anomaly)
    == [:overtaking("a", "c"), :overtaking("b", "c")]
}

test "deliveries with one time are ordered only by their place in a batch" {
  expect run(a_then_b + [deliver("b", 5), deliver("a", 5)], ordered).is_clean()
  expect run(a_then_b + [deliver("b", 5, "c1", 0), deliver("a", 5, "c2", 1)], ordered).is_clean()
  expect not run(a_then_b + [deliver("b", 5, "c1", 0), deliver("a", 5, "c1", 1)], ordered)
    .is_clean()
}

test "clock skew applies between clocks, and not within one" {
  expect not run(a_then_b + [deliver("b", 50), deliver("a", 51)], skewed).is_clean()
  expect run(a_then_b + [deliver("b", 50), deliver("a", 55, "c2")], skewed).is_clean()
  expect not run(a_then_b + [deliver("b", 50), deliver("a", 56, "c2")], skewed).is_clean()
  expect run([send("a", 0, 1), send("b", 6, 9, producer: "p2")] + b_arrives_first, skewed)
    .is_clean()
  expect not run([send("a", 0, 1), send("b", 7, 9, producer: "p2")] + b_arrives_first, skewed)
    .is_clean()
}

test "another consumer may really have had the first message sooner" {
  expect run(a_then_b + [deliver("b", 50), deliver("a", 51), deliver("a", 52, "c2")], skewed)
    .is_clean()
}

test "within the skew, only the overtaker's first delivery by the clocks is compared" {
  close_call = a_then_b + [deliver("b", 51), deliver("a", 52)]
  expect run(close_call + [deliver("b", 50, "c2")], skewed).is_clean()
  expect not run(close_call + [deliver("b", 52, "c2")], skewed).is_clean()
}
