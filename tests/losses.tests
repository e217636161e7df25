import queueaudit { Promises, audit }
import ./helpers { at_least_once, at_most_once, cited, deliver, fates, ms, run, send }

test "no records make an empty report" {
  report = run([])
  expect report.is_clean() and report.messages.is_empty() and report.tolerated.is_empty()
}

test "an accepted message that never arrives is lost" {
  report = run([send("a", 0, 1), send("b", 2, 3), deliver("b", 4)])
  expect fates(report) == [:lost, :delivered]
  expect cited(report.violations) == [(:loss("a"), [0])]
  expect report.violations[0].evidence[0].record == send("a", 0, 1)
  expect not report.is_clean() and report.count(:lost) == 1
}

test "a loss is tolerated under at-most-once" {
  report = run([send("a", 0, 1)], at_most_once)
  expect fates(report) == [:lost] and report.is_clean()
  expect cited(report.tolerated) == [(:loss("a"), [0])]
}

test "a timed-out send may or may not arrive" {
  report = run([send("a", 0, 1, :unknown), send("b", 2, 3, :unknown), deliver("b", 900)])
  expect fates(report) == [:uncertain, :delivered] and report.is_clean()
}

test "a retry that's refused leaves a timed-out send uncertain" {
  expect fates(run([send("a", 0, 1, :unknown), send("a", 2, 3, :refused)])) == [:uncertain]
}

test "a retry that's accepted can be lost" {
  report = run([send("a", 0, 1, :unknown), send("a", 2, 3)])
  expect cited(report.violations) == [(:loss("a"), [0, 1])]
}

test "a refused message isn't awaited" {
  expect fates(run([send("a", 0, 1, :refused)], ended: each(1, 1000))) == [:refused]
}

test "a message is pending to the last instant of its grace period" {
  expect fates(run([send("a", 0, 10), send("b", 0, 10, :unknown)], ended: 110))
    == [:pending, :pending]
  expect fates(run([send("a", 0, 10), send("b", 0, 10, :unknown)], ended: 111))
    == [:lost, :uncertain]
}

test "clock skew lengthens the grace period" {
  promises = Promises { ..at_least_once, clock_skew: 5ms }
  expect fates(run([send("a", 0, 10)], promises, 115)) == [:pending]
  expect fates(run([send("a", 0, 10)], promises, 116)) == [:lost]
}

test "a retry restarts the grace period, unless it's refused" {
  expect fates(run([send("a", 0, 1), send("a", 940, 950, :unknown)])) == [:pending]
  expect fates(run([send("a", 0, 1), send("a", 940, 950, :refused)])) == [:lost]
}

test "a message that's sent after the end is pending" {
  expect fates(run([send("a", 5000, 5001), send("b", 0, 1, :refused)])) == [:pending, :refused]
}

test "the longest grace period outlasts the longest test" {
  forever = Duration.from_ms(Int.max_value())
  promises = Promises { ..at_least_once, grace: forever, clock_skew: forever }
  far = 576_460_752_303_423
  expect fates(audit([send("a", -far, -far)], promises, ms(far))) == [:pending]
}

test "a message's history is in order of time" {
  report = run([deliver("a", 9), send("a", 4, 5), send("a", 0, 3, :unknown)])
  message = report.message("a") else panic("a was sent")
  expect message.history.map(entry => entry.position) == [2, 1, 0]
  expect report.message("b") is none
}
