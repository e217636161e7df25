import queueaudit { Promises }
import ./helpers { at_least_once, at_most_once, cited, deliver, fates, run, send }

test "a message that nobody sent is a violation under any promise" {
  report = run([deliver("x", 7), deliver("x", 5)], each(at_least_once, at_most_once))
  expect cited(report.violations) == [(:phantom("x", :never_sent), [1, 0])]
  expect report.messages.is_empty()
}

test "a refused message must not arrive" {
  report = run([send("a", 0, 1, :refused), deliver("a", 5)])
  expect fates(report) == [:phantom]
  expect cited(report.violations) == [(:phantom("a", :refused), [0, 1])]
}

test "a message can't arrive before its send begins" {
  report = run([send("a", 10, 20), deliver("a", 30), deliver("a", 9)])
  expect fates(report) == [:phantom]
  expect cited(report.violations) == [(:phantom("a", :not_yet_sent), [2, 0, 1])]
}

test "a message can arrive before its send is answered" {
  expect fates(run([send("a", 10, 20), deliver("a", each(10, 15))])) == [:delivered]
}

test "a refused send doesn't account for a delivery before its retry" {
  report = run([send("a", 0, 1, :refused), deliver("a", 5), send("a", 10, 11)])
  expect cited(report.violations) == [(:phantom("a", :not_yet_sent), [0, 1, 2])]
}

test "clock skew accounts for a delivery that seems a little early" {
  promises = Promises { ..at_least_once, clock_skew: 5ms }
  expect fates(run([send("a", 10, 20), deliver("a", 5)], promises)) == [:delivered]
  expect fates(run([send("a", 10, 20), deliver("a", 4)], promises)) == [:phantom]
}
