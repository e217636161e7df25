import queueaudit { Promises }
import ./helpers {
  ack, acked_once, at_least_once, at_most_once, cited, deliver, exactly_once, fates, run, send,
}

test "a second delivery breaks at-most-once and exactly-once" {
  report = run(
    [send("a", 0, 1), deliver("a", 5), deliver("a", each(5, 9))],
    each(at_most_once, exactly_once),
  )
  expect fates(report) == [:duplicated]
  expect cited(report.violations) == [(:duplicate("a", :redelivered), [0, 1, 2])]
}

test "a second delivery is tolerated under at-least-once" {
  report = run([send("a", 0, 1), deliver("a", 5), deliver("a", 9)], at_least_once)
  expect fates(report) == [:duplicated] and report.is_clean()
  expect cited(report.tolerated) == [(:duplicate("a", :redelivered), [0, 1, 2])]
}

test "a timed-out send and its retry may both land, unless the queue deduplicates" {
  records = [send("a", 0, 1, :unknown), send("a", 2, 3), deliver("a", 5), deliver("a", 9)]
  report = run(records, exactly_once)
  expect report.is_clean() and cited(report.tolerated) == [(:duplicate("a", :resent), [0, 1, 2, 3])]

  strict = Promises { ..exactly_once, deduplicates_sends: true }
  expect run(records, strict).violations == report.tolerated
}

test "a retry that was refused, or came later, accounts for no duplicate" {
  retry = each(send("a", 2, 3, :refused), send("a", 10, 11))
  report = run([send("a", 0, 1), retry, deliver("a", 5), deliver("a", 9)], exactly_once)
  expect report.violations.map(finding => finding.anomaly) == [:duplicate("a", :redelivered)]
}

test "two sends don't account for three deliveries" {
  records = [send("a", 0, 1), send("a", 2, 3), deliver("a", 5), deliver("a", 6), deliver("a", 7)]
  expect cited(run(records, exactly_once).violations)
    == [(:duplicate("a", :redelivered), [0, 1, 2, 3, 4])]
}

test "a redelivery is no duplicate until an ack is accepted" {
  first_ack = ack("a", 6, 7, each(:unknown, :refused))
  records = [
    send("a", 0, 1),
    deliver("a", 5),
    first_ack,
    deliver("a", 20, "c2"),
    ack("a", 21, 22, consumer: "c2"),
  ]
  report = run(records, acked_once)
  expect fates(report) == [:delivered] and report.is_clean() and report.tolerated.is_empty()
}

test "a delivery after an accepted ack is a duplicate, and one that crosses it isn't" {
  start = [send("a", 0, 1), deliver("a", 5), ack("a", 6, 10)]
  expect fates(run(start + [deliver("a", 10, "c2")], acked_once)) == [:delivered]
  expect cited(run(start + [deliver("a", 11, "c2")], acked_once).violations)
    == [(:duplicate("a", :redelivered), [0, 1, 2, 3])]
}

test "clock skew excuses a delivery to another consumer, but not to the same one" {
  start = [send("a", 0, 1), deliver("a", 5), ack("a", 6, 10)]
  promises = Promises { ..acked_once, clock_skew: 5ms }
  expect fates(run(start + [deliver("a", 15, "c2")], promises)) == [:delivered]
  expect fates(run(start + [deliver("a", 16, "c2")], promises)) == [:duplicated]
  expect fates(run(start + [deliver("a", 11, "c1")], promises)) == [:duplicated]
}

test "two consumers can't both be told that they finished a message" {
  start = [send("a", 0, 1), deliver("a", 5), deliver("a", 6, "c2")]
  report = run(start + [ack("a", 7, 9), ack("a", 8, 9, consumer: "c2")], acked_once)
  expect cited(report.violations) == [(:duplicate("a", :redelivered), [0, 1, 2, 3, 4])]
}

test "acknowledging one delivery twice is no duplicate" {
  records = [send("a", 0, 1), deliver("a", 4), deliver("a", 5), ack("a", 6, 7), ack("a", 8, 9)]
  expect fates(run(records, acked_once)) == [:delivered]
}

// It looks just like the case above.
test "without receipts, two copies in a batch are a duplicate only if done once delivered" {
  batch = [deliver("a", 5, "c1", 0), deliver("a", 5, "c1", 1)]
  records = batch[..] + [send("a", 0, 1), ack("a", 6, 7), ack("a", 8, 9)]
  expect fates(run(records, acked_once)) == [:delivered]
  expect fates(run(records, exactly_once)) == [:duplicated]
}

test "a phantom is reported as that alone" {
  report = run([send("a", 0, 1, :refused), deliver("a", 5), deliver("a", 6)], exactly_once)
  expect cited(report.violations) == [(:phantom("a", :refused), [0, 1, 2])]
}
