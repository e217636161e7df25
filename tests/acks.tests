import ./helpers { ack, at_least_once, cited, deliver, fates, run, send, until_acked }

test "an unacknowledged message that never comes back is lost" {
  records = [send("a", 0, 1), deliver("a", 5)]
  expect cited(run(records, until_acked).violations) == [(:loss("a"), [0, 1])]
  expect fates(run(records, at_least_once)) == [:delivered]
}

test "an ack that may have counted finishes a message" {
  records = [send("a", 0, 1), deliver("a", 5), ack("a", 6, 7, each(:accepted, :unknown))]
  expect fates(run(records, until_acked)) == [:delivered]
}

test "a message that's handed back is owed another delivery" {
  records = [send("a", 0, 1), deliver("a", 5), ack("a", 500, 510, :refused)]
  expect fates(run(records, until_acked, 610)) == [:pending]
  expect cited(run(records, until_acked, 611).violations) == [(:loss("a"), [0, 1, 2])]
}

test "each delivery restarts the grace period" {
  records = [send("a", 0, 1), deliver("a", 5), deliver("a", 500, "c2")]
  expect fates(run(records, until_acked, 600)) == [:pending]
  expect fates(run(records, until_acked, 601)) == [:lost]
}

test "a timed-out send isn't lost, even once it has been delivered" {
  report = run([send("a", 0, 1, :unknown), deliver("a", 5)], until_acked)
  expect fates(report) == [:uncertain] and report.is_clean()
}

test "an ack may start in the instant of its delivery" {
  expect fates(run([ack("a", 5, 5), deliver("a", 5), send("a", 0, 1)], until_acked)) == [:delivered]
}
