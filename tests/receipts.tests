import queueaudit { Record }
import ./helpers { ack, acked_once, cited, deliver, fates, run, send }

const two_copies: List<Record> = [
  send("a", 0, 1),
  deliver("a", 10, receipt: "r1"),
  deliver("a", 10, receipt: "r2"),
]

const both_acks: List<Record> = [ack("a", 11, 12, receipt: "r1"), ack("a", 13, 14, receipt: "r2")]

test "two copies in one batch are a duplicate if the ack of each is accepted" {
  report = run(two_copies + both_acks, acked_once)
  expect fates(report) == [:duplicated]
  expect cited(report.violations) == [(:duplicate("a", :redelivered), [0, 1, 2, 3, 4])]
}

test "a retry accounts for the second copy in a batch" {
  report = run(two_copies + both_acks + [send("a", 2, 3)], acked_once)
  expect fates(report) == [:duplicated] and report.is_clean()
  expect cited(report.tolerated) == [(:duplicate("a", :resent), [0, 5, 1, 2, 3, 4])]
}

test "two acks with one receipt, or with none, are of one delivery" {
  receipt: Text? = each(some("r1"), some("r2"), none)
  acks = [ack("a", 11, 12, receipt: receipt), ack("a", 13, 14, receipt: receipt)]
  report = run(two_copies + acks, acked_once)
  expect fates(report) == [:delivered] and report.is_clean()
}

test "the ack of a second copy makes no duplicate unless it's accepted" {
  second = ack("a", 13, 14, each(:refused, :unknown), receipt: "r2")
  expect fates(run(two_copies + [both_acks[0], second], acked_once)) == [:delivered]
}

test "a reused receipt names the latest delivery that had it" {
  start = [send("a", 0, 1), deliver("a", 10, receipt: "r1"), deliver("a", 12, receipt: "r1")]
  last = ack("a", 13, 14, receipt: "r1")
  expect fates(run(start + [ack("a", 11, 14, receipt: "r1"), last], acked_once)) == [:duplicated]
  expect fates(run(start + [ack("a", 12, 14, receipt: "r1"), last], acked_once)) == [:delivered]
}

test "an ack that's repeated after a redelivery is still of the delivery that it names" {
  deliveries = [deliver("a", 10, receipt: "r1"), deliver("a", 12, receipt: "r2")]
  acks = [ack("a", 11, 12, receipt: "r1"), ack("a", 13, 14, receipt: "r1")]
  expect fates(run(deliveries[..] + acks + [send("a", 0, 1)], acked_once)) == [:delivered]
}

test "an ack with no receipt is of the last copy in a batch, in whatever order they're listed" {
  first = deliver("a", 10, "c1", 0, receipt: "r1")
  last = deliver("a", 10, "c1", 1, receipt: "r2")
  start = each([first, last], [last, first])[..] + [send("a", 0, 1), ack("a", 15, 16)]
  expect fates(run(start + [both_acks[0]], acked_once)) == [:duplicated]
  expect fates(run(start + [both_acks[1]], acked_once)) == [:delivered]
}
