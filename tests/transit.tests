import queueaudit { Promises, Record }
import ./helpers { a_then_b, ack, acked_once, assign, cited, deliver, fates, ordered, run, send }

const slow = Promises { ..acked_once, transit: 5ms }
const slow_ordered = Promises { ..ordered, transit: 5ms }
const finished: List<Record> = [send("a", 0, 1), deliver("a", 10), ack("a", 40, 42)]
const b_reaches_c2: List<Record> = a_then_b + [deliver("b", 12, "c2")]

test "a redelivery that may have left before the ack was accepted is no duplicate" {
  consumer = each("c1", "c2")
  report = run(finished + [deliver("a", 47, consumer)], slow)
  expect fates(report) == [:delivered] and report.is_clean()
  expect cited(run(finished + [deliver("a", 48, consumer)], slow).violations)
    == [(:duplicate("a", :redelivered), [0, 1, 2, 3])]
}

test "skew is added to transit for a redelivery to another consumer" {
  promises = Promises { ..slow, clock_skew: 2ms }
  expect fates(run(finished + [deliver("a", 49, "c2")], promises)) == [:delivered]
  expect fates(run(finished + [deliver("a", 50, "c2")], promises)) == [:duplicated]
  expect fates(run(finished + [deliver("a", 47, "c1")], promises)) == [:delivered]
  expect fates(run(finished + [deliver("a", 48, "c1")], promises)) == [:duplicated]
}

test "transit doesn't excuse accepted acks of two deliveries" {
  records = finished + [deliver("a", 47, "c2"), ack("a", 50, 51, consumer: "c2")]
  expect cited(run(records, slow).violations) == [(:duplicate("a", :redelivered), [0, 1, 2, 3, 4])]
}

test "transit excuses no second delivery of a message that's done once delivered" {
  records = [send("a", 0, 1), deliver("a", 10), deliver("a", 11, each("c1", "c2"))]
  expect fates(run(records, Promises { ..slow, done_when: :delivered })) == [:duplicated]
}

test "a message that may have left first for another consumer isn't overtaken" {
  skew = each(0, 2)
  promises = Promises { ..slow_ordered, clock_skew: skew * 1ms }
  report = run(b_reaches_c2 + [deliver("a", 17 + skew)], promises)
  expect report.is_clean() and report.tolerated.is_empty()
  expect cited(run(b_reaches_c2 + [deliver("a", 18 + skew)], promises).violations)
    == [(:overtaking("a", "b"), [0, 1, 2, 3])]
}

test "one consumer's deliveries keep their order, whatever the transit" {
  expect cited(run(b_reaches_c2 + [deliver("a", 13, "c2")], slow_ordered).violations)
    == [(:overtaking("a", "b"), [0, 1, 2, 3])]
}

test "the first message may have left for another consumer before either reached this one" {
  records = b_reaches_c2 + [deliver("a", 13, "c2")]
  expect run(records + [deliver("a", 17)], slow_ordered).is_clean()
  expect not run(records + [deliver("a", 19)], slow_ordered).is_clean()
}

test "transit has no bearing on the order of sends" {
  records = [send("a", 0, 1), send("b", 2, 3, producer: "p2"), deliver("b", 12), deliver("a", 13)]
  expect cited(run(records, slow_ordered).violations) == [(:overtaking("a", "b"), [0, 1, 2, 3])]
}

test "transit has no bearing on grace, phantoms or partitions" {
  expect fates(run([send("a", 0, 1)], slow_ordered, ended: 102)) == [:lost]
  expect fates(run([send("a", 10, 11), deliver("a", 9)], slow_ordered)) == [:phantom]

  promises = Promises { ..slow_ordered, one_consumer_per_partition: true }
  records = [send("a", 0, 1), assign("c1", 0, 11), assign("c2", 10, none), deliver("a", 12)]
  expect run(records, promises).violations.map(finding => finding.anomaly)
    == [:shared_partition("q0", "c1", "c2"), :wrong_consumer("a", "q0", "c1")]
}
