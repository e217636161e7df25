import queueaudit { Promises, Record, Report }
import ./helpers { a_then_b, ack, acked_once, cited, commit, deliver, fates, run, run_long, send }

// The consumer gets a, at offset 0, and b, at offset 1.
fn gets_both(consumer: Str, at: Int) -> List<Record> {
  [deliver("a", at, consumer, offset: 0), deliver("b", at, consumer, offset: 1)]
}

// The positions of the records in each message's history.
fn histories(report: Report) -> List<List<Int>> {
  report.messages.map(message => message.history.map(entry => entry.position))
}

test "a commit finishes all that was read below its offset, and only the first one counts" {
  report =
    run_long(a_then_b + gets_both("c1", 10) + [commit(2, 20, 21), commit(2, 30, 31)], acked_once)
  expect fates(report) == [:delivered, :delivered] and report.is_clean()
  expect histories(report) == [[0, 2, 4], [1, 3, 4]]
}

test "a commit's offset is that of the next message to read" {
  report =
    run_long(a_then_b + gets_both("c1", 10) + [commit(1, 20, 21), commit(1, 30, 31)], acked_once)
  expect fates(report) == [:delivered, :lost]
}

test "a commit covers nothing in another partition" {
  commits = [commit(2, 20, 21, partition: "q1"), commit(2, 30, 31, partition: "q1")]
  expect fates(run_long(a_then_b + gets_both("c1", 10) + commits, acked_once)) == [:lost, :lost]
}

const skips_a: List<Record> = a_then_b + [deliver("b", 10, offset: 1), commit(2, 20, 21)]

test "a message that was skipped is lost" {
  report = run_long(skips_a, acked_once)
  expect fates(report) == [:lost, :delivered]
  expect cited(report.violations) == [(:loss("a"), [0])]
}

test "a commit covers only what its own consumer had received by its start" {
  missed = each(deliver("a", 5, "c2", offset: 0), deliver("a", 21, offset: 0))
  expect fates(run_long(skips_a + [missed], acked_once)) == [:lost, :delivered]
  expect fates(run_long(skips_a + [deliver("a", 20, offset: 0)], acked_once))
    == [:delivered, :delivered]
}

test "a commit doesn't prolong the grace of a message that it skipped" {
  patient = Promises { ..acked_once, grace: 1s }
  expect fates(run(skips_a, patient, 1001)) == [:pending, :delivered]
  expect fates(run(skips_a, patient, 1002)) == [:lost, :delivered]
}

test "two consumers that commit one copy make no duplicate" {
  commits = [commit(2, 40, 41, consumer: "c2"), commit(2, 60, 61)]
  report = run_long(a_then_b + gets_both("c1", 10) + gets_both("c2", 30) + commits, acked_once)
  expect fates(report) == [:delivered, :delivered] and report.is_clean()
  expect histories(report) == [[0, 2, 4, 6], [1, 3, 5, 6]]
}

test "a replay after an accepted commit is a duplicate, and a lower commit takes nothing back" {
  rewind = each(List<Record>(), [commit(1, 23, 24)])
  records = a_then_b + gets_both("c1", 10) + [commit(2, 20, 22)]
  slow = Promises { ..acked_once, transit: 5ms }
  expect run_long(records + [deliver("b", 27, "c2", offset: 1)] + rewind, slow).is_clean()

  report = run_long(records + [deliver("b", 28, "c2", offset: 1)] + rewind, slow)
  expect fates(report) == [:delivered, :duplicated]
  expect cited(report.violations) == [(:duplicate("b", :redelivered), [1, 3, 4, 5])]
}

test "skew excuses a replay to another consumer, but not to the one that committed" {
  records = [send("a", 0, 1), deliver("a", 10, offset: 0), commit(1, 20, 22)]
  skewed = Promises { ..acked_once, clock_skew: 5ms }
  expect fates(run(records + [deliver("a", 27, "c2", offset: 0)], skewed)) == [:delivered]
  expect fates(run(records + [deliver("a", 28, "c2", offset: 0)], skewed)) == [:duplicated]
  expect fates(run(records + [deliver("a", 23, offset: 0)], skewed)) == [:duplicated]
}

test "two copies that are both committed are a duplicate, whose history has the commit once" {
  copies = [10, 15].flat_map(at => [deliver("a", at, offset: 0), deliver("a", at, offset: 1)])
  records = [send("a", 0, 1)] + copies + [commit(2, 20, 21)]
  report = run_long(records, acked_once)
  expect fates(report) == [:duplicated] and histories(report) == [[0, 1, 2, 3, 4, 5]]
  expect cited(report.violations) == [(:duplicate("a", :redelivered), [0, 1, 2, 3, 4, 5])]

  retried = run_long(records + [send("a", 2, 3)], acked_once)
  expect fates(retried) == [:duplicated] and retried.is_clean()
  expect cited(retried.tolerated) == [(:duplicate("a", :resent), [0, 6, 1, 2, 3, 4, 5])]
}

test "a commit that timed out may have counted, and a refused one didn't" {
  records = a_then_b + gets_both("c1", 10) + gets_both("c2", 30)
  timed_out = run_long(records + [commit(2, 20, 21, :unknown)], acked_once)
  expect fates(timed_out) == [:delivered, :delivered] and timed_out.is_clean()

  refused = run_long(records + [commit(2, 20, 21, :refused)], acked_once)
  expect fates(refused) == [:lost, :lost] and histories(refused) == [[0, 2, 4], [1, 3, 5]]
}

test "a commit doesn't count if an ack of that copy was accepted no later" {
  deliveries: List<Record> = [deliver("a", 10, offset: 0), deliver("a", 15, "c2", offset: 0)]
  records = [send("a", 0, 1)] + deliveries + [ack("a", 20, 21, consumer: "c2")]
  late = run_long(records + [commit(1, 19, 21)], acked_once)
  expect fates(late) == [:delivered] and late.is_clean() and histories(late) == [[0, 1, 2, 3]]

  early = run_long(records + [commit(1, 19, 20)], acked_once)
  expect cited(early.violations) == [(:duplicate("a", :redelivered), [0, 1, 2, 4, 3])]
}

test "an ack of another copy doesn't stop a commit from counting" {
  deliveries: List<Record> = [deliver("a", 10, offset: 0), deliver("a", 15, "c2", offset: 1)]
  replies = [ack("a", 16, 17, consumer: "c2"), commit(1, 19, 21)]
  expect fates(run_long([send("a", 0, 1)] + deliveries + replies, acked_once)) == [:duplicated]
}

test "a phantom's evidence has its commit" {
  report = run_long([deliver("a", 10, offset: 0), commit(1, 20, 21)], acked_once)
  expect cited(report.violations) == [(:phantom("a", :never_sent), [0, 1])]
}

test "an offset may be any Int" {
  (low, high) = (Int.min_value(), Int.max_value())
  deliveries = [deliver("a", 10, offset: low), deliver("b", 10, offset: high)]
  report = run_long(a_then_b + deliveries + [commit(each(low + 1, high), 20, 21)], acked_once)
  expect fates(report) == [:delivered, :lost]
}

test "an idle consumer may commit" {
  expect run_long([commit(each(0, 7), 20, 21)], acked_once) == run_long([], acked_once)
}
