// A retry may make a second copy, but it can't make one copy come twice.
import queueaudit { Anomaly, Promises, Record, Report }
import ./helpers { ack, acked_once, cited, commit, deliver, exactly_once, fates, run_long, send }

const retried: List<Record> = [send("a", 0, 1, :unknown), send("a", 2, 3)]
const read_once: List<Record> = retried + [deliver("a", 10, offset: 0)]
const committed: List<Record> = read_once + [commit(1, 20, 21)]
const replay: List<Record> = [deliver("a", 50, "c2", offset: 0)]

// Whether the one finding is a duplicate that's put down to the retry.
fn is_excused(report: Report) -> Bool {
  report.is_clean()
    and report.tolerated.map(finding => finding.anomaly) == [Anomaly.duplicate("a", :resent)]
}

test "a retry doesn't excuse the replay of a committed offset" {
  report = run_long(committed + replay, Promises { ..acked_once, transit: each(0ms, 28ms) })
  expect fates(report) == [:duplicated] and report.tolerated == []
  expect cited(report.violations) == [(:duplicate("a", :redelivered), [0, 1, 2, 3, 4])]
  expect "{report.violations[0].anomaly}" == "a was duplicated by the queue"
}

test "such a replay is tolerated under at-least-once" {
  report = run_long(committed + replay, Promises { ..acked_once, delivery: :at_least_once })
  expect report.is_clean()
  expect cited(report.tolerated) == [(:duplicate("a", :redelivered), [0, 1, 2, 3, 4])]
}

test "a replay within transit, or after a commit that timed out, is still no duplicate" {
  slow = run_long(committed + replay, Promises { ..acked_once, transit: 29ms })
  timed_out = run_long(read_once + [commit(1, 20, 21, :unknown)] + replay, acked_once)
  for report in [slow, timed_out] {
    expect fates(report) == [:delivered] and report.is_clean() and report.tolerated == []
  }
}

test "a retry still excuses a copy at another offset, or in another partition" {
  other =
    each(deliver("a", 50, "c2", offset: 1), deliver("a", 50, "c2", partition: "q1", offset: 0))
  expect is_excused(run_long(committed + [other], each(acked_once, exactly_once)))
}

test "skew leaves a replay to another consumer to the retry, but not one to the committer" {
  records = committed + [send("a", 4, 5), deliver("a", 40, offset: 1)]
  skewed = Promises { ..acked_once, clock_skew: 5ms }
  expect is_excused(run_long(records + [deliver("a", 26, "c2", offset: 0)], skewed))
  beyond = each(deliver("a", 27, "c2", offset: 0), deliver("a", 22, offset: 0))
  expect run_long(records + [beyond], skewed).violations.map(finding => finding.anomaly)
    == [:duplicate("a", :redelivered)]
}

test "if messages are done once delivered, a retry doesn't excuse one offset coming twice" {
  expect cited(run_long(read_once + replay, exactly_once).violations)
    == [(:duplicate("a", :redelivered), [0, 1, 2, 3])]
}

test "it takes both a partition and an offset to show that one copy came twice" {
  expect is_excused(run_long(retried + [deliver("a", 10), deliver("a", 50, "c2")], exactly_once))
  no_partition = [10, 50].map(at => deliver("a", at, partition: none, offset: 0))
  expect is_excused(run_long(retried + no_partition, exactly_once))
}

test "a retry still excuses a duplicate that only acks show" {
  second_copy = [deliver("a", 11, offset: 1), ack("a", 20, 21), deliver("a", 50, "c2", offset: 1)]
  expect is_excused(run_long(read_once + second_copy, acked_once))

  // The ack ended first, so the commit doesn't count.
  expect is_excused(run_long(committed + [ack("a", 11, 12)] + replay, acked_once))
}
