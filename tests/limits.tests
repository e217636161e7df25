// What an audit won't find, or will get wrong, as README.md's list of limits says.
import queueaudit { Promises }
import ./helpers { a_then_b, assign, cited, commit, deliver, fates, ordered, run_long, send }

const promises = Promises { ..ordered, grace: 1s }
const acked = Promises { ..promises, delivery: :exactly_once, done_when: :acknowledged }

test "two producers' sends of one id pass as retries" {
  records = [send("m", 0, 1), send("m", 2, 3, producer: "p2"), deliver("m", 10)]
  report = run_long(records, promises)
  expect fates(report) == [:delivered] and report.is_clean() and report.tolerated == []

  twice = run_long(records + [deliver("m", 11)], Promises { ..promises, delivery: :exactly_once })
  expect fates(twice) == [:duplicated] and twice.is_clean()
  expect cited(twice.tolerated) == [(:duplicate("m", :resent), [0, 1, 2, 3])]
}

test "a commit that timed out counts even after a replay" {
  records = [
    send("a", 0, 1),
    deliver("a", 5, offset: 0),
    commit(1, 6, 7, :unknown),
    deliver("a", 10, "c2", offset: 0),
  ]
  report = run_long(records, acked)
  expect fates(report) == [:delivered] and report.is_clean() and report.tolerated == []
}

test "a replay passes below the commit of a consumer that hadn't received the copy" {
  before = a_then_b + [deliver("a", 10, offset: 0)]
  after = [
    deliver("b", 20, "c2", offset: 1),
    commit(2, 21, 22, consumer: "c2"),
    deliver("a", 5000, "c2", offset: 0),
  ]
  report = run_long(before + [commit(1, 11, 12, :unknown)] + after, acked)
  expect fates(report) == [:delivered, :delivered] and report.is_clean() and report.tolerated == []
  expect cited(run_long(before + [commit(1, 11, 12)] + after, acked).violations)
    == [(:duplicate("a", :redelivered), [0, 2, 3, 6])]
}

test "a second copy passes unless a commit of it is accepted" {
  records = [send("a", 0, 1), deliver("a", 10, offset: 0), deliver("a", 11, offset: 1)]
  report = run_long(records + [each(commit(1, 20, 21), commit(2, 20, 21, :unknown))], acked)
  expect fates(report) == [:delivered] and report.is_clean() and report.tolerated == []
  expect cited(run_long(records + [commit(2, 20, 21)], acked).violations)
    == [(:duplicate("a", :redelivered), [0, 1, 2, 3])]
}

test "an empty key is a key" {
  sends = [send("a", 0, 1, key: ""), send("b", 2, 3, key: "")]
  expect cited(run_long(sends + [deliver("b", 20), deliver("a", 21)], promises).violations)
    == [(:overtaking("a", "b"), [0, 1, 2, 3])]
}

test "an assignment that ends within a handover of the start of a long one is no clash" {
  relaxed = Promises { ..promises, one_consumer_per_partition: true, handover: 2s }
  long = assign("c1", 0, 60_000)
  report = run_long([long, assign("c2", 500, 2000)], relaxed)
  expect report.is_clean() and report.tolerated == []
  expect cited(run_long([long, assign("c2", 500, 2001)], relaxed).violations)
    == [(:shared_partition("q0", "c1", "c2"), [0, 1])]
}

test "a batch that's numbered from 0 has to be logged with one time" {
  start = a_then_b + [send("z", 4, 5)]
  b = deliver("b", 20, "c1", 1)
  split = start + [deliver("a", 19), b, deliver("z", 20)]
  expect cited(run_long(split, promises).violations) == [(:overtaking("b", "z"), [1, 2, 4, 5])]

  running_on = start + [deliver("a", 19), b, deliver("z", 20, "c1", 2)]
  one_time = start + [deliver("a", 20), b, deliver("z", 20)]
  report = run_long(each(running_on, one_time), promises)
  expect report.is_clean() and report.tolerated == []
}

test "two consumers that tie for a first delivery can hide a close call" {
  records = a_then_b + [deliver("b", 20, "c2"), deliver("a", 20, "c2", 1)]
  expect run_long(records + [deliver("b", 20, "c1")], promises).is_clean()
  expect cited(run_long(records + [deliver("b", 20, "c3")], promises).violations)
    == [(:overtaking("a", "b"), [0, 1, 2, 3])]
}

test "two commits of one copy within the skew can hide a close call" {
  records = [
    send("a", 0, 1),
    deliver("a", 10, offset: 0),
    deliver("a", 11, "c2", offset: 0),
    commit(1, 21, 21, consumer: "c2"),
    deliver("a", 24, "c2", offset: 0),
  ]
  skewed = Promises { ..acked, clock_skew: 5ms }
  expect fates(run_long(records, skewed)) == [:duplicated]
  expect fates(run_long(records + [commit(1, 20, 20)], skewed)) == [:delivered]
}
