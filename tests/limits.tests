// What an audit won't find, or will get wrong, as README.md's list of limits says.
import queueaudit { Promises, Record }
import ./helpers { assign, at_least_once, cited, commit, deliver, fates, run, send }

const promises = Promises { ..at_least_once, grace: 1s, order_within_key: true }
const acked = Promises { ..promises, delivery: :exactly_once, done_when: :acknowledged }
const ended = 100_000

test "two producers' sends of one id pass as retries" {
  records = [send("m", 0, 1), send("m", 2, 3, producer: "p2"), deliver("m", 10)]
  report = run(records, promises, ended)
  expect fates(report) == [:delivered] and report.is_clean() and report.tolerated == []

  twice = run(records + [deliver("m", 11)], Promises { ..promises, delivery: :exactly_once }, ended)
  expect fates(twice) == [:duplicated] and twice.is_clean()
  expect cited(twice.tolerated) == [(:duplicate("m", :resent), [0, 1, 2, 3])]
}

test "a commit that timed out counts even after a replay" {
  records = [
    send("a", 0, 1),
    deliver("a", 5, offset: 0),
    commit(1, 6, 7, :unknown),
    deliver("a", 10, "c2", offset: 0),
  ]
  report = run(records, acked, ended)
  expect fates(report) == [:delivered] and report.is_clean() and report.tolerated == []
}

test "a replay passes below the commit of a consumer that hadn't received the copy" {
  before = [send("a", 0, 1), send("b", 2, 3), deliver("a", 10, offset: 0)]
  after = [
    deliver("b", 20, "c2", offset: 1),
    commit(2, 21, 22, consumer: "c2"),
    deliver("a", 5000, "c2", offset: 0),
  ]
  report = run(before + [commit(1, 11, 12, :unknown)] + after, acked, ended)
  expect fates(report) == [:delivered, :delivered] and report.is_clean() and report.tolerated == []
  expect cited(run(before + [commit(1, 11, 12)] + after, acked, ended).violations)
    == [(:duplicate("a", :redelivered), [0, 2, 3, 6])]
}

test "a second copy passes unless a commit of it is accepted" {
  records = [send("a", 0, 1), deliver("a", 10, offset: 0), deliver("a", 11, offset: 1)]
  report = run(records + [each(commit(1, 20, 21), commit(2, 20, 21, :unknown))], acked, ended)
  expect fates(report) == [:delivered] and report.is_clean() and report.tolerated == []
  expect cited(run(records + [commit(2, 20, 21)], acked, ended).violations)
    == [(:duplicate("a", :redelivered), [0, 1, 2, 3])]
}

test "an empty key is a key" {
  sends = [send("a", 0, 1, key: ""), send("b", 2, 3, key: "")]
  expect cited(run(sends + [deliver("b", 20), deliver("a", 21)], promises, ended).violations)
    == [(:overtaking("a", "b"), [0, 1, 2, 3])]
}

test "an assignment that ends within a handover of the start of a long one is no clash" {
  exclusive = Promises { ..promises, one_consumer_per_partition: true, handover: 2s }
  long = assign("c1", 0, 60_000)
  report = run([long, assign("c2", 500, 2000)], exclusive, ended)
  expect report.is_clean() and report.tolerated == []
  expect cited(run([long, assign("c2", 500, 2001)], exclusive, ended).violations)
    == [(:shared_partition("q0", "c1", "c2"), [0, 1])]
}

test "a batch that's numbered from 0 has to be logged with one time" {
  start: List<Record> = [send("a", 0, 1), send("b", 2, 3), send("z", 4, 5)]
  b = deliver("b", 20, "c1", 1)
  split = start + [deliver("a", 19), b, deliver("z", 20)]
  expect cited(run(split, promises, ended).violations) == [(:overtaking("b", "z"), [1, 2, 4, 5])]

  running_on = start + [deliver("a", 19), b, deliver("z", 20, "c1", 2)]
  one_time = start + [deliver("a", 20), b, deliver("z", 20)]
  report = run(each(running_on, one_time), promises, ended)
  expect report.is_clean() and report.tolerated == []
}

test "two consumers that tie for a first delivery can hide a close call" {
  records = [send("a", 0, 1), send("b", 2, 3), deliver("b", 20, "c2"), deliver("a", 20, "c2", 1)]
  expect run(records + [deliver("b", 20, "c1")], promises, ended).is_clean()
  expect cited(run(records + [deliver("b", 20, "c3")], promises, ended).violations)
    == [(:overtaking("a", "b"), [0, 1, 2, 3])]
}

test "two commits of one copy within the skew can hide a close call" {
  records = [
    send("a", 0, 1),
    deliver("a", 10, offset: 0),
    deliver("a", 11, "c2", offset: 0),
    commit(1, 21, 21, consumer: "c2"),
    deliver("a", 24, "c2", offset: 0),
  ]
  skewed = Promises { ..acked, clock_skew: 5ms }
  expect fates(run(records, skewed, ended)) == [:duplicated]
  expect fates(run(records + [commit(1, 20, 20)], skewed, ended)) == [:delivered]
}
