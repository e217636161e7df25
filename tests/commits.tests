import queueaudit { Answer, BadRecord, Promises, Record, Report }
import ./helpers { acked_once, commit, deliver, run, send }

const promises = Promises { ..acked_once, grace: 1s }

const both_sent: List<Record> = [send("a", 0, 1), send("b", 2, 3)]

// The consumer gets a, at offset 0, and b, at offset 1.
fn gets_both(consumer: Str, at: Int) -> List<Record> {
  [deliver("a", at, consumer, offset: 0), deliver("b", at, consumer, offset: 1)]
}

fn report_on(records: [Record]) -> Report { run(records, promises, 100_000) }

test "once there's a commit, each delivery needs a partition and an offset" {
  unplaced = each(deliver("b", 10), deliver("b", 10, partition: none, offset: 1))
  commits = [commit(2, 20, 21, each(Answer.all), partition: each("q0", "q1"))]
  records = both_sent + [deliver("a", 10, offset: 0), unplaced] + commits
  strict = Promises { ..promises, one_consumer_per_partition: each(false, true) }
  expect run(records, strict) fails BadRecord { position: 3, problem: :no_offset }
}

test "a commit can't end before it starts" {
  records = both_sent + gets_both("c1", 10) + [commit(2, 21, 20), commit(2, 30, 31)]
  expect report_on(records) fails BadRecord { position: 4, problem: :ends_before_start }
}

test "an idle consumer may commit" {
  expect report_on([commit(each(0, 7), 20, 21)]) == report_on([])
}
