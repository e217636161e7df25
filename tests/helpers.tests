// Short ways to write records and read findings. Times are in milliseconds.
import queueaudit {
  Ack, Anomaly, Answer, Assignment, Commit, Delivery, Fate, Finding, Promises, Record, Report, Send,
  audit,
}

pub const at_least_once = Promises { delivery: :at_least_once, done_when: :delivered, grace: 100ms }
pub const at_most_once = Promises { ..at_least_once, delivery: :at_most_once }
pub const exactly_once = Promises { ..at_least_once, delivery: :exactly_once }
pub const until_acked = Promises { ..at_least_once, done_when: :acknowledged }
pub const acked_once = Promises { ..exactly_once, done_when: :acknowledged }
pub const ordered = Promises { ..at_least_once, order_within_key: true }
pub const exclusive = Promises { ..at_least_once, one_consumer_per_partition: true }

pub const a_then_b: List<Record> = [send("a", 0, 1), send("b", 2, 3)]
pub const b_arrives_first: List<Record> = [deliver("b", 20), deliver("a", 21)]
pub const a_by_b: List<Anomaly> = [:overtaking("a", "b")]

pub fn ms(time: Int) -> Moment { Moment.from_ms(time) }

pub fn send(
  message: Str,
  started: Int,
  ended: Int,
  answer: Answer = :accepted,
  key: Str? = "k",
  producer: Str = "p1",
) -> Record {
  :send(Send { message, producer, key, started: ms(started), ended: ms(ended), answer })
}

pub fn deliver(
  message: Str,
  at: Int,
  consumer: Str = "c1",
  place_in_batch: Int = 0,
  partition: Str? = "q0",
  receipt: Str? = none,
  offset: Int? = none,
) -> Record {
  :delivery(Delivery { message, consumer, at: ms(at), partition, place_in_batch, receipt, offset })
}

pub fn ack(
  message: Str,
  started: Int,
  ended: Int,
  answer: Answer = :accepted,
  consumer: Str = "c1",
  receipt: Str? = none,
) -> Record {
  :ack(Ack { message, consumer, started: ms(started), ended: ms(ended), answer, receipt })
}

pub fn commit(
  offset: Int,
  started: Int,
  ended: Int,
  answer: Answer = :accepted,
  consumer: Str = "c1",
  partition: Str = "q0",
) -> Record {
  :commit(Commit { consumer, partition, offset, started: ms(started), ended: ms(ended), answer })
}

pub fn assign(consumer: Str, from: Int, until: Int?, partition: Str = "q0") -> Record {
  :assignment(Assignment { consumer, partition, from: ms(from), until: until.map(ms) })
}

pub fn run(records: [Record], promises: Promises = at_least_once, ended: Int = 1000) -> Report {
  audit(records, promises, ms(ended))
}

// The consumers listen until every grace period is long over.
pub fn run_long(records: [Record], promises: Promises) -> Report { run(records, promises, 100_000) }

// The anomalies in a long run, whether they're violations or not.
pub fn found(records: [Record], promises: Promises) -> List<Anomaly> {
  report = run_long(records, promises)
  (report.violations + report.tolerated).map(finding => finding.anomaly)
}

pub fn fates(report: Report) -> List<Fate> { report.messages.map(message => message.fate) }

// Each finding, with the positions of its evidence.
pub fn cited(findings: [Finding]) -> List<(Anomaly, List<Int>)> {
  findings.map(finding => (finding.anomaly, finding.evidence.map(entry => entry.position)))
}
