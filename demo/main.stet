// Audits the log of a short stress test, which has a record on each line. c1 crashes with m2 in
// hand, and c2 takes over.
import json
import queueaudit { Promises, Record }
import time

const log: [u8] = embed "run.jsonl"

const promises = Promises {
  delivery: :at_least_once,
  done_when: :acknowledged,
  order_within_key: true,
  one_consumer_per_partition: true,
  handover: 2s,
  grace: 30s,
  clock_skew: 50ms,
}

fn main() {
  // Strict decoding refuses a misspelled "key", which would otherwise leave order unjudged.
  records = log.trim().split('\n').map(line => json.decode_strict<Record>(line))
  ended = time.parse("2027-01-07T10:01:00Z") else panic("that is a valid time")
  Console.print("{queueaudit.audit(records, promises, ended)}")
}
