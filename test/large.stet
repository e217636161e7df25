// Audits runs that are far larger than a usual stress test, in shapes that would be slow if
// records were compared in pairs.
import queueaudit {
  Ack, Allowance, Answer, Assignment, Commit, Delivery, Promises, Record, Report, Send,
}

const size = 100_000

const promises = Promises {
  delivery: :exactly_once,
  done_when: :acknowledged,
  order_within_key: true,
  one_consumer_per_partition: true,
  grace: 1s,
  clock_skew: 5ms,
}

// Times are in milliseconds.
fn send(message: Str, started: Int, ended: Int, key: Str? = none, producer: Str = "p") -> Record {
  :send(Send {
    message,
    producer,
    key,
    started: Moment.from_ms(started),
    ended: Moment.from_ms(ended),
    answer: :accepted,
  })
}

fn ack(message: Str, at: Moment, consumer: Str = "c", receipt: Str? = none) -> Record {
  :ack(Ack { message, consumer, started: at, ended: at, answer: :accepted, receipt })
}

fn commit(offset: Int, started: Int, ended: Int, answer: Answer = :accepted) -> Record {
  :commit(Commit {
    consumer: "c",
    partition: "q",
    offset,
    started: Moment.from_ms(started),
    ended: Moment.from_ms(ended),
    answer,
  })
}

// c holds the partition throughout.
fn one_holder() -> List<Record> {
  [:assignment(Assignment { consumer: "c", partition: "q", from: Moment.epoch() })]
}

// Each message has the same key and partition, and a consumer of its own that holds it for 1 ms.
fn traffic(id_of: fn(Int) -> Text, turn_of: fn(Int) -> Int) -> List<Record> {
  var records = List<Record>()
  for number in 0..size {
    message = id_of(number)
    consumer = "c{number}"
    at = Moment.from_ms(size + turn_of(number))
    records.push(send(message, number, number, "k"))
    records.push(:assignment(Assignment { consumer, partition: "q", from: at, until: at + 1ms }))
    records.push(:delivery(Delivery { message, consumer, partition: "q", at }))
    records.push(ack(message, at, consumer))
  }

  records
}

// One consumer gets every message twice in a batch, and has both copies acknowledged.
fn doubles() -> List<Record> {
  var records = one_holder()
  for number in 0..size {
    message = "m{number}"
    at = Moment.from_ms(number)
    records.push(send(message, number, number))
    for receipt in ["r1", "r2"] {
      records.push(:delivery(Delivery { message, consumer: "c", partition: "q", at, receipt }))
      records.push(ack(message, at, receipt: receipt))
    }
  }

  records
}

// One consumer reads a partition, with a message at each offset, and commits nothing.
fn read_log(id_of: fn(Int) -> Text) -> List<Record> {
  var records = one_holder()
  for offset in 0..size {
    message = id_of(offset)
    at = Moment.from_ms(offset)
    records.push(send(message, offset, offset))
    records.push(:delivery(Delivery { message, consumer: "c", partition: "q", at, offset }))
  }

  records
}

fn audit_commits() {
  log = read_log(offset => "m{offset}")
  acks = List.filled_by(size, offset => ack("m{offset}", Moment.from_ms(offset)))
  each_message = List.filled_by(size, offset => commit(offset + 1, offset, offset))

  // Every commit is under way at once, and the first to start is the last to end.
  nested = List.filled_by(size, offset => commit(size, offset, 2 * size - offset))

  // The commits go back down, and those that went furthest timed out.
  rewound = List.filled_by(size, turn => {
    commit(
      size - turn,
      size + turn,
      3 * size - turn,
      if turn < size / 2 { :unknown } else { :accepted },
    )
  })

  expect_delivered("an ack each", log + acks)
  expect_delivered("a commit each", log + each_message)
  expect_delivered("one commit", log + [commit(size, size, size)])
  expect_delivered("nested commits", log + nested)
  expect_delivered("falling commits", log + rewound)

  retried = timed_audit("one message, a commit each", read_log(_ => "m") + each_message)
  if not retried.is_clean() or retried.count(:duplicated) != 1 { panic("copies were misjudged") }

  // With a send to spare, only its offset shows that the last copy came twice.
  copies = read_log(_ => "m")
  replay = Delivery {
    message: "m",
    consumer: "c",
    partition: "q",
    at: Moment.from_ms(size),
    offset: size - 1,
  }

  replayed =
    timed_audit("one message, replayed", copies + each_message + [copies[1], :delivery(replay)])
  if replayed.violations.size != 1 { panic("a replay was excused") }

  resent = timed_audit("every message resent", read_log(offset => "m{offset / 2}") + each_message)
  if not resent.is_clean() or resent.tolerated.size != size / 2 { panic("retries were blamed") }
}

// One producer starts each send as the last one ends, and the queue swaps each pair.
fn back_to_back() -> List<Record> {
  var records = one_holder()
  for number in 0..size {
    message = "m{number}"
    at = Moment.from_ms(size + (number ^ 1))
    records.push(send(message, number, number + 1, "k"))
    records.push(:delivery(Delivery { message, consumer: "c", partition: "q", at }))
    records.push(ack(message, at))
  }

  records
}

fn audit_waiting_producers() {
  var records = back_to_back()
  if not timed_audit("back to back", records).is_clean() { panic("a tie showed order") }
  swapped = timed_audit("back to back, waiting", records, producers_wait: true)
  if swapped.violations.size != size / 2 { panic("swaps were miscounted") }

  // As many producers again have m0 accepted just when p does.
  for number in 0..size { records.push(send("m0", 0, 1, "k", "p{number}")) }

  tied = timed_audit("tied acceptances, waiting", records, producers_wait: true)
  if tied.violations.size != size / 2 { panic("tied acceptances were miscounted") }
}

// One consumer gets every message in order, and logs them all with one time.
fn batches(place_of: fn(Int) -> Int) -> List<Record> {
  var records = back_to_back().filter(record => record is not :delivery(_))
  for number in 0..size {
    records.push(:delivery(Delivery {
      message: "m{number}",
      consumer: "c",
      partition: "q",
      at: Moment.from_ms(size),
      place_in_batch: place_of(number),
    }))
  }

  records
}

fn audit_batches() {
  expect_delivered("batches of ten", batches(number => number % 10))
  expect_delivered("one batch", batches(number => number))
}

// Each history should be a send, a delivery and one ack or commit.
fn expect_delivered(name: Str, records: [Record]) {
  report = timed_audit(name, records)
  if not report.is_clean()
      or report.count(:delivered) != size
      or report.messages.any(message => message.history.size != 3) {
    panic("a healthy run was misjudged")
  }
}

fn timed_audit(
  name: Str,
  records: [Record],
  transit: Allowance = 0s,
  producers_wait: Bool = false,
) -> Report {
  start = Clock.monotonic()
  report = queueaudit.audit(
    records,
    Promises { ..promises, transit, producers_wait },
    Moment.from_ms(3 * size),
  )
  Console.print("{name}: {records.size} records in {Clock.monotonic() - start}")
  report
}

fn main() {
  healthy = timed_audit("in order", traffic(number => "m{number}", number => number))
  if not healthy.is_clean() or healthy.count(:delivered) != size {
    panic("a healthy run was accused")
  }

  // The last six arrive too close to the first delivery for the clocks to tell.
  reversed = timed_audit("reversed", traffic(number => "m{number}", number => size - number))
  if reversed.violations.size != size - 6 { panic("overtakings were miscounted") }

  slow = timed_audit("slow", traffic(number => "m{number}", number => size - number), 20ms)
  if slow.violations.size != size - 26 { panic("transit was misjudged") }

  doubled = timed_audit("doubled", doubles())
  if doubled.violations.size != size or doubled.count(:duplicated) != size {
    panic("doubles were miscounted")
  }

  retried = timed_audit("one message", traffic(_ => "m", number => number))
  if not retried.is_clean() or retried.count(:duplicated) != 1 { panic("retries were misjudged") }

  audit_commits()
  audit_waiting_producers()
  audit_batches()
}
