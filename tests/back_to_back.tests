// Producers that wait for each answer, and start the next send at once.
import queueaudit { Anomaly, Answer, Promises, Record }
import random
import ./helpers {
  a_by_b, at_least_once, b_arrives_first, cited, deliver, fates, found, ms, ordered, run_long, send,
}

const waiting = Promises { ..ordered, producers_wait: true }
const skewed = Promises { ..waiting, clock_skew: 3ms }

const back_to_back: List<Record> = [send("a", 0, 5), send("b", 5, 9)]

test "a send that starts as the one before it ends was sent after it" {
  report = run_long(back_to_back + b_arrives_first, waiting)
  expect fates(report) == [:delivered, :delivered] and report.tolerated == []
  expect cited(report.violations) == [(:overtaking("a", "b"), [0, 1, 2, 3])]
  expect "{report.violations[0].anomaly}" == "a was overtaken by b"
}

test "such an overtaking is tolerated if order wasn't promised" {
  report = run_long(back_to_back + b_arrives_first, Promises { ..waiting, order_within_key: false })
  expect report.is_clean() and cited(report.tolerated) == [(:overtaking("a", "b"), [0, 1, 2, 3])]
}

test "a tie shows nothing unless producers are said to wait" {
  expect found(back_to_back + b_arrives_first, each(ordered, at_least_once)) == []
}

test "deliveries are compared as they are without the setting" {
  expect found(back_to_back + [deliver("a", 20), deliver("b", 21)], waiting) == []
  expect found(back_to_back + [deliver("b", 20), deliver("a", 20)], waiting) == []
  expect found(back_to_back + [deliver("b", 20, "c1", 0), deliver("a", 20, "c1", 1)], waiting)
    == a_by_b
}

test "sends that overlap, or have different keys, still have no order" {
  expect found([send("a", 0, 5), send("b", 4, 9)] + b_arrives_first, waiting) == []
  expect found([send("a", 0, 5), send("b", 5, 9, key: "j")] + b_arrives_first, waiting) == []
}

test "between two producers, a tie shows nothing and skew applies" {
  expect found([send("a", 0, 5), send("b", 5, 9, producer: "p2")] + b_arrives_first, waiting) == []
  expect found([send("a", 0, 5), send("b", 6, 9, producer: "p2")] + b_arrives_first, waiting)
    == a_by_b
  expect found([send("a", 0, 5), send("b", 8, 9, producer: "p2")] + b_arrives_first, skewed) == []
  expect found(back_to_back + b_arrives_first, skewed) == a_by_b
}

test "the first send has to be accepted, and the second may time out" {
  a_timed_out = [send("a", 0, 5, :unknown), send("b", 5, 9), send("a", 9, 12)]
  b_timed_out = [send("a", 0, 5), send("b", 5, 9, :unknown), send("b", 9, 12)]
  expect found(a_timed_out + b_arrives_first, waiting) == []
  expect found(b_timed_out + b_arrives_first, waiting) == a_by_b
}

test "every send of the second message has to come after, unless it was refused" {
  records = [send("a", 1, 5), send("b", 5, 9)] + b_arrives_first
  expect found(records + [send("b", 0, 1, :unknown)], waiting) == []
  expect found(records + [send("b", 0, 1, :refused)], waiting) == a_by_b
  expect found(records + [send("b", 5, 9, producer: "p2")], waiting) == []
  expect found(records + [send("b", 8, 9, producer: "p2")], skewed) == []
  expect found(records + [send("b", 9, 9, producer: "p2")], skewed) == a_by_b
}

test "either send may take no time" {
  expect found([send("a", 4, 5), send("b", 5, 5)] + b_arrives_first, waiting) == a_by_b
  expect found([send("a", 5, 5), send("b", 5, 9)] + b_arrives_first, waiting) == a_by_b
}

test "two sends that both take no time show no order, whichever is listed first" {
  expect found([send("a", 5, 5), send("b", 5, 5)] + b_arrives_first, waiting) == []
  expect found([send("b", 5, 5), send("a", 5, 5)] + b_arrives_first, waiting) == []
}

test "a retry doesn't hide which send of a message came first" {
  // p1 may have sent b, a and then b again.
  sends = [send("a", 5, 5), send("b", 5, 9), send("b", 5, 5, :unknown)]
  expect found(sends + b_arrives_first, waiting) == []

  report = run_long([send("a", 5, 5), send("a", 4, 5), send("b", 5, 5)] + b_arrives_first, waiting)
  expect cited(report.violations) == [(:overtaking("a", "b"), [1, 2, 3, 4])]
}

test "a send that shows no order doesn't hide one that does" {
  sends = [send("a", 5, 5), send("b", 5, 5), send("c", 5, 9)]
  expect found(sends + [deliver("b", 20), deliver("c", 21), deliver("a", 22)], waiting)
    == [:overtaking("a", "c")]
}

test "if two producers had a message accepted at one time, either's next send comes after it" {
  both: List<Record> = [send("a", 0, 5), send("a", 0, 5, producer: "p2")]
  promises = each(waiting, skewed)
  by_p1 = run_long(both + [send("b", 5, 9)] + b_arrives_first, promises)
  expect cited(by_p1.violations) == [(:overtaking("a", "b"), [0, 2, 3, 4])]
  by_p2 = run_long(both + [send("b", 5, 9, producer: "p2")] + b_arrives_first, promises)
  expect cited(by_p2.violations) == [(:overtaking("a", "b"), [1, 2, 3, 4])]

  // Where both acceptances show it, it's reported once, just as it is without the setting.
  later = both + [send("b", 10, 11)] + b_arrives_first
  expect found(later, promises) == a_by_b
  expect run_long(later, promises) == run_long(later, ordered)
}

test "of tied acceptances, the first by name is cited if it can be, and then the first listed" {
  tied = ["p3", "p2", "p1"].map(producer => send("a", 0, 5, producer: producer))
  by_p2_and_p3 = [send("b", 5, 9, producer: "p2"), send("c", 5, 9, producer: "p3")]
  records = tied + by_p2_and_p3 + [deliver("b", 20), deliver("c", 21, "c2"), deliver("a", 22, "c2")]
  expect cited(run_long(records, waiting).violations) == [(:overtaking("a", "c"), [0, 4, 6, 7])]

  by_p1 = [send("d", 5, 9), deliver("d", 19, "c2")]
  expect cited(run_long(records + by_p1, skewed).violations)
    == [(:overtaking("a", "d"), [2, 8, 9, 7])]
}

test "each of 100 swaps is found among 2,000 messages" {
  var records = List.filled_by(2000, i => send("m{i}", 2 * i, 2 * i + 2))
  for turn in 0..2000 {
    number = match turn % 20 {
      0 => turn + 1
      1 => turn - 1
      else => turn
    }

    records.push(deliver("m{number}", 5000 + 2 * turn))
  }

  report = run_long(records, waiting)
  expect report.count(:delivered) == 2000 and report.tolerated == []
  expect report.violations.map(finding => finding.anomaly)
    == List.filled_by(100, i => Anomaly.overtaking("m{20 * i}", "m{20 * i + 1}"))
  expect found(records, ordered) == []
}

// Two producers send five messages between them, with retries, to a queue that keeps them in order.
// Times are in tenths of a millisecond until they're logged, so many sends seem to take no time.
fn honest_run(edit rng: random.Rng) -> List<Record> {
  var records = List<Record>(), landings = List<(Int, Text)>()
  for producer in ["p1", "p2"] {
    clock_error = rng.below(30)
    var now = 0
    for _ in 0..6 {
      id = "m{rng.below(5)}"
      answer = Answer.all[rng.below(3)]
      started = now + clock_error
      took = 2 + rng.below(10)
      records.push(send(id, started / 10, (started + took) / 10, answer, producer: producer))

      // A send that timed out may land much later.
      delay = 1 + rng.below(if answer == :unknown { 50 } else { took - 1 })
      if answer != :refused { landings.push((now + delay, id)) }
      now += took
    }
  }

  for turn, (_, id) in landings.sorted() { records.push(deliver(id, 100 + turn)) }
  rng.shuffle(edit records)
  records
}

test "a queue that keeps order isn't accused, however coarse its producers' clocks" {
  var rng = random.new(1), caught = 0
  for _ in 0..5000 {
    var records = honest_run(edit rng)
    expect run_long(records, skewed).violations == []

    // The ties do count: if the queue delivers backward, the setting finds more.
    for edit record in records {
      if edit record is :delivery(delivery) { delivery.at = ms(1000 - delivery.at.ms()) }
    }

    if found(records, skewed).size
        > found(records, Promises { ..skewed, producers_wait: false }).size {
      caught += 1
    }
  }

  expect caught > 500
}
