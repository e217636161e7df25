// Consumers that log several batches with one time.
import queueaudit { Anomaly, Record }
import ./helpers {
  a_by_b, a_then_b, ack, acked_once, deliver, fates, found, ordered, run, run_long, send,
}

const a_b_z: List<Record> = a_then_b + [send("z", 4, 5)]
const swapped: List<Record> = a_then_b + [deliver("b", 20, "c1", 0), deliver("a", 20, "c1", 1)]

// c1 gets each message at 20, in its place.
fn at_once(places: [(Str, Int)]) -> List<Record> {
  places.map(((id, place)) => deliver(id, 20, "c1", place))
}

test "if a place comes twice at one time, no place shows order then" {
  expect found(a_b_z + at_once([("a", 0), ("b", 1), ("z", 0)]), ordered) == []
  expect found(a_b_z + at_once([("b", 0), ("a", 1), ("z", 0)]), ordered) == []
  expect found(a_b_z + at_once([("b", 0), ("a", 1), ("z", 2)]), ordered) == a_by_b
}

test "such deliveries still show order against those at another time" {
  expect found(a_b_z + [deliver("z", 19), deliver("a", 20), deliver("b", 20)], ordered)
    == [:overtaking("a", "z"), :overtaking("b", "z")]
  expect found(a_b_z + at_once([("b", 0), ("z", 0)]) + [deliver("a", 21)], ordered)
    == [:overtaking("a", "z")]
}

test "the place has to come twice to one consumer, at that very time" {
  records = swapped + [send("w", 0, 1, key: none)]
  expect found(records + [deliver("w", 20)], ordered) == []
  expect found(records + [each(deliver("w", 21), deliver("w", 20, "c2"))], ordered) == a_by_b
}

test "any two deliveries may share the place, and it may be any place" {
  other = send("w", 0, 1, key: "j")
  expect found(swapped + [other, deliver("w", 20, "c1", each(0, 1), partition: "q1")], ordered)
    == []
  expect found(swapped + [other, deliver("w", 5)] + at_once([("w", 7), ("w", 7)]), ordered)
    == [:duplicate("w", :redelivered)]
  expect found(swapped + at_once([("x", 0)]), ordered) == [:phantom("x", :never_sent)]
}

test "an ack is still of the delivery with the highest place" {
  records = [
    send("a", 0, 1),
    deliver("a", 10, "c1", 1, receipt: "r2"),
    deliver("a", 10, "c1", 0, receipt: "r1"),
    deliver("a", 10, "c1", 0, receipt: "r1"),
    ack("a", 15, 16),
  ]
  expect fates(run(records + [ack("a", 11, 12, receipt: "r1")], acked_once)) == [:duplicated]
  expect fates(run(records + [ack("a", 11, 12, receipt: "r2")], acked_once)) == [:delivered]
}

// 2,000 messages, of which c1 gets 20 in each millisecond.
fn backlog(number_at: fn(Int) -> Int, place_at: fn(Int) -> Int) -> List<Record> {
  sends = List.filled_by(2000, i => send("m{i}", 2 * i, 2 * i + 1))
  sends + List.filled_by(2000, i => deliver("m{number_at(i)}", 5000 + i / 20, "c1", place_at(i)))
}

test "2,000 messages in order aren't accused, at two batches to a millisecond" {
  report = run_long(backlog(turn => turn, turn => turn % 10), ordered)
  expect report.count(:delivered) == 2000
  expect report.violations.size == 0 and report.tolerated == []
}

test "if the places run on, each of 100 swaps is found" {
  records = backlog(turn => if turn % 20 < 2 { turn ^ 1 } else { turn }, turn => turn)
  expect run_long(records, ordered).violations.map(finding => finding.anomaly)
    == List.filled_by(100, i => Anomaly.overtaking("m{20 * i}", "m{20 * i + 1}"))
}
