// Clocks that count in different ticks.
import queueaudit { Delivery, Promises, Record, Send }
import random
import ./helpers { cited, fates, ms, ordered, run, run_long }

// The times are in microseconds.
fn send_and_deliver(
  id: Str,
  producer: Str,
  consumer: Str,
  started: Int,
  ended: Int,
  at: Int,
) -> List<Record> {
  [
    :send(Send {
      message: id,
      producer,
      key: "k",
      started: ms(0) + started * 1us,
      ended: ms(0) + ended * 1us,
      answer: :accepted,
    }),
    :delivery(Delivery { message: id, consumer, at: ms(0) + at * 1us }),
  ]
}

test "a delivery that's rounded down to before its send needs a skew of one tick" {
  records = send_and_deliver("a", "p", "c", 10_300, 10_500, 10_000)
  expect cited(run_long(records, ordered).violations) == [(:phantom("a", :not_yet_sent), [1, 0])]

  report = run_long(records, Promises { ..ordered, clock_skew: 1ms })
  expect fates(report) == [:delivered] and report.is_clean() and report.tolerated == []
}

// How far a clock is ahead, and what it counts in, both in microseconds.
data Ticker { error: Int, tick: Int }

fn Ticker.shows(self, now: Int) -> Int { (now + @error) / @tick * @tick }

test "an honest queue isn't accused if the skew includes the coarsest tick, as README.md asks" {
  var rng = random.new(1), accused_without = 0
  for _ in 0..1000 {
    skew = [0, 300][rng.below(2)]
    clocks =
      List.filled_by(4, _ => Ticker { error: rng.below(skew + 1), tick: 10.pow(rng.below(5)) })
    var records = List<Record>(), now = 0
    for number in 0..20 {
      producer = rng.below(2)
      consumer = 2 + rng.below(2)
      started = clocks[producer].shows(now)
      ended = clocks[producer].shows(now + 200)
      at = clocks[consumer].shows(now + 100 + rng.below(300))
      records.append(
        send_and_deliver("m{number}", "p{producer}", "c{consumer}", started, ended, at)
      )
      now += 400 + rng.below(1000)
    }

    coarsest = clocks.map(clock => clock.tick).max() else panic("there are four")
    advised = Promises { ..ordered, clock_skew: (skew + coarsest) * 1us }
    expect run(records, advised).violations == []
    if not run(records, Promises { ..ordered, clock_skew: skew * 1us }).is_clean() {
      accused_without += 1
    }
  }

  expect accused_without > 100
}
