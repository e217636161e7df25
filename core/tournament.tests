import random
import ./covers { Cover }

// With few offsets and times, covers often tie and displace each other.
test "it gives the least of all the covers that were added above an offset" (seed: u64) {
  var rng = random.new(seed)
  offsets = List.filled_by(1 + rng.below(40), _ => rng.below(12))
  var tournament = Tournament(offsets), added = List<(Int, Cover)>()
  for position, offset in offsets {
    cover = Cover { timed_out: rng.below(4) == 0, ended: Moment.from_ms(rng.below(20)), position }
    tournament.add(offset, cover)
    added.push((offset, cover))
    for below in -1..12 {
      expect tournament.least_above(below)
        == added.filter(entry => entry.0 > below).map(entry => entry.1).min()
    }
  }
}
