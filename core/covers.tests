import random

// With few offsets and times, covers often tie and displace each other.
test "a frontier gives the least of all the covers that were added above an offset" (seed: u64) {
  var rng = random.new(seed), frontier = Frontier {}, added = List<(Int, Cover)>()
  for position in 0..40 {
    cover = Cover { timed_out: rng.below(4) == 0, ended: Moment.from_ms(rng.below(20)), position }
    offset = rng.below(12)
    frontier.add(offset, cover)
    added.push((offset, cover))
    for below in -1..12 {
      expect frontier.least_above(below)
        == added.filter(entry => entry.0 > below).map(entry => entry.1).min()
    }
  }
}
