// Finds the commit that covers each delivery first, without comparing every pair.
import ./records { Delivery, Record }
import ./rules
import ./tournament { Tournament }

// A commit that wasn't refused. Of two that cover a copy, the lesser is the one that may count.
pub data Cover { timed_out: Bool, ended: Moment, position: Int }

pub Cover is Ordered

// A consumer and a partition.
type Reader = (Text, Text)

// For the delivery at each position, the least of its consumer's commits that cover it.
pub fn find(records: [Record]) -> List<Cover?> {
  proved require every record in records {
    if record is :delivery(delivery) {
      delivery.partition is not none and delivery.offset is not none
    }
  }

  claim never panics
  claim are_least(result, records)

  var covers = List<Cover?>.filled(records.size, none)

  // This goes back in time, so a delivery meets just the commits that started at or after it.
  var tournaments = empty_tournaments(records)
  positions = in_order_of_time(records)
  for turn, position in reverse positions {
    invariant covers.size == records.size
    invariant have_room(tournaments, records)
    invariant are_sound(tournaments, records, positions, turn)
    invariant are_complete(tournaments, records, positions, turn)
    invariant every at in 0..turn { covers[positions[at]] is none }
    invariant every at in turn..positions.size {
      if records[positions[at]] is :delivery(delivery) {
        is_least(covers[positions[at]], delivery, records)
      }
    }

    match records[position] {
      :commit(commit) => {
        if commit.answer == :refused { continue }
        cover = Cover { timed_out: commit.answer == :unknown, ended: commit.ended, position }
        tournaments[(commit.consumer, commit.partition)].add(commit.offset, cover)
      }
      :delivery(delivery) => {
        partition = delivery.partition else panic("check_offsets refuses a delivery without one")
        offset = delivery.offset else panic("check_offsets refuses a delivery without one")
        met = tournaments.get((delivery.consumer, partition)) else continue
        covers[position] = met.least_above(offset)
      }
      :send(_) | :ack(_) | :assignment(_) => {}
    }
  }

  covers
}

// For each reader, one with room for its commits.
fn empty_tournaments(records: [Record]) -> Map<Reader, Tournament> {
  claim have_room(result, records)
  claim every _, tournament in result {
    every slot in 0..tournament.offsets.size { tournament.leaf(slot) is none }
  }

  var offsets = Map<Reader, List<Int>>()
  for position, record in records {
    invariant every earlier in 0..position {
      if records[earlier] is :commit(commit) {
        offsets.get((commit.consumer, commit.partition)) is some(own) and own.has(commit.offset)
      }
    }

    :commit(commit) = record else continue
    offsets.get_or_insert((commit.consumer, commit.partition), []).push(commit.offset)
  }

  var tournaments = Map<Reader, Tournament>()
  for reader, own in offsets {
    invariant every other, done in offsets {
      _rest.has(other)
        or (tournaments.get(other) is some(tournament)
          and every offset in done { tournament.offsets.has(offset) })
    }

    tournaments[reader] = Tournament(own)
  }

  tournaments
}

// The positions of the deliveries and commits. A commit comes after a delivery with its time.
fn in_order_of_time(records: [Record]) -> List<Int> {
  claim result.size <= records.size and every position in result { 0 <= position < records.size }
  claim every position, record in records {
    if record is :delivery(_) | :commit(_) { result.has(position) }
  }

  claim every j in 0..result.size, i in 0..j {
    result[i] != result[j] and time_order(records[result[i]]) <= time_order(records[result[j]])
  }

  var positions = List<Int>()
  for position, record in records {
    invariant every j, earlier in positions {
      0 <= earlier < position and every i in 0..j { positions[i] < earlier }
    }

    if record is :delivery(_) | :commit(_) { positions.push(position) }
  }

  positions.sort_by(position => time_order(records[position]))
  positions
}

fn time_order(record: Record) -> (Moment, Bool) { (record.start(), record is :commit(_)) }

// The claims above are written in these terms.

pub spec fn Cover.is_drawn_from(self, records: [Record]) -> Bool {
  records.get(@position) is some(:commit(commit))
    and commit.answer != :refused
    and @timed_out == (commit.answer == :unknown)
    and @ended == commit.ended
}

pub spec fn is_least(found: Cover?, delivery: Delivery, records: [Record]) -> Bool {
  opaque
  (if found is some(cover) {
    cover.is_drawn_from(records) and rules.reaches(records[cover.position], delivery)
  })
    and every position, record in records {
      if rules.reaches(record, delivery) {
        found is some(cover)
          and (cover.position == position or rules.goes_before(records, cover.position, position))
      }
    }
}

pub spec fn are_least(covers: [Cover?], records: [Record]) -> Bool {
  covers.size == records.size and every position, record in records {
    if record is :delivery(delivery) { is_least(covers[position], delivery, records) }
  }
}

spec fn have_room(tournaments: Map<Reader, Tournament>, records: [Record]) -> Bool {
  every record in records {
    if record is :commit(commit) {
      tournaments.get((commit.consumer, commit.partition)) is some(tournament)
        and tournament.offsets.has(commit.offset)
    }
  }
}

// The tournaments hold only commits of `positions[from..]`.
spec fn are_sound(
  tournaments: Map<Reader, Tournament>,
  records: [Record],
  positions: [Int],
  from: Int,
) -> Bool {
  every reader, tournament in tournaments {
    every slot, offset in tournament.offsets {
      if tournament.leaf(slot) is some(cover) {
        cover.is_drawn_from(records)
          and records[cover.position] is :commit(commit)
          and commit.consumer == reader.0
          and commit.partition == reader.1
          and commit.offset == offset
          and any at, position in positions { at >= from and position == cover.position }
      }
    }
  }
}

// They match each commit of `positions[from..]` that wasn't refused.
spec fn are_complete(
  tournaments: Map<Reader, Tournament>,
  records: [Record],
  positions: [Int],
  from: Int,
) -> Bool {
  every at, position in positions {
    if at >= from and records.get(position) is some(:commit(commit)) and commit.answer != :refused {
      tournaments.get((commit.consumer, commit.partition)) is some(tournament)
        and tournament.matches(commit.offset, Cover {
          timed_out: commit.answer == :unknown,
          ended: commit.ended,
          position,
        })
    }
  }
}
