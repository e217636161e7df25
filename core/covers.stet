// Finds the commit that covers each delivery first, without comparing every pair.
import ./records { Record }
import ./tournament { Tournament }

// A commit that wasn't refused. Of two that cover a copy, the lesser is the one that may count.
pub data Cover { timed_out: Bool, ended: Moment, position: Int }

pub Cover is Ordered

// A consumer and a partition.
type Reader = (Text, Text)

// For the delivery at each position, the least of its consumer's commits that cover it.
pub fn find(records: [Record]) -> List<Cover?> {
  var covers = List<Cover?>.filled(records.size, none)

  // This goes back in time, so a delivery meets just the commits that started at or after it.
  var tournaments = empty_tournaments(records)
  for position in reverse in_order_of_time(records) {
    match records[position] {
      :commit(commit) => {
        if commit.answer == :refused { continue }
        cover = Cover { timed_out: commit.answer == :unknown, ended: commit.ended, position }
        tournaments[(commit.consumer, commit.partition)].add(commit.offset, cover)
      }
      :delivery(delivery) => {
        partition = delivery.partition else panic("check_offsets refuses a delivery without one")
        offset = delivery.offset else panic("check_offsets refuses a delivery without one")
        met = tournaments.get((delivery.consumer, partition)) else continue
        covers[position] = met.least_above(offset)
      }
      :send(_) | :ack(_) | :assignment(_) => {}
    }
  }

  covers
}

// For each reader, one with room for its commits.
fn empty_tournaments(records: [Record]) -> Map<Reader, Tournament> {
  var offsets = Map<Reader, List<Int>>()
  for record in records {
    :commit(commit) = record else continue
    offsets.get_or_insert((commit.consumer, commit.partition), []).push(commit.offset)
  }

  var tournaments = Map<Reader, Tournament>()
  for reader, own in offsets { tournaments[reader] = Tournament(own) }
  tournaments
}

// The positions of the deliveries and commits. A commit comes after a delivery with its time.
fn in_order_of_time(records: [Record]) -> List<Int> {
  var positions = List<Int>()
  for position, record in records {
    if record is :delivery(_) | :commit(_) { positions.push(position) }
  }

  positions.sort_by(position => (records[position].start(), records[position] is :commit(_)))
  positions
}
