// Finds the commit that covers each delivery first, without comparing every pair.
import sorted { SortedMap }
import ./records { Record }

// A commit that wasn't refused. Of two that cover a copy, the lesser is the one that may count.
pub data Cover { timed_out: Bool, ended: Moment, position: Int }

pub Cover is Ordered

// One consumer's commits in one partition, by their offsets. A commit is left out if a lesser one
// goes as far, so the covers rise with the offsets.
type Frontier { covers: SortedMap<Int, Cover> = SortedMap.new() }

// For the delivery at each position, the least of its consumer's commits that cover it.
pub fn find(records: [Record]) -> List<Cover?> {
  var covers = List<Cover?>.filled(records.size, none)

  // This goes back in time, so a delivery meets just the commits that started at or after it.
  var frontiers = Map<(Text, Text), Frontier>()
  for position in reverse in_order_of_time(records) {
    match records[position] {
      :commit(commit) => {
        if commit.answer == :refused { continue }
        cover = Cover { timed_out: commit.answer == :unknown, ended: commit.ended, position }
        edit frontier = frontiers.get_or_insert((commit.consumer, commit.partition), Frontier {})
        frontier.add(commit.offset, cover)
      }
      :delivery(delivery) => {
        partition = delivery.partition else panic("check_offsets refuses a delivery without one")
        offset = delivery.offset else panic("check_offsets refuses a delivery without one")
        frontier = frontiers.get((delivery.consumer, partition)) else continue
        covers[position] = frontier.least_above(offset)
      }
      :send(_) | :ack(_) | :assignment(_) => {}
    }
  }

  covers
}

// The positions of the deliveries and commits. A commit comes after a delivery with its time.
fn in_order_of_time(records: [Record]) -> List<Int> {
  var positions = List<Int>()
  for position, record in records {
    if record is :delivery(_) | :commit(_) { positions.push(position) }
  }

  positions.sort_by(position => (records[position].start(), records[position] is :commit(_)))
  positions
}

fn Frontier.least_above(self, offset: Int) -> Cover? {
  (try @covers.iter().greater_than(offset).first()).value
}

fn Frontier.add(edit self, offset: Int, cover: Cover) {
  if @covers.iter().at_least(offset).first() is some(next) and next.value <= cover { return }
  while @covers.iter().less_than(offset).descending().first() is some(last)
      and last.value >= cover {
    _ = @covers.remove(last.key)
  }

  _ = @covers.put(offset, cover)
}
