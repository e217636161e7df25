// Decides which commit counts for each copy of a message, and which delivery it acknowledges.
import ./covers { Cover, are_least, is_least }
import ./life { Life }
import ./records { Delivery, Record }
import ./rules

part proofs/commits

// A commit that counts, and the index in a life's `deliveries` of the one that it acknowledges.
pub data Counted { cover: Cover, delivery: Int }

// A partition and an offset, which tell one copy of a message from another.
pub type CopyId = (Text?, Int?)

// `covers` has the least cover of the delivery at each position.
pub fn count(life: Life, covers: [Cover?]) -> List<Counted> {
  proved require life.is_sorted() and life.is_consistent()
  proved require every logged in life.deliveries { 0 <= logged.position < covers.size }
  claim are_counted(result, life, covers)

  var by_copy = least_by_copy(life, covers)
  spec least = by_copy
  for done, logged in life.acks {
    invariant every copy_id, counted in by_copy { least.get(copy_id) == some(counted) }
    invariant every copy_id, counted in least {
      by_copy.has(copy_id) == not was_acked_by(life, done, copy_id, counted.cover.ended)
    }

    ack = logged.record
    if ack.answer != :accepted { continue }
    index = life.delivery_for(ack) else panic("check_life refuses an ack that has no delivery")
    copy_id = copy_of(life.deliveries[index].record)
    if by_copy.get(copy_id) is some(counted) and ack.ended <= counted.cover.ended {
      _ = by_copy.swap_remove(copy_id)
    }
  }

  by_copy.values()
}

// A copy's least cover is the least for each delivery that it covers, so the last delivery that has
// it is the one that it acknowledges.
fn least_by_copy(life: Life, covers: [Cover?]) -> Map<CopyId, Counted> {
  proved require every logged in life.deliveries { 0 <= logged.position < covers.size }
  claim are_least_by_copy(result, life, covers, life.deliveries.size)

  var by_copy = Map<CopyId, Counted>()
  for index, logged in life.deliveries {
    invariant are_least_by_copy(by_copy, life, covers, index)

    counted = Counted { cover: covers[logged.position] else continue, delivery: index }
    edit least = by_copy.get_or_insert(copy_of(logged.record), counted)
    if counted.cover <= least.cover { least = counted }
  }

  by_copy
}

pub fn copy_of(delivery: Delivery) -> CopyId { (delivery.partition, delivery.offset) }

// The claims above are written in these terms.

// Of the first `count` deliveries of its copy, it's the last that has the least cover.
spec fn Counted.leads(self, life: Life, covers: [Cover?], count: Int) -> Bool {
  0 <= @delivery < count
    and life.deliveries.get(@delivery) is some(own)
    and covers.get(own.position) is some(some(cover))
    and cover == @cover
    and every index, logged in life.deliveries {
      if index < count
          and copy_of(logged.record) == copy_of(own.record)
          and covers.get(logged.position) is some(some(other)) {
        @cover < other or (@cover == other and index <= @delivery)
      }
    }
}

spec fn are_least_by_copy(
  by_copy: Map<CopyId, Counted>,
  life: Life,
  covers: [Cover?],
  count: Int,
) -> Bool {
  (every copy_id, counted in by_copy {
    counted.leads(life, covers, count)
      and copy_id == copy_of(life.deliveries[counted.delivery].record)
  })
    and every index, logged in life.deliveries {
      if index < count and covers.get(logged.position) is some(some(_)) {
        by_copy.has(copy_of(logged.record))
      }
    }
}

// One of the first `count` acks confirmed a delivery of that copy by then.
spec fn was_acked_by(life: Life, count: Int, copy_id: CopyId, time: Moment) -> Bool {
  any at, logged in life.acks {
    at < count
      and logged.record.answer == :accepted
      and logged.record.ended <= time
      and any index, other in life.deliveries {
        life.is_delivery_for(logged.record, index) and copy_of(other.record) == copy_id
      }
  }
}

spec fn Counted.counts(self, life: Life, covers: [Cover?]) -> Bool {
  @leads(life, covers, life.deliveries.size)
    and not was_acked_by(
      life,
      life.acks.size,
      copy_of(life.deliveries[@delivery].record),
      @cover.ended,
    )
}

pub spec fn are_counted(commits: [Counted], life: Life, covers: [Cover?]) -> Bool {
  (every counted in commits { counted.counts(life, covers) }) and every counted: Counted {
    if counted.counts(life, covers) { commits.has(counted) }
  }
}

// They're just the commits that acknowledge these deliveries, by the rules.
pub spec fn are_all_of(commits: [Counted], life: Life, records: [Record]) -> Bool {
  (every counted in commits {
    life.deliveries.get(counted.delivery) is some(logged)
      and counted.cover.is_drawn_from(records)
      and rules.acknowledges(records, counted.cover.position, logged.position)
  })
    and every index, logged in life.deliveries {
      every position in 0..records.size {
        if rules.acknowledges(records, position, logged.position) {
          any counted in commits {
            counted.delivery == index and counted.cover.position == position
          }
        }
      }
    }
}
