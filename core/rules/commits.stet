// What a commit acknowledges. A commit is named by its position, and a copy by any of its
// deliveries.
part of rules

pub spec fn is_same_copy(one: Delivery, other: Delivery) -> Bool {
  one.message == other.message and one.partition == other.partition and one.offset == other.offset
}

// The record is a commit that covers a copy on account of this very delivery.
pub spec fn reaches(record: Record, delivery: Delivery) -> Bool {
  record is :commit(commit)
    and commit.answer != :refused
    and delivery.partition == some(commit.partition)
    and delivery.offset is some(offset)
    and offset < commit.offset
    and delivery.consumer == commit.consumer
    and delivery.at <= commit.started
}

pub spec fn covers(records: [Record], position: Int, delivery: Delivery) -> Bool {
  0 <= position < records.size and any record in records {
    record is :delivery(other)
      and is_same_copy(other, delivery)
      and reaches(records[position], other)
  }
}

// An accepted commit goes before one that timed out. Otherwise it's the first to end, and then the
// first in the list.
pub spec fn goes_before(records: [Record], position: Int, other: Int) -> Bool {
  records.get(position) is some(:commit(first))
    and records.get(other) is some(:commit(second))
    and if first.answer == second.answer {
      first.ended < second.ended or (first.ended == second.ended and position < other)
    } else {
      first.answer == :accepted
    }
}

pub spec fn is_first_to_cover(records: [Record], position: Int, delivery: Delivery) -> Bool {
  covers(records, position, delivery) and every other in 0..records.size {
    if other != position and covers(records, other, delivery) {
      goes_before(records, position, other)
    }
  }
}

// An accepted ack of a delivery of this copy had ended by then.
pub spec fn was_acked_by(records: [Record], delivery: Delivery, time: Moment) -> Bool {
  any record in records, position in 0..records.size {
    record is :ack(ack)
      and ack.ended <= time
      and confirms(records, ack, position)
      and delivery_at(records, position) is some(other)
      and is_same_copy(other, delivery)
  }
}

// Of the copy's deliveries that the commit reaches, the one at `target` is the latest.
pub spec fn is_latest_reached(records: [Record], commit: Record, target: Int) -> Bool {
  delivery_at(records, target) is some(delivery)
    and reaches(commit, delivery)
    and every position, record in records {
      if record is :delivery(other) and is_same_copy(other, delivery) and reaches(commit, other) {
        not arrives_before(records, target, position)
      }
    }
}

// The commit counts, and is as good as an ack of the delivery at `target`.
pub spec fn acknowledges(records: [Record], position: Int, target: Int) -> Bool {
  opaque
  records.get(position) is some(:commit(commit))
    and delivery_at(records, target) is some(delivery)
    and is_first_to_cover(records, position, delivery)
    and not was_acked_by(records, delivery, commit.ended)
    and is_latest_reached(records, records[position], target)
}

pub spec fn counts_for(records: [Record], position: Int, id: Str) -> Bool {
  any target, record in records {
    record is :delivery(delivery)
      and delivery.message == id
      and acknowledges(records, position, target)
  }
}

// What commits must never get wrong, whichever of them counts.

// Some consumer received the message, and then committed past it, or may have.
pub spec fn was_read_and_committed(records: [Record], id: Str) -> Bool {
  any one in records, other in records {
    one is :delivery(delivery)
      and delivery.message == id
      and other is :commit(commit)
      and commit.answer != :refused
      and commit.consumer == delivery.consumer
      and some(commit.partition) == delivery.partition
      and commit.started >= delivery.at
      and delivery.offset is some(offset)
      and commit.offset > offset
  }
}

pub spec fn has_ack(records: [Record], id: Str) -> Bool {
  any record in records {
    record is :ack(ack) and ack.message == id and ack.answer != :refused
  }
}

pub spec fn has_one_copy(records: [Record], id: Str) -> Bool {
  every one in records, other in records {
    if one is :delivery(a) and other is :delivery(b) and a.message == id and b.message == id {
      is_same_copy(a, b)
    }
  }
}

// A copy was delivered more than `margin` microseconds after a commit that covers it was accepted.
// Any such commit will do, whereas `is_replayed` goes by the one that counts.
pub spec fn arrives_after_any_commit(records: [Record], id: Str, margin: Int) -> Bool {
  any record in records, position in 0..records.size {
    record is :delivery(delivery)
      and delivery.message == id
      and records[position] is :commit(commit)
      and commit.answer == :accepted
      and covers(records, position, delivery)
      and delivery.at.micros() > commit.ended.micros() + margin
  }
}

// It came after such a commit whatever the clocks and the transit, and it has no ack that could
// count in the commit's stead.
pub spec fn arrives_unacked_after_any_commit(
  records: [Record],
  id: Str,
  promises: Promises,
) -> Bool {
  opaque
  not has_ack(records, id)
    and arrives_after_any_commit(
      records,
      id,
      promises.transit.micros() + promises.clock_skew.micros(),
    )
}

pub spec fn is_fair_to_commits(fate: Fate, records: [Record], id: Str, promises: Promises) -> Bool {
  opaque
  transit = promises.transit.micros()
  relies_on_commits = promises.done_when == :acknowledged and not has_ack(records, id)
  (if was_read_and_committed(records, id) { fate is :delivered | :duplicated | :phantom })
    and (if relies_on_commits and fate is :delivered | :duplicated {
      was_read_and_committed(records, id)
    })
    and (if arrives_after_any_commit(records, id, transit + promises.clock_skew.micros()) {
      fate is :duplicated | :phantom
    })
    and if relies_on_commits and has_one_copy(records, id) and fate == :duplicated {
      arrives_after_any_commit(records, id, transit)
    }
}
