// What follows from the rules for commits alone.
part of rules

proof fn table_is_fair_to_commits(records: [Record], id: Str, promises: Promises, ended: Moment) {
  require every record in records { not runs_backward(record) }
  claim is_fair_to_commits(fate_of(records, id, promises, ended), records, id, promises)

  repeats_are_consumed(records, id, promises)
  committed_is_acknowledged(records, id)
  arrival_after_commit_is_a_repeat(records, id, promises)
  repeat_arrives_after_commit(records, id, promises)
}

proof fn replay_is_blamed(records: [Record], id: Text, promises: Promises, ended: Moment) {
  require every record in records { not runs_backward(record) }
  claim if is_replayed(records, id, promises)
      or arrives_unacked_after_any_commit(records, id, promises) {
    is_justified(:duplicate(id, :redelivered), records, promises, ended)
      or is_justified(:phantom(id, origin_of(records, id)), records, promises, ended)
  }

  unacked_arrival_is_a_replay(records, id, promises)
  replay_is_a_repeat(records, id, promises)
}

proof fn unacked_arrival_is_a_replay(records: [Record], id: Str, promises: Promises) {
  claim if arrives_unacked_after_any_commit(records, id, promises) {
    is_replayed(records, id, promises)
  }

  spec margin = promises.transit.micros() + promises.clock_skew.micros()
  prove every later in 0..records.size, position in 0..records.size {
    if not has_ack(records, id)
        and records[later] is :delivery(delivery)
        and delivery.message == id
        and records[position] is :commit(commit)
        and commit.answer == :accepted
        and covers(records, position, delivery)
        and delivery.at.micros() > commit.ended.micros() + margin {
      any earlier in 0..records.size { is_replay_of(records, earlier, later, promises) }
    }
  } by {
    if records[later] is :delivery(delivery) { covered_is_settled(records, position, delivery) }
  }
}

proof fn replay_is_a_repeat(records: [Record], id: Str, promises: Promises) {
  require every record in records { not runs_backward(record) }
  claim if is_replayed(records, id, promises) { is_repeated(records, id, promises) }
}

proof fn committed_is_acknowledged(records: [Record], id: Str) {
  claim may_be_acknowledged(records, id)
    == (has_ack(records, id) or was_read_and_committed(records, id))

  prove every record in records, position in 0..records.size {
    if record is :delivery(delivery)
        and delivery.message == id
        and covers(records, position, delivery) {
      may_be_acknowledged(records, id)
    }
  } by {
    if record is :delivery(delivery) { covered_is_settled(records, position, delivery) }
  }
}

proof fn arrival_after_commit_is_a_repeat(records: [Record], id: Str, promises: Promises) {
  require every record in records { not runs_backward(record) }

  spec margin = promises.transit.micros() + promises.clock_skew.micros()
  claim if arrives_after_any_commit(records, id, margin) { is_repeated(records, id, promises) }

  prove every later in 0..records.size, position in 0..records.size {
    if records[later] is :delivery(delivery)
        and records[position] is :commit(commit)
        and commit.answer == :accepted
        and covers(records, position, delivery)
        and delivery.at.micros() > commit.ended.micros() + margin {
      copies_used(records, later, promises) > 0
    }
  } by {
    if records[later] is :delivery(delivery) {
      covered_is_settled(records, position, delivery)
      prove any earlier in 0..records.size {
        arrives_before(records, earlier, later)
          and was_confirmed_before(records, earlier, delivery, promises)
      }
    }
  }
}

// Only one commit counts for a copy, so two of its deliveries can't both be finished.
proof fn repeat_arrives_after_commit(records: [Record], id: Str, promises: Promises) {
  claim if promises.done_when == :acknowledged
      and not has_ack(records, id)
      and has_one_copy(records, id)
      and is_repeated(records, id, promises) {
    arrives_after_any_commit(records, id, promises.transit.micros())
  }

  if promises.done_when == :acknowledged
      and not has_ack(records, id)
      and has_one_copy(records, id) {
    prove every earlier in 0..records.size, later in 0..records.size {
      if delivery_at(records, later) is some(delivery)
          and delivery.message == id
          and is_repeat_of(records, earlier, later, promises) {
        arrives_after_any_commit(records, id, promises.transit.micros())
      }
    }
  }
}

// Some commit counts for a covered copy, unless an ack came first.
proof fn covered_is_settled(records: [Record], position: Int, delivery: Delivery) {
  require covers(records, position, delivery)
  claim any first in 0..records.size {
    (first == position or goes_before(records, first, position))
      and records[first] is :commit(commit)
      and (was_acked_by(records, delivery, commit.ended) or any target in 0..records.size {
        records[target] is :delivery(own)
          and is_same_copy(own, delivery)
          and own.at <= commit.started
          and acknowledges(records, first, target)
      })
  }

  some_commit_is_first(records, delivery, records.size)
  if range_list(0, records.size).first_where(at => is_first_to_cover(records, at, delivery))
      is some(first) {
    some_reached_is_latest(records, records[first], delivery, records.size)
    prove any target in 0..records.size {
      records[target] is :delivery(own)
        and is_same_copy(own, delivery)
        and is_latest_reached(records, records[first], target)
    }
  }
}

proof fn some_commit_is_first(records: [Record], delivery: Delivery, count: Int) {
  require count >= 0
  claim if any position in 0..count { covers(records, position, delivery) } {
    any position in 0..count {
      covers(records, position, delivery) and every other in 0..count {
        if other != position and covers(records, other, delivery) {
          goes_before(records, position, other)
        }
      }
    }
  }

  decreases count

  if count > 0 { some_commit_is_first(records, delivery, count - 1) }
}

spec fn reaches_copy_at(
  records: [Record],
  commit: Record,
  delivery: Delivery,
  position: Int,
) -> Bool {
  delivery_at(records, position) is some(own)
    and is_same_copy(own, delivery)
    and reaches(commit, own)
}

proof fn some_reached_is_latest(records: [Record], commit: Record, delivery: Delivery, count: Int) {
  require count >= 0
  claim if any position in 0..count { reaches_copy_at(records, commit, delivery, position) } {
    any position in 0..count {
      reaches_copy_at(records, commit, delivery, position) and every other in 0..count {
        if reaches_copy_at(records, commit, delivery, other) {
          not arrives_before(records, position, other)
        }
      }
    }
  }

  decreases count

  if count > 0 { some_reached_is_latest(records, commit, delivery, count - 1) }
}
