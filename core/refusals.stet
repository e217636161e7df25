// Refuses a list of records that can't be audited.
import ./life { Life, are_gathered_from, gather }
import ./promises { Promises }
import ./records { Record, has_commits }
import ./rules

part proofs/refusals

// The records contradict themselves or `ended`, so a verdict on the queue would be a guess.
pub data BadRecord { position: Int, problem: Problem }

pub type Problem =
  | ends_before_start
  | key_changed  // Two sends of one message have different keys, so an id was probably reused.
  // A delivery's record is missing, or a receipt is wrong, so its message might be called lost.
  | ack_without_delivery
  | no_partition  // One consumer per partition was promised, and this delivery names no partition.
  // The same promise, and no assignment names this delivery's partition.
  | partition_never_assigned
  | no_offset        // The list has a commit, and this delivery lacks a partition or an offset.
  | ended_too_early  // No send starts before `ended`, so no message could be called lost.

// Returns each message's life, unless a record is bad. If there are several problems, the one
// that's given is the first in the order below. Callers see that order, so it has to stay.
pub fn gather_or_refuse(records: [Record], promises: Promises, ended: Moment) -> Map<Text, Life> {
  claim if fails BadRecord { position, problem } {
    rules.has_problem(records, position, problem, promises, ended)
  }

  claim if succeeds {
    every position in 0..records.size, problem: Problem {
      not rules.has_problem(records, position, problem, promises, ended)
    }
  }

  claim if succeeds {
    are_gathered_from(result, records) and every _, life in result { life.is_consistent() }
  }

  check_times(records)
  check_offsets(records)
  lives = gather(records)
  check_lives(lives, records)
  if promises.one_consumer_per_partition { check_partitions(records) }

  // This comes last, so that a record which is bad in itself is refused whatever the end.
  check_end(records, ended)
  lives
}

fn check_times(records: [Record]) {
  claim if fails BadRecord { position, problem } {
    problem == :ends_before_start
      and 0 <= position < records.size
      and rules.runs_backward(records[position])
  }

  claim if succeeds {
    every record in records { not rules.runs_backward(record) }
  }

  for position, record in records {
    if record.end() < record.start() { fail BadRecord { position, problem: :ends_before_start } }
  }
}

fn check_offsets(records: [Record]) {
  claim if fails BadRecord { position, problem } {
    problem == :no_offset
      and 0 <= position < records.size
      and rules.needs_offset(records, records[position])
  }

  claim if succeeds {
    every record in records { not rules.needs_offset(records, record) }
  }

  if not has_commits(records) { return }
  for position, record in records {
    if record is :delivery(delivery) and (delivery.partition is none or delivery.offset is none) {
      fail BadRecord { position, problem: :no_offset }
    }
  }
}

// The messages are checked in the order that the records first name them.
fn check_lives(lives: Map<Text, Life>, records: [Record]) {
  proved require are_gathered_from(lives, records)
  claim if fails BadRecord { position, problem } { is_contradicted(records, position, problem) }
  claim if succeeds {
    every _, life in lives { life.is_consistent() }
  }

  claim if succeeds {
    every position, record in records {
      not rules.changes_key(records, position) and not rules.is_stray_ack(records, record)
    }
  }

  for _, life in lives { check_life(life) }
}

fn check_life(life: Life) {
  proved require life.is_sorted()
  claim succeeds == life.is_consistent()
  claim if fails BadRecord { position, problem } { contradicts(life, position, problem) }

  if life.sends.first_where(send => send.record.key != life.sends[0].record.key) is some(odd) {
    fail BadRecord { position: odd.position, problem: :key_changed }
  }

  if life.acks.first_where(ack => life.delivery_for(ack.record) is none) is some(stray) {
    fail BadRecord { position: stray.position, problem: :ack_without_delivery }
  }
}

fn check_partitions(records: [Record]) {
  claim if fails BadRecord { position, problem } {
    0 <= position < records.size and match problem {
      :no_partition => rules.lacks_partition(records[position])
      :partition_never_assigned => rules.has_unknown_partition(records, records[position])
      else => false
    }
  }

  claim if succeeds {
    every record in records {
      not rules.lacks_partition(record) and not rules.has_unknown_partition(records, record)
    }
  }

  // The first delivery from each partition stands for the rest, so one pass over the list is
  // enough.
  var assigned = Set<Text>(), first_from = Map<Text?, Int>()
  for position, record in records {
    invariant every name: Text {
      assigned.has(name) == rules.was_assigned(records[..position], name)
    }

    invariant every partition, first in first_from {
      records.get(first) is some(:delivery(delivery)) and delivery.partition == partition
    }

    invariant every earlier in 0..position {
      if records[earlier] is :delivery(delivery) { first_from.has(delivery.partition) }
    }

    if record is :assignment(held) { assigned.add(held.partition) }
    if record is :delivery(delivery) and not first_from.has(delivery.partition) {
      first_from[delivery.partition] = position
    }
  }

  // These are in the order of the list, so the first bad delivery is the one that's named.
  for partition, position in first_from {
    name = partition else fail BadRecord { position, problem: :no_partition }
    if not assigned.has(name) {
      fail BadRecord { position, problem: :partition_never_assigned }
    }
  }
}

fn check_end(records: [Record], ended: Moment) {
  claim if fails BadRecord { position, problem } {
    problem == :ended_too_early
      and rules.is_first_send(records, position)
      and not rules.has_send_before(records, ended)
  }

  claim if succeeds and any record in records { record is :send(_) } {
    rules.has_send_before(records, ended)
  }

  position = records.find_where(record => record is :send(_)) else return
  if not records.any(record => record is :send(send) and send.started < ended) {
    fail BadRecord { position, problem: :ended_too_early }
  }
}

pub BadRecord is Shown {
  fn text(self) -> Text {
    reason = match @problem {
      :ends_before_start => "it ends before it starts"
      :key_changed => "an earlier send of its message has another key"
      :ack_without_delivery =>
        "its message hadn't been delivered to that consumer, or not with that receipt"
      :no_partition => "it names no partition, and one consumer per partition is promised"
      :partition_never_assigned => "no assignment names its partition"
      :no_offset => "it lacks a partition or an offset, and the records include a commit"
      :ended_too_early => "no send starts before the end that was given"
    }

    "can't audit record #{@position}: {reason}"
  }
}
