// The slow model of refusals.
import queueaudit { BadRecord, Problem }
import ./worlds { World, acknowledged, assignments_for }

// Everything that's wrong with the log.
pub fn bad_records(world: World) -> List<BadRecord> {
  var bad = List<BadRecord>()
  for position, event in world.events {
    var problems = List<Problem>()
    if event.until < event.from and not event.is_open { problems.push(:ends_before_start) }
    if event.kind == :send and event.key != world.key(event.message) { problems.push(:key_changed) }
    if event.kind == :ack and acknowledged(world.events, event) is none {
      problems.push(:ack_without_delivery)
    }

    if event.kind == :delivery
        and (event.partition is none or event.offset is none)
        and world.events.any(other => other.kind == :commit) {
      problems.push(:no_offset)
    }

    if event.kind == :delivery and world.promises.one_consumer_per_partition {
      if event.partition is none {
        problems.push(:no_partition)
      } else if not world.events.any(
        other => other.kind == :assignment and other.partition == event.partition
      ) {
        problems.push(:partition_never_assigned)
      }
    }

    if position == world.events.find_where(other => other.kind == :send)
        and world.events.all(other => other.kind != :send or other.from >= world.ended) {
      problems.push(:ended_too_early)
    }

    for problem in problems { bad.push(BadRecord { position, problem }) }
  }

  bad
}

pub fn is_truthful(world: World, refusal: BadRecord) -> Bool {
  text = "{refusal}"
  reason = text.trim_prefix("can't audit record #{refusal.position}: ")
  reason.split_text(", or ").any(
    choice => choice.split_text(", and ").all(words => bears_out(world, words, refusal.position))
  )
}

// Whether a refusal's words are true of the record. Words that aren't listed here are taken as
// false.
fn bears_out(world: World, words: Str, position: Int) -> Bool {
  event = world.events[position]
  received = world.of(:delivery, event.message)
    .filter(other => other.by == event.by and other.from <= event.from)
  match words {
    "it ends before it starts" => event.until < event.from
    "an earlier send of its message has another key" => world.events[..position].any(
      other => other.kind == :send and other.message == event.message and other.key != event.key
    )
    "its message hadn't been delivered to that consumer" => received.is_empty()
    "not with that receipt" =>
      event.receipt is not none and received.all(other => other.receipt != event.receipt)
    "it names no partition" => event.partition is none
    "one consumer per partition is promised" => world.promises.one_consumer_per_partition
    "no assignment names its partition" => assignments_for(event, world.events).is_empty()
    "it lacks a partition or an offset" => event.partition is none or event.offset is none
    "the records include a commit" => world.events.any(other => other.kind == :commit)
    "no send starts before the end that was given" =>
      not world.events.any(other => other.kind == :send and other.from < world.ended)
    else => false
  }
}
