// The slow model of each message's fate and history, which looks at every pair of records.
import queueaudit { Cause, Fate, Origin }
import ./worlds { Event, World, acknowledged }

pub fn fate_of(world: World, id: Str) -> Fate {
  if is_phantom(world, id) { return :phantom }
  if duplicate_cause(world, id) is not none { return :duplicated }
  if world.promises.done_when == :delivered and not world.of(:delivery, id).is_empty() {
    return :delivered
  }

  if world.of(:ack, id).any(event => event.answer != :refused) { return :delivered }
  if not commits_for(world, id).is_empty() { return :delivered }
  activity = world.live_sends(id) + world.of(:delivery, id) + world.of(:ack, id)
  last_seen = activity.map(event => event.until).max() else return :refused
  if last_seen + world.grace + world.skew >= world.ended { return :pending }
  if world.of(:send, id).any(event => event.answer == :accepted) { :lost } else { :uncertain }
}

pub fn history_of(world: World, id: Str) -> List<Int> {
  commits = commits_for(world, id)
  own = world.indexes().filter(
    index => commits.has(index)
      or (world.events[index].kind is :send | :delivery | :ack
        and world.events[index].message == id)
  )
  own.sorted_by(index => world.events[index].from)
}

pub fn is_phantom(world: World, id: Str) -> Bool {
  world.of(:delivery, id).any(event => copies_for(world, event) == 0)
}

pub fn origin_of(world: World, id: Str) -> Origin {
  if world.of(:send, id).is_empty() { return :never_sent }
  if world.live_sends(id).is_empty() { :refused } else { :not_yet_sent }
}

fn copies_for(world: World, delivery: Event) -> Int {
  world.live_sends(delivery.message).count(event => event.from <= delivery.from + world.skew)
}

pub fn duplicate_cause(world: World, id: Str) -> Cause? {
  if is_replayed(world, id) { :redelivered } else { counted_cause(world, id) }
}

// Whether a copy came again after its commit, or came twice if it was done with once delivered.
pub fn is_replayed(world: World, id: Str) -> Bool {
  world.of(:delivery, id).any(delivery => {
    if delivery.partition is none or delivery.offset is none { return false }
    if world.promises.done_when == :delivered
        and world.events.count(other => is_same_copy(other, delivery)) > 1 {
      return true
    }

    reply = world.events[counting_commit(world, delivery) else return false]
    margin = world.transit + (if reply.by == delivery.by { 0 } else { world.skew })
    reply.answer == :accepted and reply.until + margin < delivery.from
  })
}

pub fn counted_cause(world: World, id: Str) -> Cause? {
  var cause: Cause? = none
  for index, delivery in world.events {
    if delivery.kind != :delivery or delivery.message != id { continue }
    var used_up = 0
    for other_index, other in world.events {
      if other.kind != :delivery or other.message != id or other_index == index { continue }
      margin = world.transit + (if other.by == delivery.by { 0 } else { world.skew })
      if (is_finished(world, index)
            and is_finished(world, other_index)
            and other.from <= delivery.from)
          or confirmations(world, other_index).any(reply => reply.until + margin < delivery.from) {
        used_up += 1
      }
    }

    if used_up >= copies_for(world, delivery) { return :redelivered }
    if used_up > 0 { cause = :resent }
  }

  cause
}

fn is_finished(world: World, index: Int) -> Bool {
  world.promises.done_when == :delivered or not confirmations(world, index).is_empty()
}

// The accepted acks of a delivery, and an accepted commit that's as good as one.
fn confirmations(world: World, index: Int) -> List<Event> {
  var replies = accepted_acks(world, index)
  if counting_commit(world, world.events[index]) is some(counting)
      and world.events[counting].answer == :accepted
      and covered(world, world.events[counting], world.events[index]) == index {
    replies.push(world.events[counting])
  }

  replies
}

fn accepted_acks(world: World, index: Int) -> List<Event> {
  world.events.filter(
    event => event.kind == :ack
      and event.answer == :accepted
      and acknowledged(world.events, event) == index
  )
}

// The commits that count for a message, once for each delivery of the copy.
fn commits_for(world: World, id: Str) -> List<Int> {
  world.of(:delivery, id).filter_map(delivery => counting_commit(world, delivery))
}

// The commit that counts for this delivery's copy.
fn counting_commit(world: World, delivery: Event) -> Int? {
  covering =
    world.indexes().filter(index => covered(world, world.events[index], delivery) is not none)
  accepted = covering.filter(index => world.events[index].answer == :accepted)
  candidates = if accepted.is_empty() { covering } else { accepted }
  first = try candidates.min_by(index => (world.events[index].until, index))
  for index, other in world.events {
    if is_same_copy(other, delivery)
        and accepted_acks(world, index).any(reply => reply.until <= world.events[first].until) {
      return none
    }
  }

  first
}

// If the commit covers this delivery's copy, returns its consumer's latest delivery of that copy.
fn covered(world: World, reply: Event, delivery: Event) -> Int? {
  if reply.kind != :commit or reply.answer == :refused { return none }
  if reply.partition != delivery.partition or (try delivery.offset) >= (try reply.offset) {
    return none
  }

  received = world.indexes().filter(index => {
    other = world.events[index]
    is_same_copy(other, delivery) and other.by == reply.by and other.from <= reply.from
  })

  received.max_by(index => (world.events[index].from, world.events[index].place, index))
}

fn is_same_copy(a: Event, b: Event) -> Bool {
  a.kind == :delivery
    and b.kind == :delivery
    and (a.message, a.partition, a.offset) == (b.message, b.partition, b.offset)
}
