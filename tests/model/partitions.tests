// The slow model of one consumer per partition, and of the assignments that a finding should cite.
import ./worlds { Event, World, assignments_for }

fn end_of(world: World, held: Event) -> Int {
  if not held.is_open { return held.until }
  var latest = max(world.ended, held.from)
  for event in world.events {
    if event.kind == :delivery and event.by == held.by and event.partition == held.partition {
      latest = max(latest, event.from)
    }
  }

  latest
}

pub fn clash(world: World, a: Event, b: Event) -> Bool {
  a.kind == :assignment
    and b.kind == :assignment
    and a.by != b.by
    and a.partition == b.partition
    and end_of(world, a) > b.from + world.handover + world.skew
    and end_of(world, b) > a.from + world.handover + world.skew
}

pub fn begins_before(a: Event, b: Event) -> Bool { (a.from, a.by[..]) < (b.from, b.by[..]) }

pub fn holds_partition(world: World, delivery: Event) -> Bool {
  world.events.any(
    event => event.kind == :assignment
      and event.by == delivery.by
      and event.partition == delivery.partition
      and event.from - world.skew <= delivery.from
      and (event.is_open or delivery.from <= event.until + world.handover + world.skew)
  )
}

// Of the earlier assignments that clash with the newcomer's, none outlasts the one that's shown.
pub fn has_longest_rival(world: World, shown: [Event], newcomer: Str) -> Bool {
  later = shown.first_where(event => event.by == newcomer) else return false
  rival = shown.first_where(event => event.by != newcomer) else return false
  world.events.all(
    other => not (clash(world, other, later) and begins_before(other, later))
      or end_of(world, other) <= end_of(world, rival)
  )
}

// A delivery to the wrong consumer is shown with the assignment that this consumer had last, and
// with one that another consumer had then, where there are any.
pub fn has_both_holders(world: World, shown: [Event]) -> Bool {
  delivery = shown.first_where(event => event.kind == :delivery) else return false
  last_own_end(world, shown, delivery) == last_own_end(world, world.events, delivery)
    and is_held_then(world, shown, delivery) == is_held_then(world, world.events, delivery)
}

fn last_own_end(world: World, events: [Event], delivery: Event) -> Int? {
  own = assignments_for(delivery, events)
    .filter(held => held.by == delivery.by and held.from <= delivery.from + world.skew)
  own.map(held => end_of(world, held)).max()
}

fn is_held_then(world: World, events: [Event], delivery: Event) -> Bool {
  assignments_for(delivery, events).any(held => held.from <= delivery.from <= end_of(world, held))
}
