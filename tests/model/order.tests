// The slow model of overtakings.
import ./fates { is_phantom }
import ./worlds { Event, World }

pub fn overtook(world: World, second: Str, first: Str) -> Bool {
  if world.key(first) is none or world.key(first) != world.key(second) { return false }
  if is_phantom(world, first) or is_phantom(world, second) { return false }
  if world.promises.delivery == :at_most_once
      and not world.promises.deduplicates_sends
      and world.live_sends(first).size > 1 {
    return false
  }

  accepted_sends = world.of(:send, first).filter(event => event.answer == :accepted)
  accepted = accepted_sends.min_by(event => (event.until, event.by[..])) else return false
  deliveries = arrivals(world, second)
  arrival = deliveries.min_by(event => (event.from, event.by[..], event.place)) else return false
  sends = world.live_sends(second)
  answers = if world.promises.producers_wait {
    accepted_sends.filter(event => event.until == accepted.until)
  } else {
    [accepted]
  }

  answers.any(
    event => precedes_all(world, event, sends, world.skew) or are_back_to_back(world, event, sends)
  ) and precedes_all(world, arrival, arrivals(world, first), world.skew + world.transit)
}

// A message's deliveries, without their places where their consumer used one twice at that time.
fn arrivals(world: World, id: Str) -> List<Event> {
  world.of(:delivery, id).map(event => {
    places = world.events
      .filter(
        other => other.kind == :delivery and other.by == event.by and other.from == event.from
      )
      .map(other => other.place)
    Event { ..event, place: if Set.of(places).size == places.size { event.place } else { 0 } }
  })
}

// Whether `event` ended before all of `later` began. One clock needs no `margin`, unless another
// clock has a record so close that it might be the earliest.
fn precedes_all(world: World, event: Event, later: [Event], margin: Int) -> Bool {
  first = later.min_by(other => (other.from, other.place)) else return false
  event.until + margin < first.from
    or ((event.until, event.place) < (first.from, first.place)
      and later.all(other => other.by == event.by or other.from > first.from + margin))
}

// Whether some of the sends began just as `accepted` ended, and the rest surely after.
fn are_back_to_back(world: World, accepted: Event, sends: [Event]) -> Bool {
  sends.any(later => follows_at_once(world, accepted, later))
    and sends.all(
      later => follows_at_once(world, accepted, later)
        or later.from > accepted.until + (if later.by == accepted.by { 0 } else { world.skew })
    )
}

// With `producers_wait`, whether `later` began just as `accepted` ended, and can't have come first.
fn follows_at_once(world: World, accepted: Event, later: Event) -> Bool {
  world.promises.producers_wait
    and later.by == accepted.by
    and later.from == accepted.until
    and later.until != accepted.from
}
