// Draws random logs, and changes them so that a given rule often matters.
import queueaudit { Answer, Completion, Guarantee, Promises }
import random
import ./worlds { Event, Kind, World, acknowledged }

// Few names and few times, so that records often overlap and tie.
pub fn draw_world(edit rng: random.Rng, message_count: Int = 5) -> World {
  var events: List<Event> = []
  partition_count = 1 + rng.below(3)
  has_receipts = rng.below(2) == 0
  for _ in 0..=rng.below(24) {
    kind: Kind = match rng.below(10) {
      0..=2 => :send
      3..=6 => :delivery
      7..=8 => :ack
      else => :assignment
    }

    from = if kind == :send { rng.below(12) } else { 6 + rng.below(16) }
    message = "m{rng.below(message_count)}"
    event = Event {
      kind,
      message,
      key: key_of(message),
      by: "{if kind == :send { "p" } else { "c" }}{rng.below(if kind == :assignment { 3 } else { 2 })}",
      from,
      until: from
        + (if kind == :delivery {
          0
        } else {
          rng.below(if kind == :assignment { 12 } else { 3 })
        }),
      answer: draw_answer(edit rng),
      place: if kind == :delivery { rng.below(2) } else { 0 },
      partition: "q{rng.below(partition_count)}",
      receipt: if has_receipts and rng.below(4) > 0 { "r{rng.below(2)}" } else { none },
      is_open: kind == :assignment and rng.below(4) == 0,
    }

    if kind != :ack or acknowledged(events, event) is not none { events.push(event) }
  }

  // Each delivery comes from a partition that someone was assigned, if anyone was.
  assigned = events.filter(event => event.kind == :assignment).map(event => event.partition)
  for edit event in events {
    if event.kind == :delivery and rng.choice(assigned) is some(name) { event.partition = name }
  }

  skew = rng.below(3)
  transit = if rng.below(2) == 0 { 0 } else { 1 + rng.below(3) }
  grace = rng.below(16)
  handover = rng.below(3)
  promises = Promises {
    delivery: Guarantee.all[rng.below(3)],
    done_when: Completion.all[rng.below(2)],
    deduplicates_sends: rng.below(2) == 0,
    order_within_key: rng.below(2) == 0,
    one_consumer_per_partition: not assigned.is_empty() and rng.below(8) > 0,
    handover: handover * 1ms,
    grace: grace * 1ms,
    clock_skew: skew * 1ms,
    transit: transit * 1ms,
  }

  World { events, promises, skew, transit, grace, handover, ended: 15 + rng.below(15) }
}

fn key_of(message: Str) -> Str? {
  match message {
    "m0" => none
    "m1" => "other"
    else => "k"
  }
}

fn draw_answer(edit rng: random.Rng) -> Answer {
  match rng.below(5) {
    0 => :refused
    1 => :unknown
    else => :accepted
  }
}

// A message is usually at the offset in its name, and otherwise it's another copy.
pub fn add_offsets(edit world: World, edit rng: random.Rng) {
  for edit event in world.events {
    if event.kind != :delivery { continue }
    usual = event.message.trim_prefix("m").to_int() else panic("its name has a number")
    event.offset = if rng.below(4) > 0 { usual } else { rng.below(3) - 1 }
  }
}

// Makes most deliveries be of a copy of their own.
pub fn scatter_offsets(edit world: World, edit rng: random.Rng) {
  for edit event in world.events {
    if event.kind == :delivery { event.offset = rng.below(12) - 6 }
  }
}

// Gives each delivery an offset, and adds a few commits.
pub fn add_commits(edit world: World, edit rng: random.Rng) {
  add_offsets(edit world, edit rng)
  deliveries = world.events.filter(event => event.kind == :delivery)
  for _ in 0..=rng.below(8) {
    like = rng.choice(deliveries) else return
    from = 6 + rng.below(18)
    world.events.push(Event {
      ..like,
      kind: :commit,
      message: "",
      by: "c{rng.below(2)}",
      from,
      until: from + rng.below(6),
      answer: draw_answer(edit rng),
      offset: rng.below(6),
    })
  }
}

// Sends m0 four times as often again, from the very start.
pub fn add_early_retries(edit world: World) {
  sends = world.of(:send, "m0")
  for _ in 0..4 {
    world.events.append(sends.map(event => Event { ..event, from: 0 }))
  }
}

// Moves the sends into a few milliseconds, where one often starts just as another ends.
pub fn crowd_sends(edit world: World, edit rng: random.Rng) {
  for edit event in world.events {
    if event.kind != :send { continue }
    event.from = rng.below(3)
    event.until = event.from + rng.below(2)
  }
}

// Moves most deliveries to one millisecond, before any ack, and gives them places that often
// repeat.
pub fn crowd_deliveries(edit world: World, edit rng: random.Rng) {
  for edit event in world.events {
    if event.kind != :delivery { continue }
    event.from = if rng.below(8) > 0 { 5 } else { 6 }
    event.until = event.from
    event.place = rng.below(4) - 1
  }
}

// Changes or drops one record, or makes the end early, which often makes the log contradict itself.
pub fn spoil(edit world: World, edit rng: random.Rng) {
  if world.events.is_empty() { return }
  index = rng.below(world.events.size)
  kind = world.events[index].kind
  match rng.below(8) {
    0 if kind != :delivery => world.events[index].until = world.events[index].from - 1
    1 => world.events[index].key = if rng.below(2) == 0 { none } else { "new" }
    2 if kind == :delivery => world.events[index].partition = none
    3 => world.events[index].partition = "new"
    4 => world.events[index].receipt = if rng.below(2) == 0 { none } else { "new" }
    5 if kind == :delivery => world.events[index].offset = none
    6 => world.ended = rng.below(6)
    else => _ = world.events.remove(index)
  }
}
