// Compares the audit with the slow model in model/, on random logs.
import queueaudit { Completion, Finding, Problem, Promises }
import random
import ./helpers { run }
import ./model/comparison { compare }
import ./model/drawing {
  add_commits, add_early_retries, add_offsets, crowd_deliveries, crowd_sends, draw_world,
  scatter_offsets, spoil,
}
import ./model/fates { counted_cause, is_replayed }
import ./model/findings { expected_findings, reported_findings }
import ./model/refusals { bad_records, is_truthful }

test "the audit agrees with the model, on every kind of finding" {
  set_time_limit(120s)
  var rng = random.new(1), seen = Map<Text, Int>()
  for _ in 0..10_000 {
    for kind in compare(draw_world(edit rng)) { seen.increment(kind) }
  }

  expect seen.size == 7 and seen.all((_, count) => count > 100)
}

// Among five messages, two acks seldom have a choice of deliveries.
test "the audit agrees with the model, on one message's many deliveries and acks" {
  set_time_limit(120s)
  var rng = random.new(3)
  for _ in 0..5000 {
    var world = draw_world(edit rng, message_count: 1)
    world.promises.done_when = :acknowledged
    rng.shuffle(edit world.events)
    _ = compare(world)
  }
}

// The fewer the messages, the more often commits and acks compete for one copy.
test "the audit agrees with the model, on logs with commits" {
  set_time_limit(120s)
  var rng = random.new(4), changed = 0
  for _ in 0..10_000 {
    var world = draw_world(edit rng, message_count: 1 + rng.below(5))
    if rng.below(2) == 0 { world.promises.done_when = :acknowledged }
    before = expected_findings(world)
    add_commits(edit world, edit rng)
    rng.shuffle(edit world.events)
    _ = compare(world)
    if expected_findings(world) != before { changed += 1 }
  }

  expect changed > 500
}

// Plenty of early retries, so that counting the sends would excuse most duplicates.
test "the audit agrees with the model, on offsets of a message that was often retried" {
  set_time_limit(120s)
  var rng = random.new(8), seen = Map<(Completion, Bool), Int>()
  for turn in 0..5000 {
    var world = draw_world(edit rng, message_count: 1)
    add_early_retries(edit world)
    if rng.below(4) > 0 {
      add_commits(edit world, edit rng)
    } else {
      add_offsets(edit world, edit rng)
    }

    if turn % 4 == 0 { scatter_offsets(edit world, edit rng) }
    rng.shuffle(edit world.events)
    _ = compare(world)
    if counted_cause(world, "m0") == :resent {
      seen.increment((world.promises.done_when, is_replayed(world, "m0")))
    }
  }

  expect seen.size == 4 and seen.all((_, count) => count > 100)
}

test "the audit agrees with the model, when producers wait" {
  set_time_limit(120s)
  var rng = random.new(5), changed = 0
  for _ in 0..10_000 {
    var world = draw_world(edit rng)
    crowd_sends(edit world, edit rng)
    rng.shuffle(edit world.events)
    before = expected_findings(world)
    world.promises.producers_wait = true
    _ = compare(world)
    if expected_findings(world) != before { changed += 1 }
  }

  expect changed > 100
}

test "the audit agrees with the model, when many deliveries have one time" {
  set_time_limit(120s)
  var rng = random.new(7), changed = 0
  for _ in 0..10_000 {
    var world = draw_world(edit rng)
    crowd_sends(edit world, edit rng)
    crowd_deliveries(edit world, edit rng)
    world.promises.producers_wait = rng.below(2) == 0
    rng.shuffle(edit world.events)
    _ = compare(world)

    // It matters whether places repeat: the same order in distinct places shows more.
    before = expected_findings(world)
    for index, edit event in world.events {
      if event.kind == :delivery { event.place = 100 * event.place + index }
    }

    if expected_findings(world) != before { changed += 1 }
  }

  expect changed > 100
}

test "the audit agrees with the model, in whatever order the records come" (seed: u64) {
  var rng = random.new(seed)
  var world = draw_world(edit rng)
  rng.shuffle(edit world.events)
  _ = compare(world)
}

test "a log is refused exactly when a record is bad, and the refusal names such a record" {
  set_time_limit(120s)
  var rng = random.new(2), seen = Map<Text, Int>()
  for turn in 0..7500 {
    var world = draw_world(edit rng)
    if turn % 3 == 0 { add_commits(edit world, edit rng) }
    for _ in 0..=rng.below(3) { spoil(edit world, edit rng) }
    rng.shuffle(edit world.events)

    bad = bad_records(world)
    _ = run(world.records(), world.promises, world.ended) catch refusal {
      expect bad.has(refusal)
      expect is_truthful(world, refusal)
      seen.increment(refusal.problem.name)
      continue
    }

    expect bad == []
    _ = compare(world)
    seen.increment("audited")
  }

  expect seen.size == Problem.all.size + 1 and seen.all((_, count) => count > 50)
}

fn other_findings(findings: [Finding]) -> List<Finding> {
  findings.filter(finding => finding.anomaly is not :overtaking(_, _))
}

test "`producers_wait` changes nothing but overtakings, and clears no overtaken message" {
  set_time_limit(120s)
  var rng = random.new(6)
  for turn in 0..10_000 {
    var world = draw_world(edit rng)
    crowd_sends(edit world, edit rng)
    if turn % 3 == 0 { add_commits(edit world, edit rng) }
    records = world.records()
    before = run(records, world.promises, world.ended)
    after = run(records, Promises { ..world.promises, producers_wait: true }, world.ended)
    expect after.messages == before.messages
    expect other_findings(after.violations) == other_findings(before.violations)
    expect other_findings(after.tolerated) == other_findings(before.tolerated)
    expect Set.of(reported_findings(after)).has_all(Set.of(reported_findings(before)))
  }
}
