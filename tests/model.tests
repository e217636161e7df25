// Compares the audit with a slow model that looks at every pair of records.
import queueaudit {
  Anomaly, BadRecord, Cause, Completion, Fate, Finding, Origin, Problem, Promises, Report,
}
import random
import ./helpers { run, send }
import ./model/drawing {
  add_commits, add_early_retries, add_offsets, crowd_deliveries, crowd_sends, draw_world,
  scatter_offsets, spoil,
}
import ./model/worlds { Event, World, acknowledged, assignments_for }

fn World.copies(self, delivery: Event) -> Int {
  @live_sends(delivery.message).count(event => event.from <= delivery.from + @skew)
}

fn World.is_phantom(self, id: Str) -> Bool { @of(:delivery, id).any(event => @copies(event) == 0) }

fn World.origin(self, id: Str) -> Origin {
  if @of(:send, id).is_empty() { return :never_sent }
  if @live_sends(id).is_empty() { :refused } else { :not_yet_sent }
}

fn World.accepted_acks(self, index: Int) -> List<Event> {
  @events.filter(
    event => event.kind == :ack
      and event.answer == :accepted
      and acknowledged(@events, event) == index
  )
}

fn is_same_copy(a: Event, b: Event) -> Bool {
  a.kind == :delivery
    and b.kind == :delivery
    and (a.message, a.partition, a.offset) == (b.message, b.partition, b.offset)
}

// If the commit covers this delivery's copy, returns its consumer's latest delivery of that copy.
fn World.covered(self, reply: Event, delivery: Event) -> Int? {
  if reply.kind != :commit or reply.answer == :refused { return none }
  if reply.partition != delivery.partition or (try delivery.offset) >= (try reply.offset) {
    return none
  }

  received = @indexes().filter(index => {
    other = @events[index]
    is_same_copy(other, delivery) and other.by == reply.by and other.from <= reply.from
  })

  received.max_by(index => (@events[index].from, @events[index].place, index))
}

// The commit that counts for this delivery's copy.
fn World.counting_commit(self, delivery: Event) -> Int? {
  covering = @indexes().filter(index => @covered(@events[index], delivery) is not none)
  accepted = covering.filter(index => @events[index].answer == :accepted)
  candidates = if accepted.is_empty() { covering } else { accepted }
  first = try candidates.min_by(index => (@events[index].until, index))
  for index, other in @events {
    if is_same_copy(other, delivery)
        and @accepted_acks(index).any(reply => reply.until <= @events[first].until) {
      return none
    }
  }

  first
}

// The commits that count for a message, once for each delivery of the copy.
fn World.commits_for(self, id: Str) -> List<Int> {
  @of(:delivery, id).filter_map(delivery => @counting_commit(delivery))
}

// The accepted acks of a delivery, and an accepted commit that's as good as one.
fn World.confirmations(self, index: Int) -> List<Event> {
  var replies = @accepted_acks(index)
  if @counting_commit(@events[index]) is some(counting)
      and @events[counting].answer == :accepted
      and @covered(@events[counting], @events[index]) == index {
    replies.push(@events[counting])
  }

  replies
}

fn World.history(self, id: Str) -> List<Int> {
  commits = @commits_for(id)
  own = @indexes().filter(
    index => commits.has(index)
      or (@events[index].kind is :send | :delivery | :ack and @events[index].message == id)
  )
  own.sorted_by(index => @events[index].from)
}

fn World.is_finished(self, index: Int) -> Bool {
  @promises.done_when == :delivered or not @confirmations(index).is_empty()
}

// Whether a copy came again after its commit, or came twice if it was done with once delivered.
fn World.is_replayed(self, id: Str) -> Bool {
  @of(:delivery, id).any(delivery => {
    if delivery.partition is none or delivery.offset is none { return false }
    if @promises.done_when == :delivered
        and @events.count(other => is_same_copy(other, delivery)) > 1 {
      return true
    }

    reply = @events[@counting_commit(delivery) else return false]
    margin = @transit + (if reply.by == delivery.by { 0 } else { @skew })
    reply.answer == :accepted and reply.until + margin < delivery.from
  })
}

fn World.duplicate(self, id: Str) -> Cause? {
  if @is_replayed(id) { :redelivered } else { @counted_cause(id) }
}

fn World.counted_cause(self, id: Str) -> Cause? {
  var cause: Cause? = none
  for index, delivery in @events {
    if delivery.kind != :delivery or delivery.message != id { continue }
    var used_up = 0
    for other_index, other in @events {
      if other.kind != :delivery or other.message != id or other_index == index { continue }
      margin = @transit + (if other.by == delivery.by { 0 } else { @skew })
      if (@is_finished(index) and @is_finished(other_index) and other.from <= delivery.from)
          or @confirmations(other_index).any(reply => reply.until + margin < delivery.from) {
        used_up += 1
      }
    }

    if used_up >= @copies(delivery) { return :redelivered }
    if used_up > 0 { cause = :resent }
  }

  cause
}

fn World.fate(self, id: Str) -> Fate {
  if @is_phantom(id) { return :phantom }
  if @duplicate(id) is not none { return :duplicated }
  if @promises.done_when == :delivered and not @of(:delivery, id).is_empty() { return :delivered }
  if @of(:ack, id).any(event => event.answer != :refused) { return :delivered }
  if not @commits_for(id).is_empty() { return :delivered }
  activity = @live_sends(id) + @of(:delivery, id) + @of(:ack, id)
  last_seen = activity.map(event => event.until).max() else return :refused
  if last_seen + @grace + @skew >= @ended { return :pending }
  if @of(:send, id).any(event => event.answer == :accepted) { :lost } else { :uncertain }
}

// Whether `event` ended before all of `later` began. One clock needs no `margin`, unless another
// clock has a record so close that it might be the earliest.
fn World.precedes_all(self, event: Event, later: [Event], margin: Int) -> Bool {
  first = later.min_by(other => (other.from, other.place)) else return false
  event.until + margin < first.from
    or ((event.until, event.place) < (first.from, first.place)
      and later.all(other => other.by == event.by or other.from > first.from + margin))
}

// With `producers_wait`, whether `later` began just as `accepted` ended, and can't have come first.
fn World.follows_at_once(self, accepted: Event, later: Event) -> Bool {
  @promises.producers_wait
    and later.by == accepted.by
    and later.from == accepted.until
    and later.until != accepted.from
}

// Whether some of the sends began just as `accepted` ended, and the rest surely after.
fn World.are_back_to_back(self, accepted: Event, sends: [Event]) -> Bool {
  sends.any(later => @follows_at_once(accepted, later))
    and sends.all(
      later => @follows_at_once(accepted, later)
        or later.from > accepted.until + (if later.by == accepted.by { 0 } else { @skew })
    )
}

// A message's deliveries, without their places where their consumer used one twice at that time.
fn World.arrivals(self, id: Str) -> List<Event> {
  @of(:delivery, id).map(event => {
    places = @events
      .filter(
        other => other.kind == :delivery and other.by == event.by and other.from == event.from
      )
      .map(other => other.place)
    Event { ..event, place: if Set.of(places).size == places.size { event.place } else { 0 } }
  })
}

fn World.overtook(self, second: Str, first: Str) -> Bool {
  if @key(first) is none or @key(first) != @key(second) { return false }
  if @is_phantom(first) or @is_phantom(second) { return false }
  if @promises.delivery == :at_most_once
      and not @promises.deduplicates_sends
      and @live_sends(first).size > 1 {
    return false
  }

  accepted_sends = @of(:send, first).filter(event => event.answer == :accepted)
  accepted = accepted_sends.min_by(event => (event.until, event.by[..])) else return false
  deliveries = @arrivals(second)
  arrival = deliveries.min_by(event => (event.from, event.by[..], event.place)) else return false
  sends = @live_sends(second)
  answers = if @promises.producers_wait {
    accepted_sends.filter(event => event.until == accepted.until)
  } else {
    [accepted]
  }

  answers.any(event => @precedes_all(event, sends, @skew) or @are_back_to_back(event, sends))
    and @precedes_all(arrival, @arrivals(first), @skew + @transit)
}

fn World.end_of(self, held: Event) -> Int {
  if not held.is_open { return held.until }
  var latest = max(@ended, held.from)
  for event in @events {
    if event.kind == :delivery and event.by == held.by and event.partition == held.partition {
      latest = max(latest, event.from)
    }
  }

  latest
}

fn World.clash(self, a: Event, b: Event) -> Bool {
  a.kind == :assignment
    and b.kind == :assignment
    and a.by != b.by
    and a.partition == b.partition
    and @end_of(a) > b.from + @handover + @skew
    and @end_of(b) > a.from + @handover + @skew
}

fn World.holds_partition(self, delivery: Event) -> Bool {
  @events.any(
    event => event.kind == :assignment
      and event.by == delivery.by
      and event.partition == delivery.partition
      and event.from - @skew <= delivery.from
      and (event.is_open or delivery.from <= event.until + @handover + @skew)
  )
}

// Of the earlier assignments that clash with the newcomer's, none outlasts the one that's shown.
fn World.has_longest_rival(self, shown: [Event], newcomer: Str) -> Bool {
  later = shown.first_where(event => event.by == newcomer) else return false
  rival = shown.first_where(event => event.by != newcomer) else return false
  @events.all(
    other => not (@clash(other, later) and begins_before(other, later))
      or @end_of(other) <= @end_of(rival)
  )
}

// A delivery to the wrong consumer is shown with the assignment that this consumer had last, and
// with one that another consumer had then, where there are any.
fn World.has_both_holders(self, shown: [Event]) -> Bool {
  delivery = shown.first_where(event => event.kind == :delivery) else return false
  @last_own_end(shown, delivery) == @last_own_end(@events, delivery)
    and @is_held_then(shown, delivery) == @is_held_then(@events, delivery)
}

fn World.last_own_end(self, events: [Event], delivery: Event) -> Int? {
  own = assignments_for(delivery, events)
    .filter(held => held.by == delivery.by and held.from <= delivery.from + @skew)
  own.map(held => @end_of(held)).max()
}

fn World.is_held_then(self, events: [Event], delivery: Event) -> Bool {
  assignments_for(delivery, events).any(held => held.from <= delivery.from <= @end_of(held))
}

fn begins_before(a: Event, b: Event) -> Bool { (a.from, a.by[..]) < (b.from, b.by[..]) }

// A line for each finding, which leaves out the witness where there may be a choice of them.
fn World.expected(self) -> List<(Text, Bool)> {
  var lines = List<(Text, Bool)>()
  ids = ["m0", "m1", "m2", "m3", "m4"]
  for id in ids {
    if @fate(id) == :phantom { lines.push(("phantom {id} {@origin(id)}", true)) }
    if @fate(id) == :lost {
      lines.push(("loss {id}", @promises.delivery != :at_most_once))
    }

    if @fate(id) == :duplicated and @duplicate(id) is some(cause) {
      is_forbidden = cause == :redelivered or @promises.deduplicates_sends
      lines.push(("{cause} {id}", is_forbidden and @promises.delivery != :at_least_once))
    }

    if ids.any(other => @overtook(other, id)) {
      lines.push(("overtaken {id}", @promises.order_within_key))
    }
  }

  for event in @events {
    if not @promises.one_consumer_per_partition { break }
    partition = event.partition else continue
    if @events.any(other => @clash(other, event) and begins_before(other, event)) {
      lines.push(("shared {partition} {event.by}", true))
    }

    if event.kind == :delivery and not @holds_partition(event) {
      lines.push(("wrong {event.message} {partition} {event.by}", true))
    }
  }

  lines.sorted()
}

fn line(anomaly: Anomaly) -> Text {
  match anomaly {
    :loss(id) => "loss {id}"
    :duplicate(id, cause) => "{cause} {id}"
    :overtaking(id, _) => "overtaken {id}"
    :phantom(id, origin) => "phantom {id} {origin}"
    :shared_partition(partition, _, newcomer) => "shared {partition} {newcomer}"
    :wrong_consumer(id, partition, consumer) => "wrong {id} {partition} {consumer}"
  }
}

fn actual(report: Report) -> List<(Text, Bool)> {
  violations = report.violations.map(finding => (line(finding.anomaly), true))
  (violations + report.tolerated.map(finding => (line(finding.anomaly), false))).sorted()
}

// Returns the kinds of finding that came up.
fn compare(world: World) -> List<Text> {
  records = world.records()
  report = run(records, world.promises, world.ended)
  named =
    world.events.filter(event => event.kind is :send | :delivery | :ack).map(event => event.message)
  sent = Set.of(named).keys().filter(id => not world.of(:send, id).is_empty())
  expect report.messages.map(message => message.id) == sent
  for message in report.messages {
    expect message.fate == world.fate(message.id)
    expect message.history.map(entry => entry.position) == world.history(message.id)
  }

  expect actual(report) == world.expected()

  for finding in report.violations + report.tolerated {
    expect finding.evidence.all(entry => records[entry.position] == entry.record)
    shown = finding.evidence.map(entry => world.events[entry.position])
    if finding.anomaly is :overtaking(first, second) { expect world.overtook(second, first) }
    if finding.anomaly is :shared_partition(_, _, newcomer) {
      expect world.has_longest_rival(shown, newcomer)
    }

    if finding.anomaly is :wrong_consumer(_, _, _) { expect world.has_both_holders(shown) }

    // The evidence is enough: audited alone, it shows the same thing.
    has_assignment = shown.any(event => event.kind == :assignment)
    if finding.anomaly is :wrong_consumer(_, _, _) and not has_assignment { continue }
    promises = Promises { ..world.promises, one_consumer_per_partition: has_assignment }

    // An unrelated send keeps an early end from being refused.
    opening = send("opening", -1, -1, :refused)
    alone = run(shown.map(event => event.record()) + [opening], promises, world.ended)
    expect (alone.violations + alone.tolerated).any(again => again.anomaly == finding.anomaly)
  }

  actual(report).map(((text, _)) => text.cut(' ').0)
}

test "the audit agrees with the model, on every kind of finding" {
  set_time_limit(120s)
  var rng = random.new(1), seen = Map<Text, Int>()
  for _ in 0..10_000 {
    for kind in compare(draw_world(edit rng)) { seen.increment(kind) }
  }

  expect seen.size == 7 and seen.all((_, count) => count > 100)
}

// Among five messages, two acks seldom have a choice of deliveries.
test "the audit agrees with the model, on one message's many deliveries and acks" {
  set_time_limit(120s)
  var rng = random.new(3)
  for _ in 0..5000 {
    var world = draw_world(edit rng, message_count: 1)
    world.promises.done_when = :acknowledged
    rng.shuffle(edit world.events)
    _ = compare(world)
  }
}

// The fewer the messages, the more often commits and acks compete for one copy.
test "the audit agrees with the model, on logs with commits" {
  set_time_limit(120s)
  var rng = random.new(4), changed = 0
  for _ in 0..10_000 {
    var world = draw_world(edit rng, message_count: 1 + rng.below(5))
    if rng.below(2) == 0 { world.promises.done_when = :acknowledged }
    before = world.expected()
    add_commits(edit world, edit rng)
    rng.shuffle(edit world.events)
    _ = compare(world)
    if world.expected() != before { changed += 1 }
  }

  expect changed > 500
}

// Plenty of early retries, so that counting the sends would excuse most duplicates.
test "the audit agrees with the model, on offsets of a message that was often retried" {
  set_time_limit(120s)
  var rng = random.new(8), seen = Map<(Completion, Bool), Int>()
  for turn in 0..5000 {
    var world = draw_world(edit rng, message_count: 1)
    add_early_retries(edit world)
    if rng.below(4) > 0 {
      add_commits(edit world, edit rng)
    } else {
      add_offsets(edit world, edit rng)
    }

    if turn % 4 == 0 { scatter_offsets(edit world, edit rng) }
    rng.shuffle(edit world.events)
    _ = compare(world)
    if world.counted_cause("m0") == :resent {
      seen.increment((world.promises.done_when, world.is_replayed("m0")))
    }
  }

  expect seen.size == 4 and seen.all((_, count) => count > 100)
}

test "the audit agrees with the model, when producers wait" {
  set_time_limit(120s)
  var rng = random.new(5), changed = 0
  for _ in 0..10_000 {
    var world = draw_world(edit rng)
    crowd_sends(edit world, edit rng)
    rng.shuffle(edit world.events)
    before = world.expected()
    world.promises.producers_wait = true
    _ = compare(world)
    if world.expected() != before { changed += 1 }
  }

  expect changed > 100
}

test "the audit agrees with the model, when many deliveries have one time" {
  set_time_limit(120s)
  var rng = random.new(7), changed = 0
  for _ in 0..10_000 {
    var world = draw_world(edit rng)
    crowd_sends(edit world, edit rng)
    crowd_deliveries(edit world, edit rng)
    world.promises.producers_wait = rng.below(2) == 0
    rng.shuffle(edit world.events)
    _ = compare(world)

    // It matters whether places repeat: the same order in distinct places shows more.
    before = world.expected()
    for index, edit event in world.events {
      if event.kind == :delivery { event.place = 100 * event.place + index }
    }

    if world.expected() != before { changed += 1 }
  }

  expect changed > 100
}

fn other_findings(findings: [Finding]) -> List<Finding> {
  findings.filter(finding => finding.anomaly is not :overtaking(_, _))
}

test "`producers_wait` changes nothing but overtakings, and clears no overtaken message" {
  set_time_limit(120s)
  var rng = random.new(6)
  for turn in 0..10_000 {
    var world = draw_world(edit rng)
    crowd_sends(edit world, edit rng)
    if turn % 3 == 0 { add_commits(edit world, edit rng) }
    records = world.records()
    before = run(records, world.promises, world.ended)
    after = run(records, Promises { ..world.promises, producers_wait: true }, world.ended)
    expect after.messages == before.messages
    expect other_findings(after.violations) == other_findings(before.violations)
    expect other_findings(after.tolerated) == other_findings(before.tolerated)
    expect Set.of(actual(after)).has_all(Set.of(actual(before)))
  }
}

test "the audit agrees with the model, in whatever order the records come" (seed: u64) {
  var rng = random.new(seed)
  var world = draw_world(edit rng)
  rng.shuffle(edit world.events)
  _ = compare(world)
}

// Everything that's wrong with the log.
fn World.bad_records(self) -> List<BadRecord> {
  var bad = List<BadRecord>()
  for position, event in @events {
    var problems = List<Problem>()
    if event.until < event.from and not event.is_open { problems.push(:ends_before_start) }
    if event.kind == :send and event.key != @key(event.message) { problems.push(:key_changed) }
    if event.kind == :ack and acknowledged(@events, event) is none {
      problems.push(:ack_without_delivery)
    }

    if event.kind == :delivery
        and (event.partition is none or event.offset is none)
        and @events.any(other => other.kind == :commit) {
      problems.push(:no_offset)
    }

    if event.kind == :delivery and @promises.one_consumer_per_partition {
      if event.partition is none {
        problems.push(:no_partition)
      } else if not @events.any(
        other => other.kind == :assignment and other.partition == event.partition
      ) {
        problems.push(:partition_never_assigned)
      }
    }

    if position == @events.find_where(other => other.kind == :send)
        and @events.all(other => other.kind != :send or other.from >= @ended) {
      problems.push(:ended_too_early)
    }

    for problem in problems { bad.push(BadRecord { position, problem }) }
  }

  bad
}

// Whether a refusal's words are true of the record. Words that aren't listed here are taken as
// false.
fn World.bears_out(self, words: Str, position: Int) -> Bool {
  event = @events[position]
  received =
    @of(:delivery, event.message).filter(other => other.by == event.by and other.from <= event.from)
  match words {
    "it ends before it starts" => event.until < event.from
    "an earlier send of its message has another key" => @events[..position].any(
      other => other.kind == :send and other.message == event.message and other.key != event.key
    )
    "its message hadn't been delivered to that consumer" => received.is_empty()
    "not with that receipt" =>
      event.receipt is not none and received.all(other => other.receipt != event.receipt)
    "it names no partition" => event.partition is none
    "one consumer per partition is promised" => @promises.one_consumer_per_partition
    "no assignment names its partition" => assignments_for(event, @events).is_empty()
    "it lacks a partition or an offset" => event.partition is none or event.offset is none
    "the records include a commit" => @events.any(other => other.kind == :commit)
    "no send starts before the end that was given" =>
      not @events.any(other => other.kind == :send and other.from < @ended)
    else => false
  }
}

fn World.is_truthful(self, refusal: BadRecord) -> Bool {
  text = "{refusal}"
  reason = text.trim_prefix("can't audit record #{refusal.position}: ")
  reason.split_text(", or ")
    .any(choice => choice.split_text(", and ").all(words => @bears_out(words, refusal.position)))
}

test "a log is refused exactly when a record is bad, and the refusal names such a record" {
  set_time_limit(120s)
  var rng = random.new(2), seen = Map<Text, Int>()
  for turn in 0..7500 {
    var world = draw_world(edit rng)
    if turn % 3 == 0 { add_commits(edit world, edit rng) }
    for _ in 0..=rng.below(3) { spoil(edit world, edit rng) }
    rng.shuffle(edit world.events)

    bad = world.bad_records()
    _ = run(world.records(), world.promises, world.ended) catch refusal {
      expect bad.has(refusal)
      expect world.is_truthful(refusal)
      seen.increment(refusal.problem.name)
      continue
    }

    expect bad == []
    _ = compare(world)
    seen.increment("audited")
  }

  expect seen.size == Problem.all.size + 1 and seen.all((_, count) => count > 50)
}
