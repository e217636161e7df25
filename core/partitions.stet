// Checks that a partition has one consumer at a time, and that only that one gets its messages.
import ./promises { Promises }
import ./records { Assignment, Delivery, Logged, Record, cite }
import ./report { Anomaly, Finding }
import ./rules

part proofs/partitions

// An assignment, with an end even if it was never given up.
data Tenure {
  position: Int,
  consumer: Text,
  from: Moment,
  until: Moment,
  prolonged_by: Int? = none,  // The position of the late delivery that `until` is taken from.
}

data Arrival { position: Int, at: Moment }

// For each consumer and partition, the last delivery that came after the test ended, if any did.
type LateDeliveries = Map<(Text, Text), Arrival>

// Of some tenures, the index of the last to end, and of the last to end of another consumer's.
data Leaders { first: Int, second: Int? }

// Tenures in the order that they began. `leaders[i]` is of `tenures[..=i]`.
type Timeline { tenures: List<Tenure>, leaders: List<Leaders> }
  claim @leaders.size == @tenures.size
    and every index, best in @leaders { best.lead(@tenures, index + 1) }
  claim every j in 0..@tenures.size, i in 0..j { @tenures[i].from <= @tenures[j].from }

type Partition { everyone: Timeline, by_consumer: Map<Text, Timeline> }
  claim every consumer, own in @by_consumer {
    every tenure in own.tenures {
      tenure.consumer == consumer and @everyone.tenures.has(tenure)
    }
  }
  claim every tenure in @everyone.tenures {
    @by_consumer.get(tenure.consumer) is some(own) and own.tenures.has(tenure)
  }

pub fn find(records: [Record], promises: Promises, ended: Moment) -> List<Finding> {
  proved require promises.one_consumer_per_partition
  proved require every record in records {
    not rules.lacks_partition(record) and not rules.has_unknown_partition(records, record)
  }

  claim every finding in result { is_sound(finding, records, promises, ended) }
  claim rules.reports_every_trespass(result, records, promises)
  claim rules.reports_every_clash(result, records, promises, ended)

  partitions = gather(records, ended)
  find_shared(partitions, records, promises, ended)
    + find_trespasses(partitions, records, promises, ended)
}

fn find_shared(
  partitions: Map<Text, Partition>,
  records: [Record],
  promises: Promises,
  ended: Moment,
) -> List<Finding> {
  proved require promises.one_consumer_per_partition and describe_all(partitions, records, ended)
  claim every finding in result { is_sound(finding, records, promises, ended) }
  claim rules.reports_every_clash(result, records, promises, ended)

  var findings = List<Finding>()
  for name, partition in partitions {
    invariant every other, done in partitions {
      _rest.has(other)
        or reports_clashes(
          findings, other, done.everyone.tenures, done.everyone.tenures.size, promises,
        )
    }

    invariant every finding in findings { is_sound(finding, records, promises, ended) }

    spec before = findings
    for index, tenure in partition.everyone.tenures {
      invariant before.is_prefix_of(findings)
      invariant reports_clashes(findings, name, partition.everyone.tenures, index, promises)
      invariant every finding in findings { is_sound(finding, records, promises, ended) }

      rival = partition.everyone.earlier_rival(index, promises) else continue
      finding = Finding {
        anomaly: :shared_partition(name, rival.consumer, tenure.consumer),
        evidence: cite(records, rival.shown_by() + tenure.shown_by()),
      }

      prove rules.are_rivals(
        records[rival.position],
        records[tenure.position],
        finding.anomaly,
        records,
        promises,
        ended,
      )
      prove is_sound(finding, records, promises, ended)
      findings.push(finding)
    }
  }

  proof clashes_alike(findings, partitions, records, promises, ended)
  findings
}

fn find_trespasses(
  partitions: Map<Text, Partition>,
  records: [Record],
  promises: Promises,
  ended: Moment,
) -> List<Finding> {
  proved require promises.one_consumer_per_partition and describe_all(partitions, records, ended)
  proved require every record in records {
    not rules.lacks_partition(record) and not rules.has_unknown_partition(records, record)
  }

  claim every finding in result { is_sound(finding, records, promises, ended) }
  claim rules.reports_every_trespass(result, records, promises)

  var findings = List<Finding>()
  for position, record in records {
    invariant every earlier in 0..position, anomaly: Anomaly {
      if rules.is_trespass(records[earlier], anomaly, records, promises) {
        rules.reports(findings, anomaly)
      }
    }

    invariant every finding in findings { is_sound(finding, records, promises, ended) }

    :delivery(delivery) = record else continue
    name = delivery.partition else panic("check_partitions refuses a delivery without one")
    partition = partitions[name]
    proof entitled_alike(partition.everyone.tenures, name, delivery, records, promises, ended)
    tenures = partition.shows_trespass(delivery, promises) else continue
    finding = Finding {
      anomaly: :wrong_consumer(delivery.message, name, delivery.consumer),
      evidence: cite(records, tenures + [position]),
    }

    prove rules.is_trespass(record, finding.anomaly, records, promises)
    prove is_sound(finding, records, promises, ended)
    findings.push(finding)
  }

  findings
}

fn gather(records: [Record], ended: Moment) -> Map<Text, Partition> {
  claim describe_all(result, records, ended)

  tenures = tenures_in(records, ended)
  var partitions = Map<Text, Partition>()
  for name, held in tenures {
    invariant every other: Text {
      partitions.has(other) == (tenures.has(other) and not _rest.has(other))
    }

    invariant every other, partition in partitions {
      are_all_of(partition.everyone.tenures, other, records, records.size, ended)
    }

    partitions[name] = Partition(held)
  }

  partitions
}

fn tenures_in(records: [Record], ended: Moment) -> Map<Text, List<Tenure>> {
  claim every name: Text { result.has(name) == rules.was_assigned(records, name) }
  claim every name, held in result { are_all_of(held, name, records, records.size, ended) }

  late = late_deliveries(records, ended)
  var tenures = Map<Text, List<Tenure>>()
  for position, record in records {
    invariant every name: Text {
      tenures.has(name) == rules.was_assigned(records[..position], name)
    }

    invariant every name, held in tenures { are_all_of(held, name, records, position, ended) }

    :assignment(held) = record else continue
    tenure = Tenure(position, held, late, ended)
    prove tenure.ends_as(held, records, ended)
    tenures.get_or_insert(held.partition, []).push(tenure)
  }

  tenures
}

fn late_deliveries(records: [Record], ended: Moment) -> LateDeliveries {
  claim are_latest(result, records, records.size, ended)

  var late: LateDeliveries = Map()
  for position, record in records {
    invariant are_latest(late, records, position, ended)

    :delivery(Delivery { consumer, partition, at, .. }) = record else continue
    if at <= ended { continue }
    edit latest = late.get_or_insert((consumer, partition else continue), Arrival { position, at })
    if at > latest.at { latest = Arrival { position, at } }
  }

  late
}

// A consumer that never gave a partition up stopped at the end, unless it went on getting that
// partition's messages. What others did after the end says nothing about it.
fn Tenure.new(position: Int, held: Assignment, late: LateDeliveries, ended: Moment) -> Tenure {
  Assignment { consumer, partition, from, until } = held
  tenure = Tenure { position, consumer, from, until: until else max(ended, from) }
  if until is none and late.get((consumer, partition)) is some(last) and last.at > tenure.until {
    return Tenure { ..tenure, until: last.at, prolonged_by: last.position }
  }

  tenure
}

// The positions of the records that show how long it lasted.
fn Tenure.shown_by(self) -> List<Int> {
  if @prolonged_by is some(delivery) { [@position, delivery] } else { [@position] }
}

fn Partition.new(held: [Tenure]) -> Partition {
  claim is_permutation(result.everyone.tenures, held)

  groups = held.group_by(tenure => tenure.consumer)
  var by_consumer = Map<Text, Timeline>()
  for consumer, own in groups {
    invariant every other: Text {
      by_consumer.has(other) == (groups.has(other) and not _rest.has(other))
    }

    invariant every other, timeline in by_consumer {
      is_permutation(timeline.tenures, groups[other])
    }

    by_consumer[consumer] = Timeline(own)
  }

  Partition { everyone: Timeline(held), by_consumer }
}

// If the delivery's consumer didn't hold this partition, returns the positions of the assignment
// that it had last and of the one that another consumer had then, where there are any.
fn Partition.shows_trespass(self, delivery: Delivery, promises: Promises) -> List<Int>? {
  claim (result is none) == any tenure in @everyone.tenures { tenure.entitles(delivery, promises) }
  claim if result is some(shown_by) {
    every position in shown_by {
      any tenure in @everyone.tenures { tenure.position == position }
    }
  }

  var shown_by = List<Int>()
  if @by_consumer.get(delivery.consumer) is some(own)
      and own.last_to_end(own.begun_by(delivery.at + promises.clock_skew)) is some(tenure) {
    if not outlasts_handover(delivery.at, tenure.until, promises) { return none }
    shown_by.push(tenure.position)
  }

  if @everyone.last_to_end(@everyone.begun_by(delivery.at)) is some(holder)
      and holder.until >= delivery.at {
    shown_by.push(holder.position)
  }

  shown_by
}

fn Timeline.new(held: [Tenure]) -> Timeline {
  claim is_permutation(result.tenures, held)

  tenures = held.sorted_by(tenure => (tenure.from, tenure.consumer[..], tenure.until))
  var leaders = List<Leaders>(), best = Leaders { first: 0, second: none }
  for index, tenure in tenures {
    invariant leaders.size == index
      and every at, earlier in leaders { earlier.lead(tenures, at + 1) }
    invariant if index == 0 {
      best == Leaders { first: 0, second: none }
    } else {
      best.lead(tenures, index)
    }

    is_rival = tenure.consumer != tenures[best.first].consumer
    if tenure.until > tenures[best.first].until {
      best = Leaders { first: index, second: if is_rival { best.first } else { best.second } }
    } else if is_rival and tenure.until >= tenures[best.second else index].until {
      best.second = index
    }

    leaders.push(best)
  }

  Timeline { tenures, leaders }
}

fn Timeline.begun_by(self, time: Moment) -> Int {
  claim 0 <= result <= @tenures.size
  claim every index, tenure in @tenures { (tenure.from <= time) == (index < result) }

  @tenures.partition_point(tenure => tenure.from <= time)
}

// Of the first `count` tenures, the last to end.
fn Timeline.last_to_end(self, count: Int, except_consumer: Str? = none) -> read Tenure? {
  claim if result is some(last) {
    last.consumer != except_consumer and any index in 0..count { @tenures[index] == last }
  }

  claim every index in 0..count {
    if @tenures[index].consumer != except_consumer {
      result is some(last) and @tenures[index].until <= last.until
    }
  }

  best = try @leaders[..count].last()
  @tenures[
    if @tenures[best.first].consumer == except_consumer { try best.second } else { best.first }
  ]
}

// An earlier tenure of another consumer's, such that neither was handed over to the other.
fn Timeline.earlier_rival(self, index: Int, promises: Promises) -> read Tenure? {
  claim if result is some(rival) {
    @tenures.has(rival) and rival.clashes(@tenures[index], promises)
  }

  claim every other in 0..index {
    if @tenures[other].clashes(@tenures[index], promises) { result is not none }
  }

  tenure = @tenures[index]
  count = @tenures[..index].partition_point(
    other => outlasts_handover(tenure.until, other.from, promises)
  )
  rival = try @last_to_end(count, except_consumer: tenure.consumer)
  if outlasts_handover(rival.until, tenure.from, promises) { rival } else { none }
}

fn outlasts_handover(time: Moment, handed_over: Moment, promises: Promises) -> Bool {
  claim result == rules.outlasts(time, handed_over, promises)

  time - handed_over > promises.handover + promises.clock_skew
}
