// Checks that a partition has one consumer at a time, and that only that one gets its messages.
import ./promises { Promises }
import ./records { Assignment, BadRecord, Delivery, Logged, Record, cite }
import ./report { Finding }
import ./rules

// An assignment, with an end even if it was never given up.
data Tenure { position: Int, consumer: Text, from: Moment, until: Moment }

// Of some tenures, the index of the last to end, and of the last to end of another consumer's.
data Leaders { first: Int, second: Int? }

// Tenures in the order that they began. `leaders[i]` is of `tenures[..=i]`.
type Timeline { tenures: List<Tenure>, leaders: List<Leaders> }

type Partition { everyone: Timeline, by_consumer: Map<Text, Timeline> }

pub fn find(records: [Record], promises: Promises, ended: Moment) -> List<Finding> {
  proved require promises.one_consumer_per_partition
  claim if fails BadRecord { position, problem } {
    rules.has_problem(records, position, problem, promises)
  }

  claim if succeeds {
    every record in records {
      not rules.lacks_partition(record) and not rules.has_unknown_partition(records, record)
    }
  }

  claim if succeeds {
    every finding in result {
      finding.anomaly is :shared_partition(_, _, _) | :wrong_consumer(_, _, _)
    }
  }

  partitions = gather(records, ended)
  var findings = List<Finding>()
  for name, partition in partitions {
    for index, tenure in partition.everyone.tenures {
      rival = partition.everyone.earlier_rival(index, promises) else continue
      findings.push(Finding {
        anomaly: :shared_partition(name, rival.consumer, tenure.consumer),
        evidence: cite(records, [rival.position, tenure.position]),
      })
    }
  }

  for position, record in records {
    :delivery(delivery) = record else continue
    name = delivery.partition else fail BadRecord { position, problem: :no_partition }
    partition = partitions.get(name)
      else fail BadRecord { position, problem: :partition_never_assigned }
    tenures = partition.shows_trespass(delivery, promises) else continue
    findings.push(Finding {
      anomaly: :wrong_consumer(delivery.message, name, delivery.consumer),
      evidence: cite(records, tenures + [position]),
    })
  }

  findings
}

// A send or an ack may time out long after the consumers have stopped, so it doesn't count.
fn last_listening(records: [Record], ended: Moment) -> Moment {
  var latest = ended
  for record in records {
    if record is :delivery(_) | :assignment(_) { latest = max(latest, record.end()) }
  }

  latest
}

fn gather(records: [Record], ended: Moment) -> Map<Text, Partition> {
  claim every name: Text { result.has(name) == rules.was_assigned(records, name) }

  horizon = last_listening(records, ended)
  var tenures = Map<Text, List<Tenure>>()
  for position, record in records {
    invariant every name: Text {
      tenures.has(name) == rules.was_assigned(records[..position], name)
    }

    :assignment(Assignment { consumer, partition, from, until }) = record else continue
    tenures.get_or_insert(partition, [])
      .push(Tenure { position, consumer, from, until: until else horizon })
  }

  var partitions = Map<Text, Partition>()
  for name, held in tenures {
    var by_consumer = Map<Text, Timeline>()
    for consumer, own in held.group_by(tenure => tenure.consumer) {
      by_consumer[consumer] = Timeline(own)
    }

    partitions[name] = Partition { everyone: Timeline(held), by_consumer }
  }

  partitions
}

// If the delivery's consumer didn't hold this partition, returns the positions of the assignment
// that it had last and of the one that another consumer had then, where there are any.
fn Partition.shows_trespass(self, delivery: Delivery, promises: Promises) -> List<Int>? {
  var shown_by = List<Int>()
  if @by_consumer.get(delivery.consumer) is some(own)
      and own.last_to_end(own.begun_by(delivery.at + promises.clock_skew)) is some(tenure) {
    if not outlasts_handover(delivery.at, tenure.until, promises) { return none }
    shown_by.push(tenure.position)
  }

  if @everyone.last_to_end(@everyone.begun_by(delivery.at)) is some(holder)
      and holder.until >= delivery.at {
    shown_by.push(holder.position)
  }

  shown_by
}

fn Timeline.new(held: [Tenure]) -> Timeline {
  tenures = held.sorted_by(tenure => (tenure.from, tenure.consumer[..], tenure.until))
  var leaders = List<Leaders>(), best = Leaders { first: 0, second: none }
  for index, tenure in tenures {
    is_rival = tenure.consumer != tenures[best.first].consumer
    if tenure.until > tenures[best.first].until {
      best = Leaders { first: index, second: if is_rival { best.first } else { best.second } }
    } else if is_rival and tenure.until >= tenures[best.second else index].until {
      best.second = index
    }

    leaders.push(best)
  }

  Timeline { tenures, leaders }
}

fn Timeline.begun_by(self, time: Moment) -> Int {
  @tenures.partition_point(tenure => tenure.from <= time)
}

// Of the first `count` tenures, the last to end.
fn Timeline.last_to_end(self, count: Int, except_consumer: Str? = none) -> read Tenure? {
  best = try @leaders[..count].last()
  @tenures[
    if @tenures[best.first].consumer == except_consumer { try best.second } else { best.first }
  ]
}

// An earlier tenure of another consumer's, such that neither was handed over to the other.
fn Timeline.earlier_rival(self, index: Int, promises: Promises) -> read Tenure? {
  tenure = @tenures[index]
  count = @tenures[..index].partition_point(
    other => outlasts_handover(tenure.until, other.from, promises)
  )
  rival = try @last_to_end(count, except_consumer: tenure.consumer)
  if outlasts_handover(rival.until, tenure.from, promises) { rival } else { none }
}

fn outlasts_handover(time: Moment, handed_over: Moment, promises: Promises) -> Bool {
  time - handed_over > promises.handover + promises.clock_skew
}
