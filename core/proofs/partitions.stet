// The terms of this module's claims, and why what's true of the tenures is true of the log.
part of partitions

spec fn is_sound(finding: Finding, records: [Record], promises: Promises, ended: Moment) -> Bool {
  opaque
  finding.anomaly is :shared_partition(_, _, _) | :wrong_consumer(_, _, _)
    and rules.is_justified(finding.anomaly, records, promises, ended)
    and rules.is_shown(finding, records, promises, ended)
}

// These are the leaders of the first `count` tenures.
spec fn Leaders.lead(self, tenures: [Tenure], count: Int) -> Bool {
  0 <= @first < count <= tenures.size
    and (if @second is some(second) {
      0 <= second < count and tenures[second].consumer != tenures[@first].consumer
    })
    and every index in 0..count {
      tenures[index].until <= tenures[@first].until
        and if tenures[index].consumer != tenures[@first].consumer {
          @second is some(second) and tenures[index].until <= tenures[second].until
        }
    }
}

spec fn Tenure.entitles(self, delivery: Delivery, promises: Promises) -> Bool {
  @consumer == delivery.consumer
    and @from.micros() <= delivery.at.micros() + promises.clock_skew.micros()
    and not rules.outlasts(delivery.at, @until, promises)
}

spec fn Tenure.clashes(self, later: Tenure, promises: Promises) -> Bool {
  @consumer != later.consumer
    and @from <= later.from
    and rules.outlasts(@until, later.from, promises)
    and rules.outlasts(later.until, @from, promises)
}

// Of the first `count` tenures, each that clashes with an earlier one is reported.
spec fn reports_clashes(
  findings: [Finding],
  name: Str,
  tenures: [Tenure],
  count: Int,
  promises: Promises,
) -> Bool {
  count <= tenures.size and every j in 0..count, i in 0..j {
    if tenures[i].clashes(tenures[j], promises) {
      rules.reports_newcomer(findings, name, tenures[j].consumer)
    }
  }
}

// It has the latest of the late deliveries among the first `count` records.
spec fn are_latest(late: LateDeliveries, records: [Record], count: Int, ended: Moment) -> Bool {
  0 <= count <= records.size
    and (every names, last in late {
      records.get(last.position) is some(:delivery(delivery))
        and delivery.consumer == names.0
        and delivery.partition == some(names.1)
        and delivery.at == last.at
    })
    and every position in 0..count {
      if records[position] is :delivery(delivery)
          and delivery.partition is some(name)
          and delivery.at > ended {
        late.get((delivery.consumer, name)) is some(last) and delivery.at <= last.at
      }
    }
}

spec fn Tenure.ends_as(self, held: Assignment, records: [Record], ended: Moment) -> Bool {
  if held.until is some(until) { return @until == until and @prolonged_by is none }
  (every record in records {
    if record is :delivery(delivery) and rules.is_served_by(held, delivery) {
      delivery.at <= @until
    }
  })
    and if @prolonged_by is some(position) {
      records.get(position) is some(:delivery(delivery))
        and rules.is_served_by(held, delivery)
        and delivery.at == @until
        and @until > max(ended, held.from)
    } else {
      @until == max(ended, held.from)
    }
}

// They're the partition's assignments among the first `count` records.
spec fn are_all_of(
  tenures: [Tenure],
  name: Str,
  records: [Record],
  count: Int,
  ended: Moment,
) -> Bool {
  0 <= count <= records.size
    and (every tenure in tenures {
      0 <= tenure.position < count
        and records[tenure.position] is :assignment(held)
        and held.partition == name
        and held.consumer == tenure.consumer
        and held.from == tenure.from
        and tenure.ends_as(held, records, ended)
    })
    and every position in 0..count {
      if records[position] is :assignment(held) and held.partition == name {
        any tenure in tenures { tenure.position == position }
      }
    }
}

spec fn describe_all(partitions: Map<Text, Partition>, records: [Record], ended: Moment) -> Bool {
  (every name: Text { partitions.has(name) == rules.was_assigned(records, name) })
    and every name, partition in partitions {
      are_all_of(partition.everyone.tenures, name, records, records.size, ended)
    }
}

proof fn entitled_alike(
  tenures: [Tenure],
  name: Text,
  delivery: Delivery,
  records: [Record],
  promises: Promises,
  ended: Moment,
) {
  require are_all_of(tenures, name, records, records.size, ended)
  require records.has(:delivery(delivery)), delivery.partition == some(name)
  claim (any tenure in tenures { tenure.entitles(delivery, promises) })
    == any record in records { rules.entitles(record, delivery, promises) }
}

proof fn clashes_alike(
  findings: [Finding],
  partitions: Map<Text, Partition>,
  records: [Record],
  promises: Promises,
  ended: Moment,
) {
  require describe_all(partitions, records, ended)
  require every name, partition in partitions {
    reports_clashes(
      findings, name, partition.everyone.tenures, partition.everyone.tenures.size, promises,
    )
  }

  claim rules.reports_every_clash(findings, records, promises, ended)

  prove every record in records {
    if record is :assignment(held) { partitions.has(held.partition) }
  }
}
