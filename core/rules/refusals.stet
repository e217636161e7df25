// What makes a record bad.
part of rules

pub spec fn has_problem(
  records: [Record],
  position: Int,
  problem: Problem,
  promises: Promises,
  ended: Moment,
) -> Bool {
  0 <= position < records.size and match problem {
    :ends_before_start => runs_backward(records[position])
    :key_changed => changes_key(records, position)
    :ack_without_delivery => is_stray_ack(records, records[position])
    :no_partition => promises.one_consumer_per_partition and lacks_partition(records[position])
    :partition_never_assigned =>
      promises.one_consumer_per_partition and has_unknown_partition(records, records[position])
    :no_offset => needs_offset(records, records[position])
    :ended_too_early => is_first_send(records, position) and not has_send_before(records, ended)
  }
}

pub spec fn runs_backward(record: Record) -> Bool {
  match record {
    :send(send) => send.ended < send.started
    :delivery(_) => false
    :ack(ack) => ack.ended < ack.started
    :assignment(held) => held.until is some(until) and until < held.from
    :commit(commit) => commit.ended < commit.started
  }
}

pub spec fn changes_key(records: [Record], position: Int) -> Bool {
  0 <= position < records.size and records[position] is :send(send) and any earlier in 0..position {
    records[earlier] is :send(other) and other.message == send.message and other.key != send.key
  }
}

pub spec fn is_stray_ack(records: [Record], record: Record) -> Bool {
  record is :ack(ack) and not any other in records {
    other is :delivery(delivery)
      and delivery.message == ack.message
      and delivery.consumer == ack.consumer
      and delivery.at <= ack.started
      and (ack.receipt is none or delivery.receipt == ack.receipt)
  }
}

pub spec fn needs_offset(records: [Record], record: Record) -> Bool {
  record is :delivery(delivery)
    and (delivery.partition is none or delivery.offset is none)
    and any other in records { other is :commit(_) }
}

pub spec fn is_first_send(records: [Record], position: Int) -> Bool {
  0 <= position < records.size
    and records[position] is :send(_)
    and every earlier in 0..position { records[earlier] is not :send(_) }
}

pub spec fn has_send_before(records: [Record], time: Moment) -> Bool {
  any record in records { record is :send(send) and send.started < time }
}

pub spec fn lacks_partition(record: Record) -> Bool {
  record is :delivery(delivery) and delivery.partition is none
}

pub spec fn has_unknown_partition(records: [Record], record: Record) -> Bool {
  record is :delivery(delivery)
    and delivery.partition is some(name)
    and not was_assigned(records, name)
}

pub spec fn was_assigned(records: [Record], partition: Str) -> Bool {
  any record in records { record is :assignment(held) and held.partition == partition }
}
