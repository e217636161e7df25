// What follows from the rules alone.
part of rules

pub proof fn table_is_fair(records: [Record], id: Str, promises: Promises, ended: Moment) {
  claim is_fair(fate_of(records, id, promises, ended), records, id, promises, ended)

  repeats_are_consumed(records, id, promises)
}

pub proof fn repeats_are_consumed(records: [Record], id: Str, promises: Promises) {
  claim if is_repeated(records, id, promises) { is_consumed(records, id, promises) }
}

// Each of the two acks confirms a delivery with its own receipt, and one of those came first.
proof fn two_receipts_are_a_repeat(records: [Record], id: Str, promises: Promises) {
  require every record in records { not is_stray_ack(records, record) }
  claim if has_two_receipts(records, id) { is_repeated(records, id, promises) }

  prove every record in records {
    if record is :ack(ack) and ack.answer == :accepted {
      any position in 0..records.size { confirms(records, ack, position) }
    }
  } by {
    if record is :ack(ack) { some_delivery_is_latest(records, ack, records.size) }
  }

  prove every earlier in 0..records.size, later in 0..records.size {
    if arrives_before(records, earlier, later)
        and is_finished(records, earlier, promises)
        and is_finished(records, later, promises) {
      copies_used(records, later, promises) > 0
    }
  }
}

proof fn some_delivery_is_latest(records: [Record], ack: Ack, count: Int) {
  require count >= 0
  claim if any position in 0..count { could_refer_to(records, ack, position) } {
    any position in 0..count {
      could_refer_to(records, ack, position) and every other in 0..count {
        if could_refer_to(records, ack, other) { not arrives_before(records, position, other) }
      }
    }
  }

  decreases count

  if count > 0 { some_delivery_is_latest(records, ack, count - 1) }
}

proof fn fate_matches_findings(
  message: Message,
  findings: [Finding],
  records: [Record],
  promises: Promises,
  ended: Moment,
) {
  require message.fate == fate_of(records, message.id, promises, ended)
  require every finding in findings { is_justified(finding.anomaly, records, promises, ended) }
  require reports_every_verdict(findings, records, promises, ended)
  claim matches_findings(message, findings)

  table_is_fair(records, message.id, promises, ended)
}

pub proof fn verdicts_stay_single(verdicts: [Finding], others: [Finding], all: [Finding]) {
  require repeats_no_verdict(verdicts),
    every finding in others { verdict_on(finding.anomaly) is none }
  require is_permutation(all, verdicts + others)
  claim repeats_no_verdict(all)
}

proof fn overtaken_was_sent_first(records: [Record], first: Str, second: Str, promises: Promises) {
  require every record in records { not runs_backward(record) }
  require was_overtaken(records, first, second, promises)
  claim not may_be_sent_in_reverse(records, first, second)
}

proof fn overtaken_arrived_last(records: [Record], first: Str, second: Str, promises: Promises) {
  require was_overtaken(records, first, second, promises)
  claim not may_be_received_in_order(records, first, second)
}

// `producers_wait` changes no fate, and the grounds for no finding but an overtaking. Those it only
// adds to.
pub proof fn waiting_only_adds_overtakings(
  records: [Record],
  id: Str,
  anomaly: Anomaly,
  promises: Promises,
  ended: Moment,
) {
  spec waiting = Promises { ..promises, producers_wait: true }

  claim fate_of(records, id, waiting, ended) == fate_of(records, id, promises, ended)
  claim if is_justified(anomaly, records, promises, ended) {
    is_justified(anomaly, records, waiting, ended)
  }

  claim if is_justified(anomaly, records, waiting, ended) and anomaly is not :overtaking(_, _) {
    is_justified(anomaly, records, promises, ended)
  }

  prove every position in 0..records.size {
    copies_used(records, position, waiting) == copies_used(records, position, promises)
  } by {
    waiting_uses_no_copy(records, position, promises)
  }

  prove every delivery: Delivery {
    copies_sent(records, delivery, waiting) == copies_sent(records, delivery, promises)
  } by {
    waiting_sends_no_copy(records, delivery, promises)
  }
}

proof fn waiting_uses_no_copy(records: [Record], position: Int, promises: Promises) {
  claim copies_used(records, position, Promises { ..promises, producers_wait: true })
    == copies_used(records, position, promises)
}

proof fn waiting_sends_no_copy(records: [Record], delivery: Delivery, promises: Promises) {
  claim copies_sent(records, delivery, Promises { ..promises, producers_wait: true })
    == copies_sent(records, delivery, promises)
}
