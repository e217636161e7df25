// Gathers the lemmas that take `audit` from its modules' claims to its own.
part of rules

// For a log that isn't refused, what the rules imply of every message.
pub proof fn do_no_harm(records: [Record], promises: Promises, ended: Moment) {
  require every record in records {
    not runs_backward(record) and not is_stray_ack(records, record)
  }

  claim every id: Text {
    if has_vanished(records, id, promises, ended) { fate_of(records, id, promises, ended) == :lost }
  }

  claim every id: Text {
    if has_two_receipts(records, id) { is_repeated(records, id, promises) }
  } by {
    two_receipts_are_a_repeat(records, id, promises)
  }

  claim every id: Text {
    is_fair_to_commits(fate_of(records, id, promises, ended), records, id, promises)
  } by {
    table_is_fair_to_commits(records, id, promises, ended)
  }

  claim every id: Text {
    if is_replayed(records, id, promises)
        or arrives_unacked_after_any_commit(records, id, promises) {
      is_justified(:duplicate(id, :redelivered), records, promises, ended)
        or is_justified(:phantom(id, origin_of(records, id)), records, promises, ended)
    }
  } by {
    replay_is_blamed(records, id, promises, ended)
  }

  claim every first: Text, second: Text {
    if was_overtaken(records, first, second, promises) {
      not may_be_sent_in_reverse(records, first, second)
        and not may_be_received_in_order(records, first, second)
    }
  } by {
    // One lemma is for the producer, and the other for the consumer.
    overtaken_was_sent_first(records, first, second, promises)
    overtaken_arrived_last(records, first, second, promises)
  }
}

// A report's messages agree with the log and with its findings.
pub proof fn messages_agree(
  messages: [Message],
  findings: [Finding],
  records: [Record],
  promises: Promises,
  ended: Moment,
) {
  require classifies_once(messages, records)
  require every message in messages {
    message.fate == fate_of(records, message.id, promises, ended)
  }

  require every finding in findings { is_justified(finding.anomaly, records, promises, ended) }
  require reports_every_verdict(findings, records, promises, ended)
  claim if not messages.is_empty() {
    any record in records { record is :send(_) }
  } by {
    prove was_sent(records, messages[0].id)
  }

  claim every message in messages { matches_findings(message, findings) } by {
    fate_matches_findings(message, findings, records, promises, ended)
  }
}
