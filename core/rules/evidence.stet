// What a finding has to cite.
part of rules

pub spec fn names(record: Record, id: Str) -> Bool {
  match record {
    :send(send) => send.message == id
    :delivery(delivery) => delivery.message == id
    :ack(ack) => ack.message == id
    :assignment(_) | :commit(_) => false
  }
}

pub spec fn start_of(record: Record) -> Moment {
  match record {
    :send(send) => send.started
    :delivery(delivery) => delivery.at
    :ack(ack) => ack.started
    :assignment(held) => held.from
    :commit(commit) => commit.started
  }
}

// Each entry is the record at its position, and they're in order of time.
pub spec fn quotes(entries: [Logged<Record>], records: [Record]) -> Bool {
  every j, entry in entries {
    0 <= entry.position < records.size
      and entry.record == records[entry.position]
      and every i in 0..j { start_of(entries[i].record) <= start_of(entry.record) }
  }
}

pub spec fn cites(entries: [Logged<Record>], position: Int) -> Bool {
  any entry in entries { entry.position == position }
}

// It has each record that names the message and each commit that counts for it, once, and no
// others.
pub spec fn is_history(entries: [Logged<Record>], records: [Record], id: Str) -> Bool {
  opaque
  quotes(entries, records)
    and (every position, record in records {
      cites(entries, position) == (names(record, id) or counts_for(records, position, id))
    })
    and every j in 0..entries.size, i in 0..j { entries[i].position != entries[j].position }
}

// A send and a delivery of each message, in the one order and then in the other.
pub spec fn shows_overtaking(
  entries: [Logged<Record>],
  records: [Record],
  first: Str,
  second: Str,
  promises: Promises,
) -> Bool {
  opaque
  quotes(entries, records)
    and entries.size == 4
    and (any entry in entries {
      entry.record is :send(send)
        and send.message == first
        and is_sent_ahead(records, send, second, promises)
    })
    and (any entry in entries { may_land(entry.record, second) })
    and (any entry in entries {
      entry.record is :delivery(delivery)
        and delivery.message == second
        and is_received_ahead(records, delivery, first, promises)
    })
    and any entry in entries {
      entry.record is :delivery(delivery) and delivery.message == first
    }
}

// Two assignments that clash on this evidence alone, whatever else is in the log. Any other entry
// is a delivery to one of the two after the end.
pub spec fn shows_sharing(
  entries: [Logged<Record>],
  anomaly: Anomaly,
  promises: Promises,
  ended: Moment,
) -> Bool {
  shown = entries.map(entry => entry.record)
  entries.size <= 4 and any first in entries, second in entries {
    are_rivals(first.record, second.record, anomaly, shown, promises, ended)
      and every other in entries {
        other.position == first.position
          or other.position == second.position
          or prolongs(other.record, first.record, ended)
          or prolongs(other.record, second.record, ended)
      }
  }
}

pub spec fn prolongs(record: Record, assignment: Record, ended: Moment) -> Bool {
  record is :delivery(delivery)
    and assignment is :assignment(held)
    and held.until is none
    and is_served_by(held, delivery)
    and delivery.at > ended
}

pub spec fn is_shown(
  finding: Finding,
  records: [Record],
  promises: Promises,
  ended: Moment,
) -> Bool {
  match finding.anomaly {
    :loss(id) | :duplicate(id, _) | :phantom(id, _) => is_history(finding.evidence, records, id)
    :overtaking(first, second) =>
      shows_overtaking(finding.evidence, records, first, second, promises)
    :shared_partition(_, _, _) => quotes(finding.evidence, records)
      and shows_sharing(finding.evidence, finding.anomaly, promises, ended)
    :wrong_consumer(_, partition, _) => quotes(finding.evidence, records)
      and any entry in finding.evidence {
        is_trespass(entry.record, finding.anomaly, records, promises)
          and every other in finding.evidence {
            other.position == entry.position
              or (other.record is :assignment(held) and held.partition == partition)
          }
      }
  }
}
