// What a finding has to cite.
part of rules

pub spec fn names(record: Record, id: Str) -> Bool {
  match record {
    :send(send) => send.message == id
    :delivery(delivery) => delivery.message == id
    :ack(ack) => ack.message == id
    :assignment(_) => false
  }
}

pub spec fn start_of(record: Record) -> Moment {
  match record {
    :send(send) => send.started
    :delivery(delivery) => delivery.at
    :ack(ack) => ack.started
    :assignment(held) => held.from
  }
}

// Each entry is the record at its position, and they're in order of time.
pub spec fn quotes(entries: [Logged<Record>], records: [Record]) -> Bool {
  every j, entry in entries {
    0 <= entry.position < records.size
      and entry.record == records[entry.position]
      and every i in 0..j { start_of(entries[i].record) <= start_of(entry.record) }
  }
}

pub spec fn cites(entries: [Logged<Record>], position: Int) -> Bool {
  any entry in entries { entry.position == position }
}

// It has each record that names the message once, and no others.
pub spec fn is_history(entries: [Logged<Record>], records: [Record], id: Str) -> Bool {
  opaque
  quotes(entries, records)
    and (every position, record in records { cites(entries, position) == names(record, id) })
    and every j in 0..entries.size, i in 0..j { entries[i].position != entries[j].position }
}

pub spec fn is_shown(finding: Finding, records: [Record]) -> Bool {
  match finding.anomaly {
    :loss(id) | :duplicate(id, _) | :phantom(id, _) => is_history(finding.evidence, records, id)
    else => true
  }
}
