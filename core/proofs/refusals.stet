// The terms of this module's inner claims.
part of refusals

spec fn contradicts(life: Life, position: Int, problem: Problem) -> Bool {
  match problem {
    :key_changed => any logged in life.sends {
      logged.position == position and logged.record.key != life.sends[0].record.key
    }
    :ack_without_delivery => any logged in life.acks {
      logged.position == position and not life.has_delivery_for(logged.record)
    }
    else => false
  }
}

spec fn is_contradicted(records: [Record], position: Int, problem: Problem) -> Bool {
  0 <= position < records.size and match problem {
    :key_changed => rules.changes_key(records, position)
    :ack_without_delivery => rules.is_stray_ack(records, records[position])
    else => false
  }
}
