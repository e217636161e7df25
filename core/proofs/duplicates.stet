// Carries what this module says of one life over to the whole log.
part of duplicates

// Counting over distinct positions is counting over the log, if they include all that pass.
proof fn count_by_position<T: Exact>(
  entries: [T],
  position: fn(T) -> Int,
  size: Int,
  passes: fn(Int) -> Bool,
) {
  require size >= 0, every entry in entries { 0 <= position(entry) < size }
  require every j in 0..entries.size, i in 0..j { position(entries[i]) != position(entries[j]) }
  claim entries.count(entry => passes(position(entry))) == range_list(0, size)
    .count(at => passes(at) and any entry in entries { position(entry) == at })
  decreases entries.size

  if entries.last() is some(last) {
    rest = entries[..entries.size - 1]
    count_by_position(rest, position, size, passes)
    count_differs_at(
      range_list(0, size),
      position(last),
      at => passes(at) and any entry in entries { position(entry) == at },
      at => passes(at) and any entry in rest { position(entry) == at },
    )
  }
}

proof fn finished_alike(life: Life, id: Str, records: [Record], index: Int, promises: Promises) {
  require life.describes(id, records), 0 <= index < life.deliveries.size
  claim is_finished(life, index, promises)
    == rules.is_finished(records, life.deliveries[index].position, promises)
  claim every later in life.deliveries {
    was_confirmed_before(life, index, later.record, promises) == rules.was_confirmed_before(
      records,
      life.deliveries[index].position,
      later.record,
      promises,
    )
  }
}

proof fn repeats_alike(
  life: Life,
  id: Str,
  records: [Record],
  earlier: Int,
  later: Int,
  promises: Promises,
) {
  require life.describes(id, records),
    0 <= earlier < life.deliveries.size,
    0 <= later < life.deliveries.size
  claim (earlier < later and is_repeat_of(life, earlier, later, promises)) == rules.is_repeat_of(
    records,
    life.deliveries[earlier].position,
    life.deliveries[later].position,
    promises,
  )

  finished_alike(life, id, records, earlier, promises)
  finished_alike(life, id, records, later, promises)
}

proof fn used_alike(life: Life, id: Str, records: [Record], later: Int, promises: Promises) {
  require life.describes(id, records), 0 <= later < life.deliveries.size
  claim copies_used(life, later, promises)
    == rules.copies_used(records, life.deliveries[later].position, promises)

  position = life.deliveries[later].position
  indexes = range_list(0, later)
  prove every earlier in 0..life.deliveries.size {
    (earlier < later and is_repeat_of(life, earlier, later, promises))
      == rules.is_repeat_of(records, life.deliveries[earlier].position, position, promises)
  } by {
    repeats_alike(life, id, records, earlier, later, promises)
  }

  count_by_position(
    life.deliveries,
    logged => logged.position,
    records.size,
    at => rules.is_repeat_of(records, at, position, promises),
  )
  prove copies_used(life, later, promises) == life.deliveries.count(
    logged => rules.is_repeat_of(records, logged.position, position, promises)
  )
  prove every at in 0..records.size {
    if rules.is_repeat_of(records, at, position, promises) {
      any logged in life.deliveries { logged.position == at }
    }
  }
}

proof fn sent_alike(
  life: Life,
  id: Str,
  records: [Record],
  delivery: Delivery,
  promises: Promises,
) {
  require life.describes(id, records), delivery.message == id
  claim copies_sent(life, delivery, promises) == rules.copies_sent(records, delivery, promises)

  count_by_position(
    life.sends,
    logged => logged.position,
    records.size,
    at => 0 <= at < records.size and rules.could_supply(records[at], delivery, promises),
  )
}

proof fn replayed_alike(life: Life, id: Str, records: [Record], promises: Promises) {
  require life.describes(id, records)
  claim is_replayed(life, promises) == rules.is_replayed(records, id, promises)

  prove every earlier, first in life.deliveries {
    every later, second in life.deliveries {
      is_replay_of(life, earlier, later, promises)
        == rules.is_replay_of(records, first.position, second.position, promises)
    }
  }
}

pub proof fn holds_of_log(life: Life, id: Str, records: [Record], promises: Promises) {
  require life.describes(id, records)
  claim is_repeated(life, promises) == rules.is_repeated(records, id, promises)
  claim is_redelivered(life, promises) == rules.is_redelivered(records, id, promises)

  replayed_alike(life, id, records, promises)
  prove every index, logged in life.deliveries {
    copies_used(life, index, promises) == rules.copies_used(records, logged.position, promises)
      and copies_sent(life, logged.record, promises)
        == rules.copies_sent(records, logged.record, promises)
  } by {
    used_alike(life, id, records, index, promises)
    sent_alike(life, id, records, logged.record, promises)
  }
}
