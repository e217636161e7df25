// Carries what a life says of its message over to the whole log.
part of life

pub proof fn fate_is_right(
  life: Life,
  id: Str,
  records: [Record],
  promises: Promises,
  ended: Moment,
) {
  require life.describes(id, records)
  claim if life.fate(promises, ended) returns fate {
    fate == rules.fate_of(records, id, promises, ended)
  }

  claim rules.was_sent(records, id) == not life.sends.is_empty()
  claim rules.was_delivered(records, id) == not life.deliveries.is_empty()

  duplicates.holds_of_log(life, id, records, promises)
  phantom_is_right(life, id, records, promises)
}

pub proof fn phantom_is_right(life: Life, id: Str, records: [Record], promises: Promises) {
  require life.describes(id, records)
  claim (life.phantom_origin(promises) is not none) == rules.is_phantom(records, id, promises)
  claim if life.phantom_origin(promises) is some(origin) { origin == rules.origin_of(records, id) }
}
