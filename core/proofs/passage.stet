// Carries what a passage says of one life over to the whole log.
part of passage

proof fn later_copy_alike(life: Life, id: Str, records: [Record], promises: Promises) {
  require life.describes(id, records)
  claim may_drop_first_copy(life, promises) == rules.may_be_later_copy(records, id, promises)
}

pub proof fn summary_holds_of_log(
  passage: Passage,
  life: Life,
  mixed: Set<ConsumerTime>,
  records: [Record],
  promises: Promises,
) {
  require life.describes(passage.id, records), are_mixed_times(mixed, records)
  require passage.summarizes(life, mixed, promises)
  claim passage.is_drawn_from(records, promises)
  claim passage.is_exact(records, promises)

  phantom_is_right(life, passage.id, records, promises)
  later_copy_alike(life, passage.id, records, promises)
}

pub proof fn overtaking_is_real(
  first: Passage,
  second: Passage,
  accepted: Mark,
  evidence: [Logged<Record>],
  records: [Record],
  promises: Promises,
) {
  require first.is_drawn_from(records, promises), second.is_drawn_from(records, promises)
  require first.acceptances.has(accepted), second.overtakes(first, accepted, promises)
  require rules.quotes(evidence, records), evidence.size == 4
  require rules.cites(evidence, accepted.position)
  require rules.cites(evidence, second.offered.position)
  require rules.cites(evidence, second.received.position),
    rules.cites(evidence, first.received.position)
  claim rules.was_overtaken(records, first.id, second.id, promises)
  claim rules.shows_overtaking(evidence, records, first.id, second.id, promises)
}

pub proof fn judged_life_has_order(life: Life, id: Str, records: [Record], promises: Promises) {
  require life.describes(id, records)
  claim if is_judged_for_order(records, id, promises) { has_order(life, promises) }
}

pub proof fn plain_overtaking_is_seen(
  first: Passage,
  second: Passage,
  records: [Record],
  promises: Promises,
) {
  require first.is_drawn_from(records, promises), second.is_drawn_from(records, promises)
  require first.is_exact(records, promises), second.is_exact(records, promises)
  require rules.was_plainly_overtaken(records, first.id, second.id, promises)
  claim second.is_ahead_of(first, promises)
}
