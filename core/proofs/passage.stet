// Carries what a passage says of one life over to the whole log.
part of passage

proof fn later_copy_alike(life: Life, id: Str, records: [Record], promises: Promises) {
  require life.describes(id, records)
  claim may_drop_first_copy(life, promises) == rules.may_be_later_copy(records, id, promises)

  two_pass(life.sends, send => send.record.answer != :refused)
}

proof fn two_pass<T: Exact>(items: [T], passes: fn(T) -> Bool) {
  claim (items.count(passes) > 1)
    == any j in 0..items.size, i in 0..j { passes(items[i]) and passes(items[j]) }
}

pub proof fn summary_holds_of_log(
  passage: Passage,
  life: Life,
  records: [Record],
  promises: Promises,
) {
  require life.describes(passage.id, records), passage.summarizes(life, promises)
  claim passage.is_drawn_from(records, promises)
  claim passage.is_exact(records, promises)
  claim passage.offered.place_in_batch == 0

  phantom_is_right(life, passage.id, records, promises)
  later_copy_alike(life, passage.id, records, promises)
}

pub proof fn overtaking_is_real(
  first: Passage,
  second: Passage,
  evidence: [Logged<Record>],
  records: [Record],
  promises: Promises,
) {
  require first.is_drawn_from(records, promises), second.is_drawn_from(records, promises)
  require second.overtakes(first, promises)
  require rules.quotes(evidence, records), evidence.size == 4
  require first.accepted is some(accepted) and rules.cites(evidence, accepted.position)
  require rules.cites(evidence, second.offered.position)
  require rules.cites(evidence, second.received.position),
    rules.cites(evidence, first.received.position)
  claim rules.was_overtaken(records, first.id, second.id, promises)
  claim rules.shows_overtaking(evidence, records, first.id, second.id, promises)

  prove first.accepted is some(mark)
    and records.get(mark.position) is some(:send(send))
    and send.message == first.id
    and rules.is_sent_ahead(records, send, second.id, promises)
  prove records.get(second.received.position) is some(:delivery(delivery))
    and delivery.message == second.id
    and rules.is_received_ahead(records, delivery, first.id, promises)
}

pub proof fn overtaking_has_order(life: Life, id: Str, records: [Record], promises: Promises) {
  require life.describes(id, records)
  claim if is_judged_for_order(records, id, promises) { has_order(life, promises) }

  phantom_is_right(life, id, records, promises)
}

pub proof fn plain_overtaking_is_seen(
  first: Passage,
  second: Passage,
  records: [Record],
  promises: Promises,
) {
  require first.is_drawn_from(records, promises), second.is_drawn_from(records, promises)
  require first.is_exact(records, promises), second.is_exact(records, promises)
  require rules.was_plainly_overtaken(records, first.id, second.id, promises)
  claim second.overtakes(first, promises)

  prove rules.was_overtaken(records, first.id, second.id, promises)
  prove first.key == second.key
  prove first.accepted is some(accepted) and accepted.precedes(second.offered, promises)
  prove second.received.precedes(first.received, promises)
}
