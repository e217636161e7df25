// Carries what `count` says of one life over to the whole log.
part of commits

proof fn acked_alike(life: Life, id: Str, records: [Record], delivery: Delivery, time: Moment) {
  require life.is_gathered_from(id, records), delivery.message == id
  claim was_acked_by(life, life.acks.size, copy_of(delivery), time)
    == rules.was_acked_by(records, delivery, time)

  prove every logged in life.acks {
    every index, other in life.deliveries {
      rules.confirms(records, logged.record, other.position)
        == (logged.record.answer == :accepted and life.is_delivery_for(logged.record, index))
    }
  }
}

proof fn leader_is_first(
  counted: Counted,
  life: Life,
  id: Str,
  records: [Record],
  covers: [Cover?],
) {
  require life.is_gathered_from(id, records), are_least(covers, records)
  require counted.leads(life, covers, life.deliveries.size)

  spec own = life.deliveries[counted.delivery]
  claim counted.cover.is_drawn_from(records)
  claim rules.is_first_to_cover(records, counted.cover.position, own.record)
  claim rules.is_latest_reached(records, records[counted.cover.position], own.position)
}

proof fn first_is_leader(
  position: Int,
  index: Int,
  life: Life,
  id: Str,
  records: [Record],
  covers: [Cover?],
) {
  require life.is_gathered_from(id, records), are_least(covers, records)
  require 0 <= index < life.deliveries.size
  require rules.is_first_to_cover(records, position, life.deliveries[index].record)
  require rules.is_latest_reached(records, records[position], life.deliveries[index].position)
  claim covers[life.deliveries[index].position] is some(cover)
    and cover.position == position
    and cover.is_drawn_from(records)
    and Counted { cover, delivery: index }.leads(life, covers, life.deliveries.size)
}

pub proof fn holds_of_log(
  commits: [Counted],
  life: Life,
  id: Str,
  records: [Record],
  covers: [Cover?],
) {
  require life.is_gathered_from(id, records), are_least(covers, records)
  require are_counted(commits, life, covers)
  claim are_all_of(commits, life, records)

  prove every counted in commits {
    counted.cover.is_drawn_from(records)
      and rules.acknowledges(
        records,
        counted.cover.position,
        life.deliveries[counted.delivery].position,
      )
  } by {
    leader_is_first(counted, life, id, records, covers)
    acked_alike(life, id, records, life.deliveries[counted.delivery].record, counted.cover.ended)
  }

  prove every index in 0..life.deliveries.size, position in 0..records.size {
    if rules.acknowledges(records, position, life.deliveries[index].position) {
      any counted in commits {
        counted.delivery == index and counted.cover.position == position
      }
    }
  } by {
    first_is_leader(position, index, life, id, records, covers)
  }
}
