// Finds the times at which a consumer's places show no order.
import ./records { Record }
import ./rules

// A consumer, and a time by its clock.
pub type Tick = (Text, Moment)

// The ticks in which a place comes twice. Each has several batches, and the log can't show which
// came first, or which of them a delivery was in.
pub fn mixed_ticks(records: [Record]) -> Set<Tick> {
  claim are_mixed_ticks(result, records)

  var taken = Set<(Text, Moment, Int)>(), mixed = Set<Tick>()
  for position, record in records {
    invariant every consumer: Text, at: Moment, place: Int {
      taken.has((consumer, at, place))
        == any earlier in 0..position { rules.is_placed(records[earlier], consumer, at, place) }
    }

    invariant every consumer: Text, at: Moment {
      mixed.has((consumer, at))
        == any earlier in 0..position { rules.reuses_place(records, earlier, consumer, at) }
    }

    :delivery(delivery) = record else continue
    if not taken.add((delivery.consumer, delivery.at, delivery.place_in_batch)) {
      mixed.add((delivery.consumer, delivery.at))
    }
  }

  mixed
}

pub spec fn are_mixed_ticks(ticks: Set<Tick>, records: [Record]) -> Bool {
  every consumer: Text, at: Moment {
    ticks.has((consumer, at)) == rules.repeats_a_place(records, consumer, at)
  }
}
