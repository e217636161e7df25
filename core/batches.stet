// Finds the times at which a consumer's places show no order.
import ./records { Record }
import ./rules

// A consumer, and a time by its clock.
pub type ConsumerTime = (Text, Moment)

// The times at which a consumer used one place twice. Each has several batches, and the log can't
// show which came first, or which of them a delivery was in.
pub fn mixed_times(records: [Record]) -> Set<ConsumerTime> {
  claim are_mixed_times(result, records)

  var taken = Set<(Text, Moment, Int)>(), mixed = Set<ConsumerTime>()
  for position, record in records {
    invariant every consumer: Text, at: Moment, place: Int {
      taken.has((consumer, at, place))
        == any earlier in 0..position { rules.is_placed(records[earlier], consumer, at, place) }
    }

    invariant every consumer: Text, at: Moment {
      mixed.has((consumer, at))
        == any earlier in 0..position { rules.reuses_place(records, earlier, consumer, at) }
    }

    :delivery(delivery) = record else continue
    if not taken.add((delivery.consumer, delivery.at, delivery.place_in_batch)) {
      mixed.add((delivery.consumer, delivery.at))
    }
  }

  mixed
}

pub spec fn are_mixed_times(times: Set<ConsumerTime>, records: [Record]) -> Bool {
  every consumer: Text, at: Moment {
    times.has((consumer, at)) == rules.repeats_a_place(records, consumer, at)
  }
}
