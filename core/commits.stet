// Decides which commit counts for each copy of a message, and which delivery it acknowledges.
import ./covers { Cover }
import ./life { Life }
import ./records { Delivery }

// A commit that counts, and the index in a life's `deliveries` of the one that it acknowledges.
pub data Counted { cover: Cover, delivery: Int }

// A partition and an offset, which tell one copy of a message from another.
type Place = (Text?, Int?)

// `covers` has the least cover of the delivery at each position.
pub fn count(life: Life, covers: [Cover?]) -> List<Counted> {
  var by_copy = least_by_copy(life, covers)
  for logged in life.acks {
    ack = logged.record
    if ack.answer != :accepted { continue }
    index = life.delivery_for(ack) else panic("reconstruct refuses an ack that has no delivery")
    place = place_of(life.deliveries[index].record)
    if by_copy.get(place) is some(counted) and ack.ended <= counted.cover.ended {
      _ = by_copy.swap_remove(place)
    }
  }

  by_copy.values()
}

// A copy's least cover is the least for each delivery that it covers, so the last delivery that has
// it is the one that it acknowledges.
fn least_by_copy(life: Life, covers: [Cover?]) -> Map<Place, Counted> {
  var by_copy = Map<Place, Counted>()
  for index, logged in life.deliveries {
    counted = Counted { cover: covers[logged.position] else continue, delivery: index }
    edit least = by_copy.get_or_insert(place_of(logged.record), counted)
    if counted.cover <= least.cover { least = counted }
  }

  by_copy
}

fn place_of(delivery: Delivery) -> Place { (delivery.partition, delivery.offset) }
