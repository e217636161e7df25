// Gathers each message's records, and decides what became of it.
import ./promises { Promises }
import ./records { Delivery, Logged, Record, Send, positions }

// A sent message's final classification.
pub type Fate =
  | delivered
  | lost       // The queue accepted it, and its grace period passed.
  | pending    // It's still within its grace period.
  | uncertain  // Its grace period passed, but the queue never said that it had accepted it.
  | refused    // The queue refused every send, and didn't deliver it.

// The records that name one message, in the order that they were given.
pub data Life { sends: List<Logged<Send>> = [], deliveries: List<Logged<Delivery>> = [] }

pub fn reconstruct(records: [Record]) -> Map<Text, Life> {
  var lives = Map<Text, Life>()
  for position, record in records {
    match record {
      :send(send) => {
        lives.get_or_insert(send.message, Life {}).sends.push(Logged { position, record: send })
      }
      :delivery(delivery) => {
        edit life = lives.get_or_insert(delivery.message, Life {})
        life.deliveries.push(Logged { position, record: delivery })
      }
    }
  }

  lives
}

pub fn Life.positions(self) -> List<Int> { positions(@sends) + positions(@deliveries) }

pub fn Life.fate(self, promises: Promises, ended: Moment) -> Fate {
  if not @deliveries.is_empty() { return :delivered }
  if not @sends.any(send => send.record.may_have_landed()) { return :refused }
  if @is_within_grace(promises, ended) { return :pending }
  if @sends.any(send => send.record.answer == :accepted) { :lost } else { :uncertain }
}

// The grace period starts again with each send that may have landed.
fn Life.is_within_grace(self, promises: Promises, ended: Moment) -> Bool {
  wait = promises.grace + promises.clock_skew
  @sends.any(send => send.record.may_have_landed() and ended - send.record.ended <= wait)
}
