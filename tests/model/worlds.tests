// A log and its promises, in the plain form that the slow model reads. Times are in milliseconds.
import queueaudit { Answer, Promises, Record }
import ../helpers { ack, assign, commit, deliver, send }

pub type Kind = send | delivery | ack | assignment | commit

// Any record. A delivery's `from` and `until` are the same.
pub data Event {
  kind: Kind,
  message: Text,
  key: Text?,
  by: Text,
  from: Int,
  until: Int,
  answer: Answer,
  place: Int,
  partition: Text?,
  receipt: Text?,
  offset: Int? = none,
  is_open: Bool,  // It's an assignment that was never given up, and `until` is unused.
}

pub data World {
  events: List<Event>,
  promises: Promises,
  skew: Int,
  transit: Int,
  grace: Int,
  handover: Int,
  ended: Int,
}

pub fn World.records(self) -> List<Record> { @events.map(event => event.record()) }

pub fn Event.record(self) -> Record {
  match @kind {
    :send => send(@message, @from, @until, @answer, @key, @by)
    :delivery => deliver(@message, @from, @by, @place, @partition, @receipt, @offset)
    :ack => ack(@message, @from, @until, @answer, @by, @receipt)
    :assignment => assign(
      @by,
      @from,
      if @is_open { none } else { @until },
      @partition else panic("it was drawn with one"),
    )
    :commit => commit(
      @offset else panic("it was drawn with one"),
      @from,
      @until,
      @answer,
      @by,
      @partition else panic("it was drawn with one"),
    )
  }
}

pub fn World.of(self, kind: Kind, id: Str) -> List<Event> {
  @events.filter(event => event.kind == kind and event.message == id)
}

pub fn World.live_sends(self, id: Str) -> List<Event> {
  @of(:send, id).filter(event => event.answer != :refused)
}

pub fn World.key(self, id: Str) -> Text? { (try @of(:send, id).first()).key }

pub fn World.indexes(self) -> List<Int> { List.filled_by(@events.size, index => index) }

// The index of the delivery that an ack is of.
pub fn acknowledged(events: [Event], reply: Event) -> Int? {
  var latest: Int? = none
  for index, event in events {
    best = events[latest else index]
    if event.kind == :delivery
        and event.message == reply.message
        and event.by == reply.by
        and event.from <= reply.from
        and (reply.receipt is none or event.receipt == reply.receipt)
        and (event.from, event.place) >= (best.from, best.place) {
      latest = index
    }
  }

  latest
}

pub fn assignments_for(delivery: Event, events: [Event]) -> List<Event> {
  events.filter(event => event.kind == :assignment and event.partition == delivery.partition)
}
