// What an audit returns.
import ./duplicates { Cause }
import ./escapes { escape_controls }
import ./life { Fate, Origin }
import ./promises { Promises }
import ./records { Logged, Record }
import ./rules

// A message that was sent, with all of its records in order of time.
pub data Message { id: Text, fate: Fate, history: List<Logged<Record>> }

pub type Anomaly =
  | loss(message: Text)
  | duplicate(message: Text, cause: Cause)
  | overtaking(overtaken: Text, by: Text)
  | phantom(message: Text, origin: Origin)
  | shared_partition(partition: Text, holder: Text, newcomer: Text)
  | wrong_consumer(message: Text, partition: Text, consumer: Text)

pub data Finding { anomaly: Anomaly, evidence: List<Logged<Record>> }

pub data Report {
  messages: List<Message>,
  violations: List<Finding>,  // These break a promise.
  tolerated: List<Finding>,   // These happened too, but the queue never promised otherwise.
}

pub fn Anomaly.breaks(self, promises: Promises) -> Bool {
  claim result == rules.is_forbidden(self, promises)

  match self {
    :loss(_) => not promises.delivery.may_lose
    :duplicate(_, :redelivered) => not promises.delivery.may_repeat
    :duplicate(_, :resent) => not promises.delivery.may_repeat and promises.deduplicates_sends
    :overtaking(_, _) => promises.order_within_key
    :phantom(_, _) => true
    :shared_partition(_, _, _) | :wrong_consumer(_, _, _) => promises.one_consumer_per_partition
  }
}

// Whether no promise was shown to be broken. Pending messages may yet break one.
pub fn Report.is_clean(self) -> Bool { @violations.is_empty() }

pub fn Report.count(self, fate: Fate) -> Int { @messages.count(message => message.fate == fate) }

// Looks through all the messages, and returns none if this one was never sent.
pub fn Report.message(self, id: Str) -> read Message? {
  @messages.first_where(message => message.id == id)
}

pub Anomaly is Shown {
  fn text(self) -> Text {
    line = match self {
      :loss(id) => "{id} was lost"
      :duplicate(id, :resent) => "{id} was duplicated, which its producer's retry may explain"
      :duplicate(id, :redelivered) => "{id} was duplicated by the queue"
      :overtaking(first, second) => "{first} was overtaken by {second}"
      :phantom(id, :never_sent) => "{id} was delivered but never sent"
      :phantom(id, :refused) => "{id} was delivered though the queue refused it"
      :phantom(id, :not_yet_sent) => "{id} was delivered before it was sent"
      :shared_partition(name, holder, newcomer) => "{holder} and {newcomer} held {name} at once"
      :wrong_consumer(id, name, consumer) => "{consumer} received {id} without holding {name}"
    }

    escape_controls(line)
  }
}

// The anomaly, and then a line for each record that shows it.
pub Finding is Shown {
  fn text(self) -> Text {
    var text = "{@anomaly}"
    for entry in @evidence {
      text.add("\n  #{entry.position} {entry.record.start()} {entry.record}")
    }

    text
  }
}

// The totals, and then each violation.
pub Report is Shown {
  fn text(self) -> Text {
    var text = "{@messages.size.with_noun("message", "messages")} sent"
    for fate in Fate.all {
      if @count(fate) > 0 { text.add(", {@count(fate).with_commas()} {fate}") }
    }

    text.add("\n{@violations.size.with_noun("violation", "violations")}")
    text.add(", {@tolerated.size.with_commas()} tolerated")
    for finding in @violations { text.add("\n\n{finding}") }
    text
  }
}
