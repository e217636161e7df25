// The records of a stress test, as its producers and consumers logged them.
import json { Json }
import ./escapes { escape_controls }
import ./rules

part record_text

// What the queue answered. A timeout, a broken connection or a crash is `unknown`, since the
// request may or may not have taken effect, and may yet.
pub type Answer = accepted | refused | unknown

// One attempt to send a message. A retry is another Send with the same `message`.
pub data Send {
  message: Text,
  producer: Text,
  key: Text? = none,
  started: Moment,
  ended: Moment,  // When the answer came, or the producer gave up.
  answer: Answer,
}

// A consumer received a message.
pub data Delivery {
  message: Text,
  consumer: Text,
  at: Moment,
  partition: Text? = none,  // Needed with commits, and to audit one consumer per partition.
  place_in_batch: Int = 0,  // Orders one consumer's deliveries at one time, if no place repeats.
  receipt: Text? = none,    // The queue's tag for this delivery, which an ack repeats.
  offset: Int? = none,      // Where the message is in its partition. Needed with commits.
}

// One attempt to acknowledge the consumer's latest delivery of a message, or with a `receipt`, the
// latest that had it. A negative acknowledgment, which hands the message back, is `refused`.
pub data Ack {
  message: Text,
  consumer: Text,
  started: Moment,
  ended: Moment,
  answer: Answer,
  receipt: Text? = none,
}

// One attempt to commit an offset, which covers all that the consumer has read before it in that
// partition.
pub data Commit {
  consumer: Text,
  partition: Text,
  offset: Int,  // That of the next message to read.
  started: Moment,
  ended: Moment,
  answer: Answer,
}

// A consumer held a partition. `until` is when it gave the partition up or crashed, or none if it
// held it to the end.
pub data Assignment { consumer: Text, partition: Text, from: Moment, until: Moment? = none }

pub type Record =
  | send(Send)
  | delivery(Delivery)
  | ack(Ack)
  | assignment(Assignment)
  | commit(Commit)

// In JSON, "type" names the case, and times are in RFC 3339.
pub Record is Json { tag = :member("type") }

// A record, and its position in the list that was audited, counted from 0.
pub data Logged<T: Owned> { position: Int, record: T }

pub fn Send.may_have_landed(self) -> Bool { @answer != :refused }

pub fn Record.message(self) -> Str? {
  match self {
    :send(send) => send.message
    :delivery(delivery) => delivery.message
    :ack(ack) => ack.message
    :assignment(_) | :commit(_) => none
  }
}

pub fn Record.start(self) -> Moment {
  match self {
    :send(send) => send.started
    :delivery(delivery) => delivery.at
    :ack(ack) => ack.started
    :assignment(assignment) => assignment.from
    :commit(commit) => commit.started
  }
}

pub fn Record.end(self) -> Moment {
  match self {
    :send(send) => send.ended
    :delivery(delivery) => delivery.at
    :ack(ack) => ack.ended
    :assignment(assignment) => assignment.until else assignment.from
    :commit(commit) => commit.ended
  }
}

pub fn has_commits(records: [Record]) -> Bool { records.any(record => record is :commit(_)) }

pub fn positions<T: Owned>(entries: [Logged<T>]) -> List<Int> {
  entries.map(entry => entry.position)
}

// Copies the records at these positions, in order of time.
pub fn cite(records: [Record], cited: [Int]) -> List<Logged<Record>> {
  claim rules.quotes(result, records)
  claim result.size == cited.size
  claim every position in cited { rules.cites(result, position) }
  claim every entry in result { cited.has(entry.position) }
  claim if every j in 0..cited.size, i in 0..j { cited[i] != cited[j] } {
    every j in 0..result.size, i in 0..j { result[i].position != result[j].position }
  }

  in_order = cited.sorted_by(position => (records[position].start(), position))
  in_order.map(position => Logged { position, record: records[position] })
}
