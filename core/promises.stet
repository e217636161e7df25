// What the queue promises, and how much slack it's given.

pub type Allowance = Duration where it >= 0s

pub table Guarantee | may_lose: Bool | may_repeat: Bool {
  at_most_once      | true           | false
  at_least_once     | false          | true
  exactly_once      | false          | false
}

// When the queue is done with a message. If that's once it's `acknowledged`, then until that time
// the queue may deliver it again, and has to if it isn't to be lost.
pub type Completion = delivered | acknowledged

pub data Promises {
  delivery: Guarantee,
  done_when: Completion,

  // The queue keeps one copy of a message, however often it's sent.
  deduplicates_sends: Bool = false,

  // Messages that share a key are first delivered in the order that they were sent.
  order_within_key: Bool = false,

  // Each producer waits for the answer to one send before it starts another. So a send that starts
  // just as the same producer's accepted send ends came after it, unless both took no time.
  producers_wait: Bool = false,

  // A partition is assigned to one consumer at a time, and only that one gets its messages.
  one_consumer_per_partition: Bool = false,

  // How long a consumer may keep a partition once another has it, and how long after giving it up
  // it may receive messages that were on their way.
  handover: Allowance = 0s,

  // How long a message may go unseen before it's missed. Allow for the queue's backlog, and for its
  // redelivery timeout.
  grace: Allowance,

  // The most by which the clocks of two producers or consumers may differ. Where they differ, or
  // count in different ticks, it has to include the coarsest tick, even on one machine.
  clock_skew: Allowance = 0s,

  // The longest that a delivery takes from leaving the queue to being logged. It bears on
  // duplicates and order alone, so allow for it in `handover` and `grace` too.
  transit: Allowance = 0s,
}

// Whether one time is earlier than another, whatever the clocks' skew. A tie shows nothing.
pub fn Promises.is_surely_before(self, first: Moment, second: Moment, is_one_clock: Bool) -> Bool {
  second - first > (if is_one_clock { 0s } else { @clock_skew })
}

// How far apart two consumers' deliveries have to be to show which left the queue first.
pub fn Promises.delivery_margin(self) -> Allowance { @clock_skew + @transit }
