// What the queue promises, and how much slack it's given.

pub type Allowance = Duration where it >= 0s

pub table Guarantee | may_lose: Bool {
  at_most_once      | true
  at_least_once     | false
  exactly_once      | false
}

// When the queue is done with a message. If that's once it's `acknowledged`, then until that time
// the queue may deliver it again, and has to if it isn't to be lost.
pub type Completion = delivered | acknowledged

pub data Promises {
  delivery: Guarantee,
  done_when: Completion,

  // How long a message may go unseen before it's missed. Allow for the queue's backlog, and for its
  // redelivery timeout.
  grace: Allowance,

  // The most by which the clocks of two producers or consumers may differ.
  clock_skew: Allowance = 0s,
}
