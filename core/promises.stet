// What the queue promises, and how much slack it's given.

pub type Allowance = Duration where it >= 0s

pub table Guarantee | may_lose: Bool {
  at_most_once      | true
  at_least_once     | false
  exactly_once      | false
}

pub data Promises {
  delivery: Guarantee,

  // How long a message may wait in the queue before it's missed.
  grace: Allowance,

  // The most by which the clocks of two producers or consumers may differ.
  clock_skew: Allowance = 0s,
}
