# queueaudit: Lost, Doubled or Reordered

A Stet package that audits the records of a stress test against what a message queue promises. It
returns losses, duplicates, overtakings and messages from nowhere, each with the records that show
it. It allows for timed-out sends, redelivery, consumer handovers, clock skew and messages in flight.

Add it with `stet add PATH/TO/THIS/FOLDER local/queueaudit`, and then:

```stet
import local/queueaudit { Delivery, Promises, Record, Send }

fn at(ms: Int) -> Moment { Moment.from_ms(ms) }

fn main() {
  records: List<Record> = [
    :send(Send { message: "a", producer: "p", started: at(0), ended: at(4), answer: :accepted }),
    :send(Send { message: "b", producer: "p", started: at(5), ended: at(9), answer: :accepted }),
    :send(Send { message: "c", producer: "p", started: at(10), ended: at(99), answer: :unknown }),
    :delivery(Delivery { message: "b", consumer: "c1", at: at(20) }),
  ]

  promises = Promises { delivery: :at_least_once, done_when: :delivered, grace: 30s }
  report = queueaudit.audit(records, promises, ended: at(60_000))
  Console.print("{report}")
}
```

```text
3 messages sent, 1 delivered, 1 lost, 1 uncertain
1 violation, 0 tolerated

a was lost
  #0 1970-01-01T00:00:00.000Z p sent a: accepted after 4ms
```

`ended` is the time at which the consumers stopped listening, and not the test's length. One that's
too early leaves losses pending, and the report may then be clean.

[demo/main.stet](demo/main.stet) audits a log in JSON Lines, with keys, acknowledgments and a
handover. 400,000 records take about half a second, with acks or with commits. But the time can grow
with the square of one message's deliveries, so 100,000 of those may take minutes.

## Records
They may come in any order. An `answer` is `:accepted`, `:refused` or, for a timeout or a crash,
`:unknown`. Producers and consumers are named, and one name stands for one clock.

| Record | Fields | |
|-|-|-|
| `Send` | `message`, `producer`, `key?`, `started`, `ended`, `answer` | A retry is another Send of the same message. |
| `Delivery` | `message`, `consumer`, `at`, `partition?`, `place_in_batch?`, `receipt?`, `offset?` | Equal times show no order, so number each consumer's deliveries with `place_in_batch`, and let the places run on from batch to batch. A delivery with no place has place 0. `receipt` is the queue's tag for the delivery, and `offset` is the message's place in its partition. |
| `Ack` | `message`, `consumer`, `started`, `ended`, `answer`, `receipt?` | It's of that consumer's latest delivery of the message, at or before `started`. With a `receipt`, it's of the latest that had that receipt, so receipts may be reused. A negative acknowledgment is `:refused`. |
| `Commit` | `consumer`, `partition`, `offset`, `started`, `ended`, `answer` | `offset` is that of the next message to read. See Commits, below. |
| `Assignment` | `consumer`, `partition`, `from`, `until?` | `until` is when it gave the partition up, or crashed. Log a renewed lease as one assignment. |

If you do number each batch from 0, log the whole batch with one time. Otherwise the end of one batch
may share a time with the start of the next, and seem to have come after it.

`audit` fails with a `BadRecord`, which has the record's `position` and the `problem`, if a record
ends before it starts, a message changes its key, or an ack follows no delivery to its consumer
(with its receipt, if it has one). If one consumer per partition is promised, each delivery must
name a partition that some assignment does. Once the list has a commit, each delivery must have a
partition and an offset, or the problem is `:no_offset`. If the list has sends, and none of them,
refused or not, starts before `ended`, it fails at the first send in the list with
`:ended_too_early`. There's no allowance for skew in that.

## Commits
If your consumers commit offsets, give each delivery its partition and offset, log each commit as it
happens, and audit with `done_when: :acknowledged`. A commit that covers nothing is no error.

```stet
records: List<Record> = [
  :send(Send { message: "a", producer: "p", started: at(0), ended: at(1), answer: :accepted }),
  :send(Send { message: "b", producer: "p", started: at(2), ended: at(3), answer: :accepted }),
  :delivery(Delivery { message: "a", consumer: "c", at: at(10), partition: "x", offset: 0 }),
  :delivery(Delivery { message: "b", consumer: "c", at: at(10), partition: "x", offset: 1 }),
  :commit(Commit {
    consumer: "c",
    partition: "x",
    offset: 2,  // The next to read, so this covers both.
    started: at(20),
    ended: at(21),
    answer: :accepted,
  }),
]

promises = Promises { delivery: :exactly_once, done_when: :acknowledged, grace: 1s }
```

In JSON, its `type` is `commit`. A *copy* is one message at one partition and offset. A replay
delivers the same copy again, and a producer's retry may make another.

1. A commit *covers* each copy in its partition, with a lower offset than its own, that its own
   consumer received at or before its start. A refused commit covers nothing.
2. Only one commit *counts* for a copy: the accepted one that ended first or, if none was accepted,
   the timed-out one that did. A tie goes to the first in the list. Even that one doesn't count if an
   accepted ack of a delivery of that copy ended no later.
3. A commit that counts is as good as an ack, with its answer and times, of its consumer's latest
   delivery of that copy at or before its start. What's said of acks below goes for it too. So a
   replay after an accepted commit is a duplicate, and so are two copies with accepted commits. No
   retry excuses such a replay, since a retry's copy would have another offset.
4. It's in the history of each message that it counts for, once. It's in no other history, and
   prolongs no other message's grace.
5. Offsets and commits have no bearing on order, or on who holds a partition.

There are two limits:

- **A lower commit takes nothing back,** so a replay after a deliberate rewind is a duplicate.
- **Two consumers that both commit one copy** don't make a duplicate by that alone. It looks just
  like a consumer that got its partition back.

## Promises
| Field | Default | Meaning |
|-|-|-|
| `delivery` | | `:at_least_once` forbids losses, `:at_most_once` duplicates, and `:exactly_once` both. A duplicate that a retry explains is tolerated, unless `deduplicates_sends` is set. |
| `done_when` | | `:delivered`, or `:acknowledged` if the queue redelivers until it gets an ack. Then a redelivery before the ack is no duplicate, and a message that's neither acknowledged nor redelivered is lost. |
| `grace` | | How long a message may go unseen. Allow for the backlog and the redelivery timeout. |
| `deduplicates_sends` | `false` | A producer's retry makes no second copy, so it excuses no duplicate. |
| `order_within_key` | `false` | Messages with one key are first delivered in the order that they were sent. |
| `producers_wait` | `false` | Each producer waits for the answer to one send before it starts another. Set it if yours send back to back. |
| `one_consumer_per_partition` | `false` | One consumer holds a partition at a time, and only that one gets its messages. |
| `handover` | `0s` | How long a consumer may keep a partition once another has taken it, and how long after giving it up it may still get a message. |
| `clock_skew` | `0s` | The most by which two clocks may differ, as they're logged. Where clocks differ, or count in different ticks, it has to include the coarsest tick, even on one machine. |
| `transit` | `0s` | The longest that a delivery takes from leaving the queue to being logged. |

The audit can't know how a clock rounds. If a producer logs microseconds and a consumer milliseconds,
a message that's sent at 10.3 ms and received at 10.7 is logged at 10, and seems to come before it
was sent. So that needs a `clock_skew` of 1 ms, or 1.3 ms if the clocks may also be 0.3 ms apart.

A redelivery that's logged within `transit` of an accepted ack's end may have left before it, so
it's no duplicate unless its own ack is accepted too. Two consumers' deliveries show no order unless
they're more than `transit` apart. Between two consumers, the skew is added to both. `transit` has no
bearing on grace, phantoms or partitions, so allow for it in `grace` and `handover` too.

A send that starts at the very time that another ended usually shows no order. With
`producers_wait`, it counts as sent after an accepted send by the same producer, so 0 to 5 ms comes
before 5 to 9 ms. Between two producers, a tie still shows nothing. A retried message has to have
all of its sends, refused ones aside, come after the other was accepted. The setting bears only on
overtakings.

## The report
`report.messages` has each sent message's `id`, `history` and `fate`. `report.message(id)` searches
that list for one, and `report.count(fate)` counts them. The first fate that fits is the one that's
given:

| Fate | |
|-|-|
| `:phantom` | It was delivered, though every send was refused or hadn't yet begun. |
| `:duplicated` | It arrived again after the queue should have been done with it. |
| `:delivered` | It arrived, and was acknowledged if it had to be. An ack that timed out will do. |
| `:refused` | The queue refused every send. |
| `:pending` | It's still within its grace period. |
| `:lost` | The queue accepted a send of it. |
| `:uncertain` | The queue never said that it had accepted it. |

`report.violations` has the findings that break a promise, and `report.is_clean()` says that there
are none. `report.tolerated` has the rest, such as duplicates under at-least-once. A finding has its
`evidence`, a list of records with their positions in your list, and an `anomaly`:

- `:loss(message)`
- `:duplicate(message, cause)`, where the cause is `:resent` by the producer or `:redelivered`
- `:overtaking(overtaken, by)`
- `:phantom(message, origin)`, where the origin is `:never_sent`, `:refused` or `:not_yet_sent`
- `:shared_partition(partition, holder, newcomer)`
- `:wrong_consumer(message, partition, consumer)`

In the text of a report, a finding, an anomaly or a record, a control character in a name is shown
as an escape, such as `\n` or `\u{1b}`. Fields and JSON keep names as they were given.

## What it won't find
- **Two copies in one batch, without receipts.** Under `done_when: :acknowledged`, acks without
  receipts can't show that two copies reached one consumer before it acknowledged either, since both
  are taken to be of the latest. Nor can acks of two copies that had the same receipt. If your queue
  gives none, audit again with `done_when: :delivered`, which counts every redelivery too.
- **What your `done_when` doesn't ask for.** Under `:delivered`, a message that's never acknowledged
  isn't lost. Under `:acknowledged`, a redelivery before the ack isn't a duplicate.
- **A duplicate that a producer's retry may explain** is only tolerated, even under exactly-once,
  unless `deduplicates_sends` is set. That includes one that only acks show, whatever its offsets.
  A retry doesn't explain a copy that's delivered after an accepted commit that counts for it or,
  under `done_when: :delivered`, one that's delivered twice with the same partition and offset.
- **The loss of a timed-out send.** It's `uncertain`, even if it was delivered and then never
  acknowledged.
- **A loss after an ack that timed out.** That ack counts, even if the message was then redelivered,
  handed back and never seen again.
- **The order of a producer's overlapping sends.** It isn't judged, and they're no error, even with
  `producers_wait`.
- **The order of two sends that both take no time,** at one instant, such as two from 5 to 5 ms.
  Even a producer that waits may have made either first. If many of yours do, log finer times, and
  if any clock stays coarser, include its tick in `clock_skew`.
- **The order of batches that share a time.** If two of a consumer's deliveries have the same time
  and the same place, none of its deliveries at that time shows order against another, whatever
  their messages, keys or partitions. That's so if it logs two batches with one time, and numbers
  each from 0. Let the places run on instead.
- **Two other kinds of overtaking.** One is a close call, within the skew (plus `transit`, for
  deliveries), where several clocks logged a message's sends or its deliveries. The other is any of
  a retried message under at-most-once, unless `deduplicates_sends` is set.
- **A partition that's shared in short leases.** `handover` limits each assignment, so two consumers
  that both log leases no longer than it can share a partition unreported.
- **Sharing after the end, by a consumer that gets nothing more.** An assignment with no `until`
  lasts to `ended`, or to its own consumer's last delivery from that partition if that's later.

## What's proved
These hold of every call of `audit`, in terms of the records that it was given. The claims are in
[queueaudit.stet](queueaudit.stet), apart from those on `producers_wait` in core/proofs/rules.stet.
Their terms are in core/rules.stet and core/rules/, which share no code with the audit.

A consumer has *finished* with a message once it's delivered or, under `done_when: :acknowledged`,
once it has an unrefused ack or a commit that counts. One that timed out will do.

- **Refusals.** It ends without a panic. It fails exactly when some record is bad in one of the ways
  listed under Records, and then names a record that has the problem that it gives. An `ended` that
  would make any message lost is never refused as too early.
- **Fates.** Every sent message gets exactly one fate, the first that fits in the table above, and
  nothing else gets one. A message that a consumer finished with is never pending, lost, uncertain
  or refused.
- **Losses.** A message is called lost only if a send of it was accepted, its grace period is over,
  and no consumer finished with it. So unknown sends alone never make a loss. An unfinished message
  is pending for just as long as its grace period lasts, and then lost if it was accepted. That's so
  even if it was delivered, but not if it's refused or a phantom.
- **Duplicates.** A message is duplicated exactly when it's no phantom and arrived twice. If it has
  to be acknowledged, it must also have arrived again after an ack was accepted, allowing for
  skew and `transit`, or have accepted acks of two different deliveries. A message with accepted acks
  of two different receipts is always duplicated, or else a phantom.
- **Commits.** Fates, duplicates and histories follow rules 1 to 4 under Commits. A message that a
  consumer received and then committed past is never pending, lost, uncertain or refused, unless the
  commit was refused. If a message has to be acknowledged and has no ack, only such a commit can
  finish it. An accepted message that never arrived is lost once its grace period is over, whatever
  was committed.
- **Replays.** A copy that's delivered after an accepted commit of it, by more than the skew and
  `transit`, makes its message duplicated, or else a phantom. If that commit counts for the copy, or
  the message has no acks, it's a violation of exactly-once or at-most-once, whatever was retried. A
  message that has to be acknowledged, and has one copy and no acks, is duplicated only if it was
  delivered more than `transit` after such a commit.
- **Findings.** A sent message has a finding of loss, duplicate or phantom exactly when it has that
  fate, and it has at most one. A phantom has the right origin. A delivery of a message that nobody
  sent is a violation.
- **A duplicate's cause** is `:redelivered` if a copy came after an accepted commit that counts for
  it, allowing for skew and `transit`. So is that of two deliveries, under `done_when: :delivered`,
  that give the same partition and offset. Otherwise it goes by counting. Each unrefused send may
  make a copy, and each finished delivery uses one up, unless its ack or commit timed out. The cause
  is `:redelivered` if the message came again with no copy left, and otherwise `:resent`.
- **Overtakings.** `a` is reported as overtaken by `b` only if they share a key, `a` was sent first,
  and both arrived, `b` first. If all that holds, `a` is always reported as overtaken by some
  message. The exceptions are phantoms, an `a` that was retried under at-most-once without
  deduplication, and close calls (below).
  - *Sent first* means accepted before any unrefused send of `b` began. With `producers_wait`, the
    same producer's send of `b` may begin at that very time, unless both sends took no time.
  - *Arrived first* means before any delivery of `a`. One consumer's deliveries with the same time
    go by `place_in_batch`, unless any two of them have the same place.
  - Times from different clocks have to differ by more than the skew, and two consumers' deliveries
    by `transit` on top.
- **The producer's own order** isn't blamed on the queue. `a` is never reported as overtaken by `b`
  if one producer ended an unrefused send of `b`, and only then made all of `a`'s accepted sends.
- **Batches that share a time** aren't blamed on it either. `a` is never reported as overtaken by
  `b` if one consumer had every delivery of `b`, and may have got `a` before each: at an earlier
  time, or at the same time if `a`'s place is no higher or two of its deliveries then had place 0.
- **`producers_wait`** changes no fate, nor which losses, duplicates, phantoms and wrong consumers
  are reported, nor which assignments clash. It only lets more pairs count as overtakings.
- **Partitions,** if one consumer per partition is promised. A `:wrong_consumer` is reported exactly
  when a consumer got a message without holding its partition, allowing for `handover` and the skew.
  Two consumers' assignments *clash* if each lasted past the other's start by more than `handover`
  plus the skew. A `:shared_partition` is reported only for a clash. The consumer that came later to
  a clash, or one of the two if they began together, is reported as a newcomer to that partition at
  least once.
- **Promises.** A finding is in `violations` if the promises forbid it, and otherwise in
  `tolerated`.
- **Evidence.** Each entry is the record at its position, and they're in order of time. A message's
  `history` has each of its records and each commit that counts for it, once, and no others. So does
  the evidence of a loss, a duplicate or a phantom. An overtaking cites a send and a delivery of
  each message, among them the accepted send and the early delivery that prove it. A shared
  partition cites the two assignments, with any delivery after `ended` that it takes to show the
  clash. A wrong consumer cites the delivery, with nothing else but assignments of its partition.

The proofs assume that memory doesn't run out, and that Stet's library does what it claims.

## What's only tested
- **That the rules suit a real queue.** The proofs show that a report follows from the records by
  the rules above. That those rules never accuse a queue which kept its promises is tested, on a
  simulated one with several partitions, timeouts, retries, handovers, receipts, skewed clocks and
  deliveries that take up to `transit`. It also runs with commits, where it replays what wasn't
  committed and gives partitions back to earlier consumers. Its consumers give no places, number
  each batch from 0, or let the places run on. A smaller simulation has producers that wait, with
  clocks so coarse that many sends seem to take no time. Another has only sends and deliveries, on
  clocks that count in different ticks.
- **That `producers_wait` leaves the rest of a report exactly as it was,** with the same evidence in
  the same order, and that each message that's reported as overtaken without it is so with it too.
- **Close calls in order,** where the two sends, or the two deliveries, are within the skew of each
  other (plus `transit`, for deliveries), and more than one clock logged those messages' sends, or
  their deliveries. One that's reported is proved to be real. Which ones are reported is tested, and
  NOTES.md has the rule.
- **The choice of witnesses:** which rival a shared partition cites, which assignments a wrong
  consumer does, and that an overtaking cites the overtaker's first send and the other's first
  delivery.
- **The number of findings:** that an overtaking or a partition finding isn't repeated, and that a
  consumer which breaks a partition's rule again gets another.
- The order of a report's messages.
- A report's methods and text, JSON, and speed.

The tests have examples at each boundary, runs of 400,000 records or more, and a slow model that's
compared on over 50,000 random logs, some with commits, crowded batches or producers that wait, and
some with records changed or dropped. Each refusal of one is checked to say something true.
That an allowance isn't negative is checked at run time, when the `Promises` are made.
