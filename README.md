# queueaudit: Lost, Doubled or Reordered

This Stet package tells you whether a message queue kept its promises during a stress test. You give
it the records that your producers and consumers logged, and say what the queue promises. It returns
the losses, duplicates, overtakings and messages from nowhere, each with the records that show it.
It allows for timed-out sends, redelivery, consumer handovers, clock skew and messages in flight.

The first section gets you a report. The next five are a reference to [records](#records),
[commits](#commits), [promises](#promises), [the report](#the-report) and
[how a run is judged](#how-a-run-is-judged). Before you trust a clean report, read the
[limits](#limits), and [what's proved](#whats-proved) and [only tested](#whats-only-tested).

## Auditing a run
Make a program, and add this package to it. These commands take the package to be in a folder named
queueaudit, inside the current one.

```sh
stet new myaudit tool empty
cd myaudit
stet add ../queueaudit local/queueaudit
```

Put this in src/main.stet. It logs three sends, of which the last timed out, and one delivery.

```stet
import local/queueaudit { Delivery, Promises, Record, Send }

fn at(ms: Int) -> Moment { Moment.from_ms(ms) }

fn main() {
  records: List<Record> = [
    :send(Send { message: "a", producer: "p", started: at(0), ended: at(4), answer: :accepted }),
    :send(Send { message: "b", producer: "p", started: at(5), ended: at(9), answer: :accepted }),
    :send(Send { message: "c", producer: "p", started: at(10), ended: at(99), answer: :unknown }),
    :delivery(Delivery { message: "b", consumer: "c1", at: at(20) }),
  ]

  promises = Promises { delivery: :at_least_once, done_when: :delivered, grace: 30s }
  report = queueaudit.audit(records, promises, ended: at(60_000))
  Console.print("{report}")
}
```

Then `stet run` prints the report. `a` was accepted and never arrived, so it's lost. `c` may never
have reached the queue, so it's only uncertain.

```text
3 messages sent, 1 delivered, 1 lost, 1 uncertain
1 violation, 0 tolerated

a was lost
  #0 1970-01-01T00:00:00.000Z p sent a: accepted after 4ms
```

`ended` is the time at which the consumers stopped listening, and not the test's length. One that's
too early leaves losses pending, and the report may then be clean.

[demo/main.stet](demo/main.stet) is a fuller example. It audits a log in JSON Lines, with keys,
acknowledgments and a handover. To see its report, run `stet run demo/main.stet` in this folder.

## Records
The records may come in any order. An `answer` is `:accepted`, `:refused` or, for a timeout or a
crash, `:unknown`. Producers and consumers are named, and one name stands for one clock.

| Record | Fields | |
|-|-|-|
| `Send` | `message`, `producer`, `key?`, `started`, `ended`, `answer` | A retry is another Send of the same message. |
| `Delivery` | `message`, `consumer`, `at`, `partition?`, `place_in_batch?`, `receipt?`, `offset?` | Equal times show no order, so number each consumer's deliveries with `place_in_batch`, and let the places run on from batch to batch. A delivery with no place has place 0. `receipt` is the queue's tag for the delivery, and `offset` is where the message is in its partition. |
| `Ack` | `message`, `consumer`, `started`, `ended`, `answer`, `receipt?` | It's of that consumer's latest delivery of the message, at or before `started`. With a `receipt`, it's of the latest that had that receipt, so receipts may be reused. A negative acknowledgment is `:refused`. |
| `Commit` | `consumer`, `partition`, `offset`, `started`, `ended`, `answer` | `offset` is that of the next message to read. See Commits, below. |
| `Assignment` | `consumer`, `partition`, `from`, `until?` | `until` is when it gave the partition up, or crashed. Log a renewed lease as one assignment. |

If the records can't be audited, `audit` fails with a `BadRecord`, which has a record's `position`
and its `problem`. Where there are several problems, it gives the one from the first row that fits.

| Problem | When it's given | Which record is named |
|-|-|-|
| `:ends_before_start` | A record ends before it starts. | The first such record. |
| `:no_offset` | The list has a commit, even a refused one, and a delivery lacks a partition or an offset. | The first such delivery. |
| `:key_changed`, `:ack_without_delivery` | A message changes its key, or an ack follows no delivery to its consumer (with its receipt, if it has one). | Messages are checked in the order that the list first names them, each for its key and then for its acks. |
| `:no_partition`, `:partition_never_assigned` | One consumer per partition is promised, and a delivery names no partition, or one that no assignment does. | The first such delivery. |
| `:ended_too_early` | The list has sends, and none of them, refused or not, starts before `ended`. Skew isn't allowed for. | The first send. |

## Commits
If your consumers commit offsets, give each delivery its partition and offset, log each commit as it
happens, and audit with `done_when: :acknowledged`. A commit that covers nothing is no error. To try
one, add `Commit` to the first example's import, and give it these records and promises. Both
messages are then delivered.

```stet
records: List<Record> = [
  :send(Send { message: "a", producer: "p", started: at(0), ended: at(1), answer: :accepted }),
  :send(Send { message: "b", producer: "p", started: at(2), ended: at(3), answer: :accepted }),
  :delivery(Delivery { message: "a", consumer: "c", at: at(10), partition: "x", offset: 0 }),
  :delivery(Delivery { message: "b", consumer: "c", at: at(10), partition: "x", offset: 1 }),
  :commit(Commit {
    consumer: "c",
    partition: "x",
    offset: 2,  // The next to read, so this covers both.
    started: at(20),
    ended: at(21),
    answer: :accepted,
  }),
]

promises = Promises { delivery: :exactly_once, done_when: :acknowledged, grace: 1s }
```

In JSON, a commit's `type` is `commit`. A *copy* is one message at one partition and offset. A
replay delivers the same copy again, and a producer's retry may make another.

1. A commit *covers* each copy in its partition, with a lower offset than its own, that its own
   consumer received at or before its start. A refused commit covers nothing.
2. Only one commit *counts* for a copy: the accepted one that ended first or, if none was accepted,
   the timed-out one that did. A tie goes to the first in the list. Even that one doesn't count if an
   accepted ack of a delivery of that copy ended no later.
3. A commit that counts is as good as an ack, with its answer and times, of its consumer's latest
   delivery of that copy at or before its start. What's said of acks below goes for it too. So a
   replay after an accepted commit is a duplicate, and so are two copies with accepted commits. No
   retry excuses such a replay, since a retry's copy would have another offset.
4. It's in the history of each message that it counts for, once. It's in no other history, and
   prolongs no other message's grace.
5. Offsets and commits have no bearing on order, or on who holds a partition.

## Promises
| Field | Default | Meaning |
|-|-|-|
| `delivery` | | `:at_least_once` forbids losses, `:at_most_once` duplicates, and `:exactly_once` both. A duplicate that a retry explains is tolerated, unless `deduplicates_sends` is set. |
| `done_when` | | `:delivered`, or `:acknowledged` if the queue redelivers until it gets an ack. Then a redelivery before the ack is no duplicate, and a message that's neither acknowledged nor redelivered is lost. |
| `grace` | | How long a message may go unseen. Allow for the backlog and the redelivery timeout. |
| `deduplicates_sends` | `false` | A producer's retry makes no second copy, so it excuses no duplicate. |
| `order_within_key` | `false` | Messages with one key are first delivered in the order that they were sent. |
| `producers_wait` | `false` | Each producer waits for the answer to one send before it starts another. Set it if yours send back to back. |
| `one_consumer_per_partition` | `false` | One consumer holds a partition at a time, and only that one gets its messages. |
| `handover` | `0s` | How long a consumer may keep a partition once another has taken it, and how long after giving it up it may still get a message. |
| `clock_skew` | `0s` | The most by which two clocks may differ, as they're logged. Where clocks differ, or count in different ticks, it has to include the coarsest tick, even on one machine. |
| `transit` | `0s` | The longest that a delivery takes from leaving the queue to being logged. |

The audit can't know how a clock rounds. If a producer logs microseconds and a consumer milliseconds,
a message that's sent at 10.3 ms and received at 10.7 is logged at 10, and seems to come before it
was sent. So that needs a `clock_skew` of 1 ms, or 1.3 ms if the clocks may also be 0.3 ms apart.

A redelivery that's logged within `transit` of an accepted ack's end may have left before it, so
it's no duplicate unless its own ack is accepted too. Two consumers' deliveries show no order unless
they're more than `transit` apart. Between two consumers, the skew is added to both. `transit` has no
bearing on grace, phantoms or partitions, so allow for it in `grace` and `handover` too.

A send that starts at the very time that another ended usually shows no order. With
`producers_wait`, it counts as sent after an accepted send by the same producer, so 0 to 5 ms comes
before 5 to 9 ms. Between two producers, a tie still shows nothing. A retried message has to have
all of its sends, refused ones aside, come after the other was accepted. The setting bears only on
overtakings.

## The report
`report.messages` has each sent message's `id`, `history` and `fate`. `report.message(id)` searches
that list for one, and `report.count(fate)` counts them. The first fate that fits is the one that's
given:

| Fate | |
|-|-|
| `:phantom` | It was delivered, though every send was refused or hadn't yet begun. |
| `:duplicated` | It arrived again after the queue should have been done with it. |
| `:delivered` | It arrived, and was acknowledged if it had to be. An ack that timed out will do. |
| `:refused` | The queue refused every send. |
| `:pending` | It's still within its grace period. |
| `:lost` | The queue accepted a send of it. |
| `:uncertain` | The queue never said that it had accepted it. |

`report.violations` has the findings that break a promise, and `report.is_clean()` says that there
are none. `report.tolerated` has the rest, such as duplicates under at-least-once. A finding has its
`evidence`, a list of records with their positions in your list, and an `anomaly`:

- `:loss(message)`
- `:duplicate(message, cause)`, where the cause is `:resent` by the producer or `:redelivered`
- `:overtaking(overtaken, by)`
- `:phantom(message, origin)`, where the origin is `:never_sent`, `:refused` or `:not_yet_sent`
- `:shared_partition(partition, holder, newcomer)`
- `:wrong_consumer(message, partition, consumer)`

In the text of a report, a finding, an anomaly or a record, a control character in a name is shown
as an escape, such as `\n` or `\u{1b}`. Fields and JSON keep names as they were given.

## How a run is judged

### Losses
A consumer has *finished* with a message once it's delivered or, under `done_when: :acknowledged`,
once it has an ack that wasn't refused or a commit that counts. One that timed out will do. A
message that nobody finished with is pending while its grace period lasts, and then lost if the
queue had accepted it. That's so even if it was delivered.

### Duplicates
A message is duplicated if it arrived twice and is no phantom. If it has to be acknowledged, it must
also have arrived again after an ack was accepted, allowing for skew and `transit`, or have accepted
acks of two different deliveries.

The cause is `:redelivered` in any of these cases, and otherwise it's `:resent`:

- A copy came after an accepted commit that counts for it, allowing for skew and `transit`.
- Under `done_when: :delivered`, two deliveries give the same partition and offset.
- The message came again with no copy left. Each send that wasn't refused may make a copy, and each
  finished delivery uses one up, unless its ack or commit timed out.

### Overtakings
`a` was overtaken by `b` if they share a key, `a` was sent first, and both arrived, `b` first.
Phantoms aren't judged for order.

- *Sent first* means accepted before any send of `b` began, refused ones aside. With
  `producers_wait`, the same producer's send of `b` may begin at that very time.
- *Arrived first* means before any delivery of `a`. One consumer's deliveries with the same time go
  by `place_in_batch`.
- Times from different clocks have to differ by more than the skew, and two consumers' deliveries by
  `transit` on top.

### Partitions
Partitions are audited only if one consumer per partition is promised. A `:wrong_consumer` got a
message without holding its partition, allowing for `handover` and the skew. Two consumers'
assignments *clash* if each lasted past the other's start by more than `handover` plus the skew.
That's a `:shared_partition`, whose newcomer is the one that came later.

### Evidence
Evidence is in order of time. A message's `history` has each of its records and each commit that
counts for it, and is the evidence of a loss, a duplicate or a phantom. An overtaking cites a send
and a delivery of each message. A shared partition cites the two assignments, with any delivery
after `ended` that it takes to show the clash. A wrong consumer cites the delivery, and may cite
assignments of its partition.

## Limits

### What your log has to get right
- **Message ids have to be unique across producers.** Otherwise the sends pass as retries, and a
  loss can pass as clean.
- **An empty key is a key.** Messages that have one are judged for order against each other, so
  leave `key` out where there's none.
- **A consumer that fetches on several threads needs a name for each.** One name's deliveries are
  taken to be logged in the order that they left the queue.
- **A batch that's numbered from 0 has to be logged with one time.** Otherwise the end of one batch
  may share a time with the start of the next, and be reported as overtaken by it.

### Losses that can pass
- **A timed-out send is never lost.** It's `uncertain`, even if it was delivered and then never
  acknowledged.
- **An ack that timed out counts,** even if the message was then redelivered, handed back and never
  seen again.
- **A commit that timed out counts even after a replay,** as an ack does.
- **Under `done_when: :delivered`, a message that's never acknowledged isn't lost.**

### Duplicates that can pass
- **A duplicate that a producer's retry may explain is only tolerated,** even under exactly-once,
  unless `deduplicates_sends` is set. That includes one that only acks show, whatever its offsets.

The rest are under `done_when: :acknowledged`. To count every second delivery, audit again with
`done_when: :delivered`.

- **A redelivery before the ack isn't a duplicate.**
- **Two copies in one batch need receipts.** Acks without receipts can't show that two copies
  reached one consumer before it acknowledged either, since both are taken to be of the latest. Nor
  can acks of two copies that had the same receipt.
- **A second copy that has no accepted ack or commit can pass.**
- **A replay can pass even below another consumer's accepted commit,** if that consumer hadn't
  received the copy.
- **Two consumers that both commit one copy don't make a duplicate by that alone.** It looks just
  like a consumer that got its partition back.
- **Two commits of one copy within the skew can hide a close call,** since only the first counts.

### Duplicates that you may not expect
- **A lower commit takes nothing back,** so a replay after a deliberate rewind is a duplicate.

### Overtakings that can pass
- **A producer's overlapping sends have no order.** They're no error, even with `producers_wait`.
- **Two sends that both take no time, at one instant, have no order.** Even a producer that waits
  may have made either first. If many of yours do, log finer times, and if any clock stays coarser,
  include its tick in `clock_skew`.
- **Batches that share a time have no order.** If two of a consumer's deliveries have the same time
  and the same place, none of its deliveries at that time shows order against another, whatever
  their messages, keys or partitions. Let the places run on from batch to batch instead.
- **A close call between several clocks can pass.** That's where two sends or two deliveries are
  within the skew of each other (plus `transit`, for deliveries), and more than one clock logged
  those messages' sends, or their deliveries.
- **Two consumers that tie for a first delivery can hide a close call,** even with no skew.
- **Under at-most-once, a message that may have landed twice is never overtaken,** unless
  `deduplicates_sends` is set. The queue may have dropped the first copy.

### Shared partitions that can pass
- **A partition can be shared in short leases.** `handover` limits each assignment, so two consumers
  that both log leases no longer than it can share a partition unreported.
- **An assignment that ends within `handover` of the start of a long one is no clash,** however long
  the other goes on.
- **Sharing after the end needs a delivery to show it.** An assignment with no `until` lasts to
  `ended`, or to its own consumer's last delivery from that partition if that's later.

### Speed
- **One message with very many deliveries can be slow.** 400,000 records take about half a second,
  with acks or with commits. But the time can grow with the square of one message's deliveries, so
  100,000 of those may take minutes.

## What's proved
Stet's prover has checked that these hold for every list of records and every set of promises.

- An audit always ends, and never panics. It's refused exactly when a record is bad, and the refusal
  names a record that has the problem that it gives.
- Every sent message gets exactly one fate, the first that fits in the table of fates.
- A message is called lost only if the queue accepted it, its grace period is over and no consumer
  finished with it. An accepted message that never arrived is lost once its grace period is over,
  whatever was committed.
- Every finding follows from the records by the rules above, and is a violation exactly when the
  promises forbid it.
- Every loss, duplicate and phantom that those rules show is reported once, with the right cause or
  origin.
- Under exactly-once or at-most-once, a copy that comes again after an accepted commit that counts
  for it, by more than the skew and `transit`, makes a violation, whatever was retried.
- Every overtaken message is reported, apart from the overtakings listed under Limits.
- `a` is never reported as overtaken by `b` if one producer had finished sending `b` before it made
  all of `a`'s accepted sends, unless that send of `b` was refused.
- `a` is never reported as overtaken by `b` if only one consumer got `b`, and its log allows that it
  got `a` first: at an earlier time, or at the same time in a place that's no higher or when two of
  its batches began.
- If one consumer per partition is promised, every wrong consumer is reported, and so is the
  newcomer to every clash, or one of the two if they began together.
- Every finding cites the records that show it, and every message has its whole history.
- `producers_wait` changes no fate, and the grounds for no finding other than an overtaking.

The exact statements are the claims on `audit` in [queueaudit.stet](queueaudit.stet), apart from the
last, which is in core/proofs/rules.stet. Their terms are in core/rules.stet and core/rules/, which
share no code with the audit. The proofs assume that memory doesn't run out, and that Stet's library
does what it claims.

## What's only tested
- **The rules suit a real queue.** The proofs show only that a report follows the rules. That the
  rules never accuse a queue which kept its promises is tested on simulated queues. Those have
  timeouts, retries, handovers, receipts, commits, batches, slow deliveries, producers that wait,
  and clocks that are skewed or coarse.
- **The right problem is given first,** when a list has several.
- **The right close calls in order are reported.** One that's reported is proved to be real, and
  NOTES.md says which ones are.
- **The right witnesses are chosen** where there's a choice, such as which rival a shared partition
  cites, or which send and delivery an overtaking does.
- **Findings of order and partitions aren't repeated,** and a consumer that breaks a partition's
  rule again gets another.
- **`producers_wait` leaves the rest of a report exactly as it was,** and clears no overtaken
  message.
- **A report's order, methods and text are right,** and so is a record's JSON.
- **Large runs are fast.** test/large.stet audits runs of up to 500,000 records.

The tests have examples at each boundary, and compare the audit with a slow model in tests/model/ on
over 50,000 random logs. That an allowance isn't negative is checked at run time, when the
`Promises` are made.

To check all of this yourself, run these in this folder. They take a few minutes.

```sh
stet prove --thorough
stet test --thorough --scripts
```
