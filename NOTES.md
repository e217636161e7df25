# Notes

## Open questions about the spec
- May a batch that's numbered from 0 be logged with several times? Say c gets a batch of `a` at 19
  and `b` at 20, and then a batch of `z` at 20. No place repeats at 20, so `b` (place 1) is reported
  as overtaken by `z` (place 0). A real overtaking gives the very same log, so rule 13 takes a batch
  to have one time, and README.md says to log it so.

## Rules that must always hold
1. A message isn't called lost unless the queue said that it had accepted it. A send with an
   unknown result is never called lost.
2. A message that's still within its grace period is only pending.
3. Every sent message gets exactly one final classification.
4. Order is judged only between messages that share a key and were sent one after the other.
5. A queue that kept its promises isn't accused, whatever timeouts, retries, redeliveries and
   handovers there were, if its deliveries take no longer than `transit`, and its clocks, as
   they're logged, differ by no more than `clock_skew`.
6. An accepted message that never arrived, or a delivery that nobody sent, isn't passed over.
7. Every finding comes with the records that show it.
8. A message that must be acknowledged, and has accepted acks with different receipts, is never
   merely delivered.
9. A commit never finishes a message that its own consumer hadn't received. An accepted message that
   the consumers skipped is lost once its grace is over, however far they committed.
10. A queue that kept its promises isn't accused for replaying what wasn't yet committed.
11. `producers_wait` changes no fate, and no finding other than an overtaking.
12. A message that's reported as overtaken without `producers_wait` is reported as overtaken with it
    too, though perhaps by another message.
13. A queue that delivers in order isn't accused of overtaking, whether its consumers number each
    batch from 0 or let the places run on.
14. Under exactly-once, a copy that's replayed after an accepted commit that counts for it, beyond
    the skew and `transit`, always makes a violation, whatever was retried.

## Other rules
- The caller chooses whether a message is consumed once delivered or once acknowledged, with
  `done_when`. It has no default.
- Sends with one message id are retries of one message, even from different producers. Each may make
  a copy, so a retry excuses a duplicate, even under exactly-once, unless `deduplicates_sends` is set
  or offsets show a replay, as README.md says.
- It takes both a partition and an offset to show that one copy came twice. Equal offsets with no
  partition don't, since a retry may have gone to another partition.
- A timed-out send that's delivered, never acknowledged and never seen again is `uncertain`.
- An ack that timed out counts, even after a redelivery that's handed back.
- The grace period runs from the end of a message's latest record, refused sends aside. It includes
  its last instant, and clock skew is added to it.
- `:ended_too_early` is given only if the records have no other problem.
- A message that arrives after its grace period, or after `ended`, is still delivered.
- Of a consumer's deliveries with one time, the latest is the one with the highest `place_in_batch`,
  and then the last in the list. Acks and commits are paired by that even where a place repeats.
- Accepted acks of two different deliveries make a duplicate, even if the deliveries overlapped. For
  one consumer, an ack has to start before the second delivery to count for the first, unless it
  has a receipt that only the first had.
- Once a list has a commit, even a refused one, each delivery needs a partition and an offset. One
  that lacks either is refused with `:no_offset`, even if `:no_partition` would fit it too.
- An offset may be any Int. Offsets are only compared, so they may have gaps or be negative.
- A commit covers each copy (one message at one partition and offset) in its partition and below its
  offset that its own consumer received at or before its start. A refused commit covers nothing.
- One commit counts for a copy: the accepted one that ended first, or else the timed-out one that
  did, and in a tie the first in the list. None counts if an accepted ack of a delivery of that copy
  ended no later. Those ends are compared as they were logged, with no allowance for skew.
- A commit that counts is an ack of its consumer's latest delivery of that copy, at or before its
  start. It's in that message's history once, under either `done_when`, and in no other history.
- A message has at most one finding of loss, duplicate or phantom, whose evidence is its whole
  history. A phantom isn't judged for order either.
- A message that nobody sent has a finding, but no fate.
- Order is judged by first deliveries. Being overtaken is a finding and not a fate, and it's
  reported once, with one of the messages that overtook it.
- A message isn't overtaken if it has no key, hasn't arrived, or was never accepted, since a
  timed-out send may land at any later time.
- Under at-most-once without deduplication, a message that may have landed twice isn't overtaken,
  since the first copy may have been dropped. That holds even if it was retried after it arrived.
- With `producers_wait`, a send that starts at the very time that an accepted send by the same
  producer ended was sent after it, unless both took no time. That has to hold, or the send has to
  start later, for every send of a retried message, refused ones aside.
- Clock skew isn't applied between two sends of one producer, or between one consumer's deliveries
  and acks. For order it's applied even there, if another clock has a record of the later event
  within the skew. For order between deliveries, `transit` is added wherever skew is applied.
- For order, a message has one acceptance and one first delivery, the earliest by the clocks. So an
  overtaking within the skew (plus `transit`, for deliveries) is passed over if it takes a later
  record to show it. If two producers' acceptances tie, each counts with `producers_wait`, and
  without it only that of the first producer by name.
- Partitions are audited only if one consumer per partition is promised. Skew is added to
  `handover`.
- `handover` limits each assignment, and not the total time that a partition is shared.
- An assignment that overlaps earlier ones is reported once, with the longest-lasting of them. An
  assignment with no `until` lasts to `ended`, or to its own consumer's last delivery from that
  partition if that's later. Such a delivery is in the finding's evidence.
- A report's messages are in the order that the records first name them.
- In text, a name's line separators and direction marks are escaped like its control characters. A
  backslash is left as it is.
