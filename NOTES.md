# Notes

## Open questions about the spec
None.

## Rules that must always hold
1. A message isn't called lost unless the queue said that it had accepted it. A send with an
   unknown result is never called lost.
2. A message that's still within its grace period is only pending.
3. Every sent message gets exactly one final classification.
4. Order is judged only between messages that share a key and were sent one after the other.
5. A queue that kept its promises isn't accused, whatever timeouts, retries, redeliveries and
   handovers there were, if its deliveries take no longer than `transit`.
6. An accepted message that never arrived, or a delivery that nobody sent, isn't passed over.
7. Every finding comes with the records that show it.
8. A message that must be acknowledged, and has accepted acks with different receipts, is never
   merely delivered.

## Other rules
- The caller chooses whether a message is consumed once delivered or once acknowledged, with
  `done_when`. It has no default.
- Sends with one message id are retries of one message, even from different producers. Each may make
  a copy, so a retry excuses a duplicate, even under exactly-once, unless `deduplicates_sends` is set.
- A timed-out send that's delivered, never acknowledged and never seen again is `uncertain`.
- An ack that timed out counts, even after a redelivery that's handed back.
- The grace period runs from the end of a message's latest record, refused sends aside. It includes
  its last instant, and clock skew is added to it.
- A message that arrives after its grace period, or after `ended`, is still delivered.
- Of a consumer's deliveries with one time, the latest is the one with the highest `place_in_batch`,
  and then the last in the list.
- Accepted acks of two different deliveries make a duplicate, even if the deliveries overlapped. For
  one consumer, an ack has to start before the second delivery to count for the first, unless it
  has a receipt that only the first had.
- A message has at most one finding of loss, duplicate or phantom, whose evidence is its whole
  history. A phantom isn't judged for order either.
- A message that nobody sent has a finding, but no fate.
- Order is judged by first deliveries. Being overtaken is a finding and not a fate, and it's
  reported once, with one of the messages that overtook it.
- A message isn't overtaken if it has no key, hasn't arrived, or was never accepted, since a
  timed-out send may land at any later time.
- Under at-most-once without deduplication, a message that may have landed twice isn't overtaken,
  since the first copy may have been dropped. That holds even if it was retried after it arrived.
- Clock skew isn't applied between two sends of one producer, or between one consumer's deliveries
  and acks. For order it's applied even there, if another clock has a record of the later event
  within the skew. For order between deliveries, `transit` is added wherever skew is applied.
- For order, a message has one acceptance and one first delivery, the earliest by the clocks. So an
  overtaking within the skew (plus `transit`, for deliveries) is passed over if it takes a later
  record to show it.
- Partitions are audited only if one consumer per partition is promised. Skew is added to
  `handover`.
- `handover` limits each assignment, and not the total time that a partition is shared.
- An assignment that overlaps earlier ones is reported once, with the longest-lasting of them. An
  assignment with no `until` lasts to `ended`, or to its own consumer's last delivery from that
  partition if that's later. Such a delivery is in the finding's evidence.
- A report's messages are in the order that the records first name them.
- In text, a name's line separators and direction marks are escaped like its control characters. A
  backslash is left as it is.
