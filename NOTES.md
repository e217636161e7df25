# Notes

## Rules that must always hold
1. A message isn't called lost unless the queue said that it had accepted it. A send with an
   unknown result is never called lost.
2. A message that's still within its grace period is only pending.
3. Every sent message gets exactly one final classification.
4. Order is judged only between messages that share a key and were sent one after the other.
5. A queue that kept its promises isn't accused, whatever timeouts, retries, redeliveries, handovers
   and replays of what wasn't yet committed there were. That holds if its deliveries take no longer
   than `transit`, and the clocks, as they're logged, differ by no more than `clock_skew`. Consumers
   may let their places run on or number each batch from 0, but a batch that's numbered from 0 has
   to be logged with one time.
6. An accepted message that never arrived is lost once its grace is over, however far the consumers
   committed, and a delivery that nobody sent isn't passed over.
7. Every finding comes with the records that show it.
8. A message that must be acknowledged, and has accepted acks with different receipts, is never
   merely delivered.
9. A commit never finishes a message that its own consumer hadn't received.
10. Under exactly-once, a copy that's replayed after an accepted commit that counts for it, beyond
    the skew and `transit`, always makes a violation, whatever was retried.
11. All that `producers_wait` does is to show more messages as overtaken. One that's overtaken
    without it is overtaken with it too, though perhaps by another message.

## Other rules

### Fates
- The grace period runs from the end of a message's latest record, refused sends aside. It includes
  its last instant, and clock skew is added to it.
- A message that arrives after its grace period, or after `ended`, is still delivered.
- A message that nobody sent has a finding, but no fate.

### Acks, commits and duplicates
- An ack or a commit is of a consumer's latest delivery. Of those with one time, that's the one with
  the highest `place_in_batch`, and then the last in the list, even where a place repeats.
- Accepted acks of two different deliveries make a duplicate, even if the deliveries overlapped. For
  one consumer, an ack has to start before the second delivery to count for the first, unless it
  has a receipt that only the first had.
- Equal offsets with no partition don't show that one copy came twice, since a retry may have gone
  to another partition.
- An offset may be any Int. Offsets are only compared, so they may have gaps or be negative.
- To choose the commit that counts, the ends of commits and acks are compared as they were logged,
  with no allowance for skew. That commit is in the message's history under either `done_when`.

### Order and clocks
- Being overtaken is a finding and not a fate. It's reported once, with one of the messages that
  overtook it.
- A message isn't overtaken if it has no key, hasn't arrived, or was never accepted, since a
  timed-out send may land at any later time.
- Under at-most-once without deduplication, a retry keeps a message from being overtaken even if it
  came after the message had arrived.
- Clock skew isn't applied between two sends of one producer, or between one consumer's deliveries
  and acks. For order it's applied even there, if another clock has a record of the later event
  within the skew. For order between deliveries, `transit` is added wherever skew is applied.
- For order, a message has one acceptance and one first delivery, the earliest by the clocks. So an
  overtaking within the skew (plus `transit`, for deliveries) is passed over if it takes a later
  record to show it. If two producers' acceptances tie, each counts with `producers_wait`, and
  without it only that of the first producer by name. If two consumers' first deliveries tie, only
  that of the first by name counts.

### Partitions
- An assignment that overlaps earlier ones is reported once, with the longest-lasting of them.

### The report
- A report's messages are in the order that the records first name them.
- Losses, duplicates and phantoms are listed first, then overtakings, then shared partitions, and
  last wrong consumers.
- In text, a name's line separators and direction marks are escaped like its control characters. A
  backslash is left as it is.
