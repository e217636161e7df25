# Notes

## Open questions about the spec
- **Is a message consumed when it's delivered, or when it's acknowledged?** The spec doesn't say,
  and queues differ. The caller has to choose, with `Promises.done_when`.
- **Does a producer's retry make a second copy?** It's assumed to, so two sends excuse two
  deliveries, even under exactly-once. `Promises.deduplicates_sends` says otherwise.
- **What of a timed-out send that was delivered, never acknowledged and never seen again?** The
  queue surely had it, but the spec says that an unknown send is never lost. So it's `uncertain`.

## Rules that must always hold
1. A message isn't called lost unless the queue said that it had accepted it. A send with an
   unknown result is never called lost.
2. A message that's still within its grace period is only pending.
3. Every sent message gets exactly one final classification.
4. Order is judged only between messages that share a key and were sent one after the other.
5. A queue that kept its promises isn't accused, whatever timeouts, retries, redeliveries and
   handovers there were.
6. An accepted message that never arrived, or a delivery that nobody sent, isn't passed over.
7. Every finding comes with the records that show it.
