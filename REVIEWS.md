# Reviews

## 2027-01-07, of 9ce4327

### What was tried
A caller outside the project added the package, ran README.md's first example, and audited logs in
JSON:
- About 45 by hand: ties, the gaps below, a log given twice, empty and unprintable names,
  microseconds, the years 0 and 9999, and the largest offsets and allowances. None panicked.
- 60,000 random ones, each with and without `producers_wait`, and shuffled. Rules 11 and 12 of
  NOTES.md held, and no message was reported as overtaken twice. Shuffling changed a fate or a
  finding in 52, all of which had a tie that NOTES.md settles by the order of the list.
- Nine large shapes, of up to 300,000 records. Each took under a second, but for question 3.

Times are in ms. Unless a case says otherwise: exactly-once, done when acknowledged, order promised,
grace 1,000, no skew, no transit, ended at 100,000. p's sends have key k and are accepted.

### Bugs
1. **An honest queue is accused of overtaking when a consumer gets two batches in one tick of its
   clock.**
   - Input: at-least-once, done when delivered. p sends `a` (0 to 1), `b` (2 to 3) and `z` (4 to 5).
     At 20, c gets a batch of `a` and `b`, and then a batch of `z`. README.md says to "number the
     deliveries of a batch", so their places are 0, 1 and 0.
   - Right answer: no finding. They arrived in order, and were logged as README.md asks. Rule 5 of
     NOTES.md says that such a queue isn't accused. A consumer that counts whole milliseconds and
     works through a backlog can easily log this.
   - What it did: one violation, `b was overtaken by z`. With 2,000 messages in order, in batches of
     10 and two batches to a millisecond, it gave 900 violations. It gave none if the places were
     left out, or ran on from one batch to the next.
2. **The refusal of an ack with the wrong receipt says something false** (minor).
   - Input: p sends `a` (0 to 1). c gets it at 10 with receipt r1, or with none, and acknowledges it
     from 11 to 12 with receipt r2.
   - Right answer: `:ack_without_delivery`, with a text that's true of the log. The message was
     delivered to c, and it's the receipt that doesn't match.
   - What it did: the problem is right, but the text is `can't audit record #2: its message hadn't
     been delivered to that consumer`. That sends the user looking for a record that isn't missing.

### For the owner to decide
Each of these follows the rules as they're written, but could hurt a user.
1. **Should a retry excuse the replay of a committed offset?** p's send of `a` times out (0 to 1),
   and its retry is accepted (2 to 3). c gets `a` at offset 0 at 10, and commits 1 from 20 to 21. d
   gets `a` at offset 0 again at 50. The report is clean, and tolerates a duplicate "which its
   producer's retry may explain". But a retry's copy would have another offset, so the log shows
   that the queue broke exactly-once. Without the timed-out send, it's a violation. Setting
   `deduplicates_sends` finds it, but then a real second copy is a violation too, and the
   violation's text still says that the retry may explain it.
2. **Should a second copy that's never committed pass?** p sends `a` once. c gets it at offset 0 at
   10, and at offset 1 at 11. If c commits only 1, or its commit of 2 times out, `a` is delivered,
   with no finding. Yet the offsets show that the queue stored one send twice.
3. **Is a slow audit of one much-repeated message acceptable?** c gets `a` 100,000 times, each with
   its own receipt, and then acknowledges them all. That took 169 s, and 25,000 took 12 s. README.md
   warns of it. With a negative ack right after each delivery, 100,000 took 0.15 s.
4. **Should a timed-out commit count once the copy has been replayed?** c gets `a` at 5, and its
   commit times out. d gets it at 10, and never commits. `a` is delivered, and the report is clean.
   The ticket for commits asked for this, but "What it won't find" gives it only for acks.
5. **Should a report say how much it couldn't judge?** With `producers_wait`, if `a` and `b` are both
   sent from 5 to 5 and arrive swapped, the report is clean, as NOTES.md says. Against a fast local
   queue most sends may look like that, and the report doesn't show that their order went unjudged.
6. **May one consumer log its deliveries out of order, within `transit`?** With a transit of 5, `a`
   (sent 0 to 1) reaches c at 13 and `b` (2 to 3) at 12, and `a` is overtaken. The ticket for
   `transit` asked for this, but it accuses the queue if c fetches on several threads under one
   name, and rule 5 makes no exception for that.

The other gaps under "What it won't find" that were tried behave as they're described there.

## 2027-01-07, of 28d4cb6

**No new bug was found.** The code hasn't changed since the review above, so its two bugs and six
questions stand. This one looked mostly at partitions, commits, clocks and known answers.

### What was tried
- 6,000 runs of a new simulated honest queue, with retries, handovers, transit, and acks, receipts
  or commits. Clocks were rounded down to milliseconds, and half had skew. Places ran on across
  batches, to stay clear of bug 1. None was accused.
- One fault planted in each run. All 6,000 losses, phantoms and wrong consumers were found, and all
  but 32 of 5,526 late replays. Those 32 are question 9.
- 3,000 damaged runs, changing one thing at a time. More `grace`, `handover` or `transit` added no
  violation, and more skew did so only where it cleared a phantom. Moving every time to before 1970
  changed nothing. Renaming the consumers changed one overtaking (see question 11).
- 13 large shapes, of up to 400,000 records, such as 100,000 clashing assignments, trespasses, keys
  or retries, and names of 2,000 bytes. Each audit took under a second.
- About 30 logs by hand, and README.md's example of commits. That example and 80,000 records also
  passed in a caller's own tests, natively and as JavaScript.

### For the owner to decide
Each follows the rules as they're written. The defaults are as above, and so are questions 1 to 6.

7. **Should README.md say that a clock's tick counts as skew?** It says to set `clock_skew` "if the
   test ran on several machines", and to "log finer times" if sends take no time. Do that for the
   producer alone, on one machine, and an honest queue is accused. At-least-once, done when
   delivered: p sends `a` from 10.3 to 10.5, and c gets it at 10.7 and logs 10. That's `a was
   delivered before it was sent`. Of 2,000 such messages, 1,000 were phantoms. None were with a skew
   of 1 ms, or with whole milliseconds on both sides. Nor is a true skew of 0.3 ms enough to
   declare, if the logs count milliseconds.
8. **Should two producers' accepted sends of one id pass as a retry?** p and q each number their own
   messages m0 to m999, with no keys, and all 2,000 sends are accepted. The queue drops all of q's,
   and c gets and acknowledges p's. The report is clean: "1,000 messages sent, 1,000 delivered".
   NOTES.md has the rule, but README.md never says that ids have to be unique across producers.
9. **Should a replay from below another consumer's accepted commit pass?** c gets `a` at offset 0 at
   10, and its commit of 1 times out (11 to 12). d takes over, gets `b` at offset 1 at 20, and has a
   commit of 2 accepted (21 to 22). d gets `a` at offset 0 at 5,000. The report is clean, with `a`
   delivered, even if d then commits again. Yet the queue went back below an offset that it had
   accepted. A commit covers only what its own consumer received, which is right for losses, but
   "What it won't find" doesn't give this side of it.
10. **Should an `ended` that's earlier than the records be refused?** p sends `a` at 200,000 and `b`
    just after. c gets and acknowledges `b` at 900,000, and `a` never comes. With `ended` at
    100,000, `a` is pending and the report is clean. So passing the test's start or its length by
    mistake turns every loss into a pending message, and `is_clean()` is true.
11. **Are these smaller gaps acceptable?**
    - With a `handover` of 2,000, c holds x from 0 to 60,000, and d from 500 to 1,500. There's no
      finding, though c kept it for 59.5 s after d took it, and README.md says that `handover`
      limits just that. From 1,500 to 2,500, d is reported. "What it won't find" gives this only
      where both log short leases.
    - With a skew of 5, c and d both get `a`, and their commits are accepted at 20 and 21. d gets
      `a` again at 24, after its own commit by its own clock. That's clean, since only c's commit
      counts. Without c's commit, it's a violation.
    - Done when delivered: `a` is sent before `b`. At 20, d gets `b` in place 0 and `a` in place 1,
      and another consumer gets `b` too. `a` is overtaken if that consumer is named e, and not if
      it's named c. NOTES.md gives a tie by name only for producers.
    - A key of `""` is a key like any other, so a log that writes that for "no key" has all of those
      messages judged for order.
