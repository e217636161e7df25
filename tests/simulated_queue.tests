// Audits a simulated queue whose real behavior is known. Its clients time out, retry, crash and
// hand over, and their clocks disagree.
import queueaudit { Answer, Completion, Guarantee, Promises, Record, Report }
import random
import ./helpers { ack, assign, deliver, run, send }

const clock_skew = 6
const handover = 4
const grace = 50

const key_count = 4

data Partition { name: Text, holder: Text, held_since: Int = 100, waiting: List<Text> = [] }

type Queue {
  promises: Promises,
  rng: random.Rng,
  clock_errors: Map<Text, Int>,
  now: Int = 100,
  partitions: List<Partition>,
  landed: Set<Text> = Set(),
  promised: Set<Text> = Set(),  // The producer was told that these were accepted.
  consumed: Set<Text> = Set(),
  next_message: Int = 0,
  records: List<Record> = [],
}

fn Queue.new(seed: u64) -> Queue {
  var rng = random.new(seed)
  promises = Promises {
    delivery: Guarantee.all[rng.below(3)],
    done_when: Completion.all[rng.below(2)],
    deduplicates_sends: rng.below(2) == 0,
    order_within_key: true,
    one_consumer_per_partition: true,
    handover: handover * 1ms,
    grace: grace * 1ms,
    clock_skew: clock_skew * 1ms,
  }

  var clock_errors = Map<Text, Int>()
  for name in ["p0", "p1", "c0", "c1", "c2"] { clock_errors[name] = rng.below(clock_skew + 1) }
  partitions =
    List.filled_by(1 + rng.below(3), index => Partition { name: "q{index}", holder: "c{index}" })
  Queue { promises, rng, clock_errors, partitions }
}

fn Queue.clock(self, name: Str) -> Int { @now + @clock_errors[name] }

fn Queue.one_in(edit self, times: Int) -> Bool { @rng.below(times) == 0 }

fn Queue.draw_answer(edit self) -> Answer {
  match @rng.below(6) {
    0 => :refused
    1 | 2 => :unknown
    else => :accepted
  }
}

// A new message or a retry reaches the queue, perhaps well after its producer gave up on it.
fn Queue.produce(edit self) {
  if not @one_in(3) { @next_message += 1 }
  number = @next_message - @rng.below(2)
  id = "m{number}"
  key = number.floor_div(3).floor_mod(key_count)
  producer = "p{@rng.below(2)}"
  answer = @draw_answer()
  ended = @clock(producer) + (if answer == :unknown { -@rng.below(30) } else { @rng.below(3) })
  started = min(ended, @clock(producer)) - @rng.below(3)
  @records.push(send(id, started, ended, answer, "k{key}", producer))

  if answer == :accepted { @promised.add(id) }
  if answer == :refused or (answer == :unknown and @one_in(2)) { return }
  if not (@promises.deduplicates_sends and @landed.has(id)) {
    @partitions[key % @partitions.size].waiting.push(id)
  }

  @landed.add(id)
}

fn Queue.consume(edit self, index: Int) {
  Partition { name, holder, waiting, .. } = copy @partitions[index]
  id = waiting.first() else return
  at = @clock(holder)
  @records.push(deliver(id, at, holder, partition: name))
  if @promises.done_when == :acknowledged {
    if @one_in(4) { return }  // The consumer crashed.
    answer = @draw_answer()
    @records.push(ack(id, at, at + @rng.below(5), answer, holder))
    if answer != :refused { @consumed.add(id) }
    if answer == :refused or (answer == :unknown and @one_in(2)) { return }
  }

  @consumed.add(id)
  if not (@promises.delivery == :at_least_once and @one_in(5)) { @drop_first(index) }
}

fn Queue.drop_first(edit self, index: Int) {
  edit waiting = @partitions[index].waiting
  if not waiting.is_empty() { _ = waiting.remove(0) }
}

// The partition's holder logs its assignment.
fn Queue.log_holder(edit self, index: Int, until: Int?) {
  Partition { name, holder, held_since, .. } = @partitions[index]
  error = @clock_errors[holder]
  @records.push(assign(holder, held_since + error, until.map(time => time + error), name))
}

// The old consumer is slow to hear of it, and may not have by the end of the test.
fn Queue.hand_over(edit self, index: Int, is_heard: Bool = true) {
  @log_holder(index, if is_heard { @now + @rng.below(handover + 1) } else { none })
  @partitions[index].holder = "c{@rng.below(3)}"
  @partitions[index].held_since = @now
}

// A partition's holder stays on after the end, for one more message.
fn Queue.linger(edit self, index: Int) {
  Partition { name, holder, .. } = copy @partitions[index]
  delay = @rng.below(30)
  @records.push(send("late{index}", @clock("p1"), @clock("p1"), :accepted, none, "p1"))
  @records.push(deliver("late{index}", @clock(holder) + delay, holder, partition: name))
  @log_holder(index, if @one_in(3) { @now + delay } else { none })
}

// The consumers stop listening, perhaps in the middle of a handover, and some later than others. A
// producer may wait on for the answer to its last send.
fn Queue.stop(edit self) {
  for index in 0..@partitions.size {
    if @one_in(2) { @hand_over(index, is_heard: false) }
  }

  @now += @rng.below(handover + 1)
  for index in 0..@partitions.size {
    if @one_in(3) {
      @linger(index)
    } else {
      @log_holder(index, if @one_in(3) { @now } else { none })
    }
  }

  if @one_in(2) {
    @records.push(send("last", @clock("p0"), @clock("p0") + 30, :unknown, none, "p0"))
  }
}

// Runs a stress test, lets the consumers catch up and waits out the grace period.
fn Queue.stress(edit self, drops_messages: Bool) -> Report {
  for _ in 0..400 {
    @now += @rng.below(3)
    index = @rng.below(@partitions.size)
    match @rng.below(20) {
      0 => @hand_over(index)
      1 => if drops_messages { @drop_first(index) }
      2..=9 => @produce()
      else => @consume(index)
    }
  }

  for index in 0..@partitions.size {
    while not @partitions[index].waiting.is_empty() {
      @now += 1
      @consume(index)
    }
  }

  @now += 2 * grace
  @stop()
  @rng.shuffle(edit @records)
  run(@records, @promises, @now)
}

test "a queue that keeps its promises is never accused" (seed: u64) {
  var queue = Queue(seed)
  expect queue.stress(drops_messages: queue.promises.delivery == :at_most_once).violations == []
}

test "a queue that drops messages is caught for exactly those that it had accepted" (seed: u64) {
  var queue = Queue(seed)
  report = queue.stress(drops_messages: true)
  lost = report.messages.filter(message => message.fate == :lost).map(message => message.id)
  expect Set.of(lost) == queue.promised.difference(queue.consumed)
}
