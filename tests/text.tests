import queueaudit { Anomaly, BadRecord }
import ./helpers { ack, assign, deliver, run, send, until_acked }

test "a report prints its totals, and each violation with its evidence" {
  records = [send("a", 0, 1), deliver("a", 5), ack("a", 6, 8, :refused), send("b", 2, 3, :unknown)]
  expect "{run(records, until_acked)}" == """
    2 messages sent, 1 lost, 1 uncertain
    1 violation, 0 tolerated

    a was lost
      #0 1970-01-01T00:00:00.000Z p1 sent a with key k: accepted after 1ms
      #1 1970-01-01T00:00:00.005Z c1 received a from q0
      #2 1970-01-01T00:00:00.006Z c1 acknowledged a: refused after 2ms
    """
}

expect "{run([])}" == "0 messages sent\n0 violations, 0 tolerated"
expect "{send("a", 0, 1, :unknown, key: none)}" == "p1 sent a: unknown after 1ms"
expect "{deliver("a", 0, "c1", 2)}" == "c1 received a from q0, at place 2 in its batch"
expect "{assign("c1", 0, none)}" == "c1 held q0 until the end"
expect "{assign("c1", 0, 5)}" == "c1 held q0 until 1970-01-01T00:00:00.005Z"
expect "{Anomaly.overtaking("a", "b")}" == "a was overtaken by b"
expect "{Anomaly.wrong_consumer("a", "q0", "c1")}" == "c1 received a without holding q0"

expect "{BadRecord { position: 3, problem: :ends_before_start }}"
  == "can't audit record #3: it ends before it starts"
