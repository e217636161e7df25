import system { FakeLog, FakeStdout }

test "the demo finds a loss and an overtaking, and lets the redelivery pass" {
  var stdout = FakeStdout.new()
  code = with Console = edit stdout, Log = FakeLog.new() { main() }
  expect code == 0
  expect stdout.out.utf8_lossy() == """
    5 messages sent, 2 delivered, 1 lost, 1 pending, 1 uncertain
    2 violations, 0 tolerated

    m3 was lost
      #3 2027-01-07T10:00:03.000Z p1 sent m3 with key bob: accepted after 12ms

    m1 was overtaken by m2
      #1 2027-01-07T10:00:01.000Z p1 sent m1 with key ann: accepted after 20ms
      #2 2027-01-07T10:00:02.000Z p1 sent m2 with key ann: accepted after 15ms
      #5 2027-01-07T10:00:05.000Z c1 received m2 from orders-0
      #7 2027-01-07T10:00:10.000Z c2 received m1 from orders-0

    """
}
