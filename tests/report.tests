// The order of a report's findings.
import queueaudit { Promises }
import ./helpers { assign, cited, deliver, ordered, run, send }

test "losses come first, then overtakings, shared partitions and wrong consumers" {
  records = [
    assign("c1", 0, none),
    assign("c2", 10, 50),
    send("a", 0, 1),
    send("b", 2, 3),
    send("z", 4, 5),
    deliver("b", 20, "c3"),
    deliver("a", 21),
  ]
  promises = Promises { ..ordered, one_consumer_per_partition: true }
  expect cited(run(records, promises).violations) == [
    (:loss("z"), [4]),
    (:overtaking("a", "b"), [2, 3, 5, 6]),
    (:shared_partition("q0", "c1", "c2"), [0, 1]),
    (:wrong_consumer("b", "q0", "c3"), [0, 5]),
  ]
}
