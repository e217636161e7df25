// The findings that the slow model expects, and a report's in the same form.
import queueaudit { Anomaly, Report }
import ./fates { duplicate_cause, fate_of, origin_of }
import ./order { overtook }
import ./partitions { begins_before, clash, holds_partition }
import ./worlds { World }

// A line for each finding, and whether it's a violation. The line leaves out the witness where
// there may be a choice of them.
pub fn expected_findings(world: World) -> List<(Text, Bool)> {
  var lines = List<(Text, Bool)>()
  ids = ["m0", "m1", "m2", "m3", "m4"]
  for id in ids {
    if fate_of(world, id) == :phantom { lines.push(("phantom {id} {origin_of(world, id)}", true)) }
    if fate_of(world, id) == :lost {
      lines.push(("loss {id}", world.promises.delivery != :at_most_once))
    }

    if fate_of(world, id) == :duplicated and duplicate_cause(world, id) is some(cause) {
      is_forbidden = cause == :redelivered or world.promises.deduplicates_sends
      lines.push(("{cause} {id}", is_forbidden and world.promises.delivery != :at_least_once))
    }

    if ids.any(other => overtook(world, other, id)) {
      lines.push(("overtaken {id}", world.promises.order_within_key))
    }
  }

  for event in world.events {
    if not world.promises.one_consumer_per_partition { break }
    partition = event.partition else continue
    if world.events.any(other => clash(world, other, event) and begins_before(other, event)) {
      lines.push(("shared {partition} {event.by}", true))
    }

    if event.kind == :delivery and not holds_partition(world, event) {
      lines.push(("wrong {event.message} {partition} {event.by}", true))
    }
  }

  lines.sorted()
}

pub fn reported_findings(report: Report) -> List<(Text, Bool)> {
  violations = report.violations.map(finding => (line(finding.anomaly), true))
  (violations + report.tolerated.map(finding => (line(finding.anomaly), false))).sorted()
}

fn line(anomaly: Anomaly) -> Text {
  match anomaly {
    :loss(id) => "loss {id}"
    :duplicate(id, cause) => "{cause} {id}"
    :overtaking(id, _) => "overtaken {id}"
    :phantom(id, origin) => "phantom {id} {origin}"
    :shared_partition(partition, _, newcomer) => "shared {partition} {newcomer}"
    :wrong_consumer(id, partition, consumer) => "wrong {id} {partition} {consumer}"
  }
}
