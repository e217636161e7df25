// Audits a log, and holds the report up to the slow model.
import queueaudit { Finding, Promises, Report }
import ../helpers { run, send }
import ./fates { fate_of, history_of }
import ./findings { expected_findings, reported_findings }
import ./order { overtook }
import ./partitions { has_both_holders, has_longest_rival }
import ./worlds { Event, World }

// Returns the kinds of finding that came up.
pub fn compare(world: World) -> List<Text> {
  records = world.records()
  report = run(records, world.promises, world.ended)
  check_messages(world, report)
  expect reported_findings(report) == expected_findings(world)
  for finding in report.violations + report.tolerated {
    expect finding.evidence.all(entry => records[entry.position] == entry.record)
    check_witnesses(world, finding)
    check_evidence_suffices(world, finding)
  }

  reported_findings(report).map(((text, _)) => text.cut(' ').0)
}

// The report has each sent message, in order, with the right fate and history.
fn check_messages(world: World, report: Report) {
  named =
    world.events.filter(event => event.kind is :send | :delivery | :ack).map(event => event.message)
  sent = Set.of(named).keys().filter(id => not world.of(:send, id).is_empty())
  expect report.messages.map(message => message.id) == sent
  for message in report.messages {
    expect message.fate == fate_of(world, message.id)
    expect message.history.map(entry => entry.position) == history_of(world, message.id)
  }
}

// Where the audit had a choice of witnesses, it made one that the model allows.
fn check_witnesses(world: World, finding: Finding) {
  shown = shown_by(world, finding)
  match finding.anomaly {
    :overtaking(first, second) => expect overtook(world, second, first)
    :shared_partition(_, _, newcomer) => expect has_longest_rival(world, shown, newcomer)
    :wrong_consumer(_, _, _) => expect has_both_holders(world, shown)
    :loss(_) | :duplicate(_, _) | :phantom(_, _) => {}
  }
}

// Audited alone, the evidence shows the same thing.
fn check_evidence_suffices(world: World, finding: Finding) {
  shown = shown_by(world, finding)
  has_assignment = shown.any(event => event.kind == :assignment)

  // With no assignment at all, the delivery would be refused.
  if finding.anomaly is :wrong_consumer(_, _, _) and not has_assignment { return }
  promises = Promises { ..world.promises, one_consumer_per_partition: has_assignment }

  // An unrelated send keeps an early end from being refused.
  opening = send("opening", -1, -1, :refused)
  alone = run(shown.map(event => event.record()) + [opening], promises, world.ended)
  expect (alone.violations + alone.tolerated).any(again => again.anomaly == finding.anomaly)
}

fn shown_by(world: World, finding: Finding) -> List<Event> {
  finding.evidence.map(entry => world.events[entry.position])
}
