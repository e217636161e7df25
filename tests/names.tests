// A name comes from the queue under test, so it may be anything.
import json
import queueaudit { Anomaly, Cause, Finding, LoggedRecord, Origin, Record, Report }
import ./helpers { ack, assign, commit, deliver, run, send }

// Each kind of record, with this name in every field that takes one.
fn records_naming(name: Str) -> List<Record> {
  [
    send(name, 0, 1, key: name, producer: name),
    deliver(name, 2, name, 1, name, name, offset: 0),
    ack(name, 3, 4, :accepted, name, name),
    assign(name, 0, 5, name),
    commit(0, 6, 7, :accepted, name, name),
  ]
}

fn anomalies_naming(name: Str) -> List<Anomaly> {
  var anomalies: List<Anomaly> = [
    :loss(name),
    :overtaking(name, name),
    :shared_partition(name, name, name),
    :wrong_consumer(name, name, name),
  ]

  for cause in Cause.all { anomalies.push(:duplicate(name, cause)) }
  for origin in Origin.all { anomalies.push(:phantom(name, origin)) }
  anomalies
}

// The text of a report that has each kind of finding, and cites each kind of record.
fn report_naming(name: Str) -> Text {
  evidence = records_naming(name).map(record => LoggedRecord { position: 0, record })
  violations = anomalies_naming(name).map(anomaly => Finding { anomaly, evidence })
  "{Report { messages: [], violations, tolerated: [] }}"
}

fn shown(name: Str) -> Text { "{Anomaly.loss(name)}".trim_suffix(" was lost") }

test shown {
  "a\nb"                          => `a\nb`
  "\r\t"                          => `\r\t`
  "\u{0}\u{1b}[2J\u{7f}"          => `\u{0}\u{1b}[2J\u{7f}`
  "\u{85}\u{2028}\u{202e}"        => `\u{85}\u{2028}\u{202e}`
  `café "naïve" 日本 domain\user` => `café "naïve" 日本 domain\user`
}

test "any name is shown alike wherever it comes, with nothing unsafe to print" (name: Text) {
  expect not shown(name).chars.any(char => char.is_unsafe_to_print())
  expect report_naming(name) == report_naming("NAME").replace("NAME", shown(name))
}

test "each control character has an escape of its own, wherever it comes" {
  codes = List.filled_by(0xa0, code => code).filter(code => code < 0x20 or code >= 0x7f)
  controls = codes.map(code => "{Char(u8(code))}")
  expect Set.of(controls.map(name => shown(name))).size == controls.size
  for name in controls {
    expect shown(name).starts_with(`\`) and shown(name).bytes.all(byte => byte is '!'..='~')
    expect report_naming(name) == report_naming("NAME").replace("NAME", shown(name))
  }
}

test "fields and JSON keep a name as it was given" (suffix: Text) {
  name = "\n{suffix}"
  records = records_naming(name)
  message = run(records).messages[0]
  expect message.id == name and message.history.map(entry => entry.record) == records[..3]
  for record in records {
    expect json.decode_strict<Record>(json.encode(record)) == record
  }
}
