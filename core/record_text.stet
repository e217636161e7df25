// The line that a record has in a finding's evidence.
part of records

pub Record is Shown {
  fn text(self) -> Text {
    line = match self {
      :send(send) => {
        key = optional_name("with key", send.key)
        "{send.producer} sent {send.message}{key}: {send.answer} after {send.ended - send.started}"
      }
      :delivery(delivery) => {
        source = optional_name("from", delivery.partition)
        offset = if delivery.offset is some(given) { " at offset {given}" } else { "" }
        receipt = optional_name("with receipt", delivery.receipt)
        place = if delivery.place_in_batch != 0 {
          ", at place {delivery.place_in_batch} in its batch"
        } else {
          ""
        }

        "{delivery.consumer} received {delivery.message}{source}{offset}{receipt}{place}"
      }
      :ack(ack) => {
        receipt = optional_name("with receipt", ack.receipt)
        outcome = "{ack.answer} after {ack.ended - ack.started}"
        "{ack.consumer} acknowledged {ack.message}{receipt}: {outcome}"
      }
      :assignment(held) => {
        end = if held.until is some(time) { "{time}" } else { "the end" }
        "{held.consumer} held {held.partition} until {end}"
      }
      :commit(commit) => {
        outcome = "{commit.answer} after {commit.ended - commit.started}"
        "{commit.consumer} committed {commit.partition} up to offset {commit.offset}: {outcome}"
      }
    }

    escape_controls(line)
  }
}

fn optional_name(label: Str, name: Str?) -> Text {
  if name is some(given) { " {label} {given}" } else { "" }
}
