// Makes text safe to print, though the names in it came from the queue under test.

// Writes each character that could end the line, or disguise it, as an escape. Pass it the whole
// line, so that no name in it can be missed.
pub fn escape_controls(line: Str) -> Text {
  var text = ""
  for char in line.chars {
    match char {
      '\n' => text.add(`\n`)
      '\r' => text.add(`\r`)
      '\t' => text.add(`\t`)
      _ if char.is_unsafe_to_print() => text.add("\\u\{{Int(char).hex(1)}}")
      else => text.push_char(char)
    }
  }

  text
}
