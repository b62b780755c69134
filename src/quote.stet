// Breaks talk into lines. If a terminal had to wrap one, the rest would be a row with no name on
// it, and could pass for the server's or another player's.
import ./command { Name, Speech }

const screen_width = 80  // in bytes, since no character takes more columns than it has bytes

// Reads the lines back against the speech. Each has to hold its next bytes after the label, and
// only spaces may be skipped before the line after. Returns what's left of the speech, or none if a
// line holds anything else.
spec fn left_after(quoted: [Text], label: [u8], speech: [u8]) -> [u8]? {
  line = quoted.last() else return speech
  rest = try left_after(quoted[..quoted.size - 1], label, speech)
  if line.size < label.size { return none }

  words = line.bytes[label.size..]
  if words.is_prefix_of(rest) { rest[words.size..].trim_start_chars(" ") } else { none }
}

pub fn lines(name: Name, speech: Speech) -> List<Text> {
  claim every line in result { line.size <= 80 and line.starts_with("{name} says: ") }

  // The lines hold all of the speaker's words and no others, in order, less the spaces at the
  // breaks.
  claim left_after(result, "{name} says: ", speech) is some(left) and left.is_empty()

  label = "{name} says: "
  var quoted = List<Text>(), rest: Str = speech
  while not rest.is_empty() {
    invariant left_after(quoted, label, speech) == rest.bytes

    words = first_line(rest, screen_width - label.size)
    quoted.push("{label}{words}")
    rest = rest[words.size..].trim_start_chars(" ")
  }

  quoted
}

// As many whole words as fit, or if none does, as many whole characters.
fn first_line(text: Str, room: Size) -> Str {
  if text.size <= room { return text }

  // A space that's just out of reach still ends a word that fits.
  space = text.bytes[..room + 1].find_last(' ') else return text.first_bytes(room)
  text[..space].trim_end()
}
