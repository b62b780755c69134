// Breaks talk into lines. If a terminal had to wrap one, the rest would be a row with no name on
// it, and could pass for the server's or another player's.
import ./command { Name, Speech }

const screen_width = 80  // in bytes, since no character takes more columns than it has bytes

pub fn lines(name: Name, speech: Speech) -> List<Text> {
  claim every line in result { line.size <= 80 and line.starts_with("{name} says: ") }

  label = "{name} says: "
  var quoted = List<Text>(), rest: Str = speech
  while not rest.is_empty() {
    words = first_line(rest, screen_width - label.size)
    quoted.push("{label}{words}")
    rest = rest[words.size..].trim_start()
  }

  quoted
}

// As many whole words as fit, or if none does, as many whole characters.
fn first_line(text: Str, room: Size) -> Str {
  if text.size <= room { return text }

  // A space that's just out of reach still ends a word that fits.
  space = text.bytes[..room + 1].find_last(' ') else return text.first_bytes(room)
  text[..space].trim_end()
}
