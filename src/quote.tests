import random { Rng }
import ./command { Refusal }
import ./mail { ClientId, Mail }
import ./room { Room }

// A word, of characters that take 1 to 4 bytes, and the spaces after it.
data Phrase { word: Text, gap: Int }

fn random_phrase(edit rng: Rng) -> Phrase {
  letters: List<Text> = ["x", ".", "é", "切", "👩"]
  kinds = 1 + rng.below(letters.size)
  length = 1 + rng.below([4, 12, 40, 80][rng.below(4)])
  word = List.filled_by(length, _ => letters[rng.below(kinds)]).join("")
  Phrase { word, gap: 1 + rng.below([1, 3, 80][rng.below(3)]) }
}

// Lays out talk as the rules describe it, a word or a character at a time.
fn rows_by_the_rules(label: Str, phrases: [Phrase]) -> List<Text> {
  var rows = List<Text>(), gap = ""
  for phrase in phrases {
    if rows.last() is some(row) and row.size + gap.size + phrase.word.size <= 80 {
      rows[rows.size - 1].add("{gap}{phrase.word}")
    } else {
      rows.push(label)
      for char in phrase.word.chars {
        if rows[rows.size - 1].size + char.utf8_size() > 80 { rows.push(label) }
        rows[rows.size - 1].push_char(char)
      }
    }

    gap = " ".repeat(phrase.gap)
  }

  rows
}

test "on 80 columns, every row of talk begins with its speaker's name, and is as full as it can be" (
  seed: u32,
) {
  var rng = random.new(seed)
  for _ in 0..20 {
    name: Name = "z".repeat(1 + rng.below(16))
    phrases = List.filled_by(1 + rng.below(24), _ => random_phrase(edit rng))
    typed = phrases.map(phrase => phrase.word + " ".repeat(phrase.gap)).join("")
    expected = rows_by_the_rules("{name} says: ", phrases)

    var room = Room("main"), mail: Mail = []
    room.join(edit mail, Clock.monotonic(), ClientId(0), name)
    mail.clear()
    room.say(edit mail, Clock.monotonic(), ClientId(0), typed.trim()) catch Refusal(refusal) {
      expect expected.size > 20 and refusal.reason == "That line is too long."
      continue
    }

    rows = mail.flat_map(letter => letter.text.lines().map(row => copy row))
    expect rows.all(row => row.size <= 80 and row.starts_with("{name} says: "))
    expect rows == expected and rows.size <= 20
  }
}
