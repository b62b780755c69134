// Helpers for the tests in scenes/, which run the real main on a simulated network and clock. There
// a wait takes no time, and a race can be repeated.
import server/scenarios { wait, write_bytes }
import ./helpers { stamps }

pub const lone_hint: Str = "To fill a seat with a computer, type computer.\n"
pub const no_seat: Str = "! No seat has that key. Its game may be over.\n"
pub const too_late: Str = "! Too late: that lot has gone.\n"

pub fn with_server(scenario: fn()) {
  scenarios.run(main, settings: ["--listen", "127.0.0.1:8090"], scenario)
}

// Returns what has arrived on the named connection, which is opened if it has to be.
pub fn hear(player: Str) -> Text { write_bytes(player, "", 200ms).bytes().utf8_lossy() }

// Sends a line, and returns just what arrives after it.
pub fn send(player: Str, line: Str) -> Text {
  _ = hear(player)
  write_bytes(player, "{line}\n", 200ms).bytes().utf8_lossy()
}

pub fn wait_until(time: MonotonicTime) { wait(time - Clock.monotonic()) }

// Returns what follows `label` in the first line that has it.
pub fn line_with(label: Str, text: Str) -> Text {
  rest = text.cut_text(label).1 else panic("no line has {label} in {text}")
  rest.cut('\n').0
}

// A player who joins is first told their key, which is random.
pub fn without_key(reply: Str) -> Text {
  (first, rest) = reply.cut('\n')
  expect first.starts_with("If you're cut off in a game, type: rejoin ")
  rest else ""
}

// Seats these people at the main table. Returns the line that takes each one's seat back.
pub fn seat(names: [Str]) -> Map<Text, Text> {
  Map.of(names, name => (copy name, line_with("type: ", send(name, "join {name}"))))
}

// Starts the game at this player's table, and returns its players in the order of their seats.
pub fn start(player: Str) -> List<Text> {
  purses = line_with("Cash: ", send(player, "start"))
  purses.split(',').map(purse => copy purse.trim().cut(' ').0)
}

// Does both, for a test that needs nobody's key.
pub fn begin(names: [Str]) -> List<Text> {
  _ = seat(names)
  start(names[0])
}

// Starts a game for ann and some computers, and returns the line that takes her seat back.
pub fn begin_with_computers(count: Int) -> Text {
  line_with("type: ", send("ann", "join ann{"\ncomputer".repeat(count)}\nstart"))
}

// Each seller puts up their share, and everyone else passes. Returns what the last pass led to.
pub fn play_without_bids(players: [Text], turns: Int) -> Text {
  var heard = ""
  for turn in 0..turns {
    seller = players[turn % players.size]
    share = line_with("You hold ", send(seller, "look")).trim_suffix(".")
    _ = send(seller, "tear {share}")
    for player in players {
      if player != seller { heard = send(player, "pass") }
    }
  }

  heard
}

// Judges a clue by its words alone, as a player would.
pub fn is_true(clue: Str, crack: Str, twins: Str) -> Bool {
  words = clue.trim_suffix(".").lower_ascii().words().list().map(word => copy word)
  area = stamps(words[words.size - 1])
  subject = if clue.contains("crack") {
    stamps(crack)
  } else if clue.contains("twin") {
    stamps(twins)
  } else {
    stamps(crack) + stamps(twins)
  }

  found = subject.count(stamp => area.has(stamp))
  if words.any(word => word is "no" | "misses" | "neither") { return found == 0 }
  if words.any(word => word is "whole" | "both") { return found == subject.size }
  words.has("exactly") and words.has("{found}")
}
