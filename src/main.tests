// Helpers for the tests in scenes/, which run the real main on a simulated network and clock. There
// a wait takes no time, and a race can be repeated.
import tasks
import server/scenarios { close, wait, write_bytes }
import ./helpers { stamps }

pub const lone_hint: Str = "To fill a seat with a computer, type computer.\n"
pub const no_seat: Str = "! No seat has that key. Its game may be over.\n"
pub const too_late: Str = "! Too late: that lot has gone.\n"

pub fn with_server(scenario: fn()) {
  scenarios.run(main, settings: ["--listen", "127.0.0.1:8090"], scenario)
}

// Returns what has arrived on the named connection, which is opened if it has to be.
pub fn hear(player: Str) -> Text { write_bytes(player, "", 200ms).bytes().utf8_lossy() }

// Sends a line, and returns just what arrives after it.
pub fn send(player: Str, line: Str) -> Text {
  _ = hear(player)
  write_bytes(player, "{line}\n", 200ms).bytes().utf8_lossy()
}

pub fn wait_until(time: MonotonicTime) { wait(time - Clock.monotonic()) }

// Returns what follows `label` in the first line that has it.
pub fn line_with(label: Str, text: Str) -> Text {
  rest = text.cut_text(label).1 else panic("no line has {label} in {text}")
  rest.cut('\n').0
}

// A player who joins is first told their key, which is random.
pub fn without_key(reply: Str) -> Text {
  (first, rest) = reply.cut('\n')
  expect first.starts_with("If you're cut off in a game, type: rejoin ")
  rest else ""
}

// Seats these people at the main table. Returns the line that takes each one's seat back.
pub fn seat(names: [Str]) -> Map<Text, Text> {
  Map.of(names, name => (copy name, line_with("type: ", send(name, "join {name}"))))
}

// Starts the game at this player's table, and returns its players in the order of their seats.
pub fn start(player: Str) -> List<Text> {
  purses = line_with("Cash: ", send(player, "start"))
  purses.split(',').map(purse => copy purse.trim().cut(' ').0)
}

// Does both, for a test that needs nobody's key.
pub fn begin(names: [Str]) -> List<Text> {
  _ = seat(names)
  start(names[0])
}

// Starts a game for ann and some computers, and returns the line that takes her seat back.
pub fn begin_with_computers(count: Int) -> Text {
  line_with("type: ", send("ann", "join ann{"\ncomputer".repeat(count)}\nstart"))
}

// Each seller puts up their share, and everyone else passes. Returns what the last pass led to.
pub fn play_without_bids(players: [Text], turns: Int) -> Text {
  var heard = ""
  for turn in 0..turns {
    seller = players[turn % players.size]
    share = line_with("You hold ", send(seller, "look")).trim_suffix(".")
    _ = send(seller, "tear {share}")
    for player in players {
      if player != seller { heard = send(player, "pass") }
    }
  }

  heard
}

// Judges a clue by its words alone, as a player would.
pub fn is_true(clue: Str, crack: Str, twins: Str) -> Bool {
  words = clue.trim_suffix(".").lower_ascii().words().list().map(word => copy word)
  area = stamps(words[words.size - 1])
  subject = if clue.contains("crack") {
    stamps(crack)
  } else if clue.contains("twin") {
    stamps(twins)
  } else {
    stamps(crack) + stamps(twins)
  }

  found = subject.count(stamp => area.has(stamp))
  if words.any(word => word is "no" | "misses" | "neither") { return found == 0 }
  if words.any(word => word is "whole" | "both") { return found == subject.size }
  words.has("exactly") and words.has("{found}")
}

test "computers are seated and dismissed between games" with scenarios {
  with_server(() => {
    expect send("ann", "computer") == "! Sit down first, with join and your name.\n"
    _ = send("ann", "join ann")
    expect send("ann", "computer")
      == "ada (computer) sits down. At table main: ann, ada (computer). A game needs 3 to 6.\n"
    expect send("ann", "computer").starts_with("bea (computer) sits down.")
    for name in ["ann", "cal", "r2d2"] {
      expect send("ann", "dismiss {name}") == "! No computer here has that name.\n"
    }

    expect send("ann", "dismiss ada") == "ada (computer) leaves.\n"
    expect send("ann", "computer").starts_with("ada (computer) sits down.")
    expect send("ann", "look")
      == "At table main: ann, bea (computer), ada (computer). Type start when everyone is here.\n"

    deal = send("ann", "start")
    expect line_with("Cash: ", deal).contains("ada $") and not deal.contains("(computer)")
    for line in ["computer", "dismiss bea", "dismiss ann"] {
      expect send("ann", line) == "! The game has already begun.\n"
    }
  })
}

test "when three ask for two computers each at once, just three are seated" with scenarios {
  with_server(() => {
    names = ["ann", "bob", "cy"]
    _ = seat(names)
    replies = simulate(only: [], () => tasks.map(names, name => send(name, "computer\ncomputer")))
    expect replies.sum(reply => reply.count("! This table is full.\n")) == 3
    expect send("ann", "look").contains("cy, ada (computer), bea (computer), cal (computer). Type")
  })
}

test "computers count as comings and goings, and whoever moves them is always told" with scenarios {
  with_server(() => {
    _ = seat(["ann", "bob"])
    for _ in 0..20 {
      expect send("ann", "computer").starts_with("ada (computer) sits down.")
      expect send("ann", "dismiss ada") == "ada (computer) leaves.\n"
    }

    heard = hear("bob")
    expect (heard.count("sits down."), heard.count("leaves.")) == (14, 14)
    expect heard.ends_with("So many are coming and going that you won't be told for a while.\n")
  })
}

test "between games, computers go when the last person does" with scenarios {
  with_server(() => {
    for line in ["join ann", "computer"] { _ = send("ann", line) }
    _ = send("bob", "join bob")
    _ = send("ann", "quit")
    expect send("bob", "look") == "At table main: ada (computer), bob. A game needs 3 to 6.\n"
    close("bob")
    expect send("cy", "join cy").contains("At table main: cy. A game")
  })
}

test "a computer gives up its seat to a person, but not its name" with scenarios {
  with_server(() => {
    _ = send("bea", "join bea")
    for name in ["ada", "cal", "dot", "eli", "fay"] {
      expect send("bea", "computer").starts_with("{name} (computer) sits down.")
    }

    expect send("bea", "computer") == "! This table is full.\n"
    for name in ["cal", "fay"] {
      expect send("bob", "join {name}") == "! Someone at that table already has that name.\n"
    }

    expect hear("bea") == ""
    news = "fay (computer) leaves.\nbob sits down. At table main: bea, ada (computer), "
      + "cal (computer), dot (computer), eli (computer), bob. Type start when everyone is here.\n"
    expect without_key(send("bob", "join bob")) == news
    expect hear("bea") == news

    for name in ["bea", "bob"] { _ = send(name, "quit") }
    expect send("cy", "join cy").contains("At table main: cy. A game")
  })
}

test "the computer that makes room is the last in the alphabet, and not the last to sit"
    with scenarios {
  with_server(() => {
    _ = send("ann", "join ann\n{"computer\n".repeat(5)}dismiss ada\ncomputer")
    expect without_key(send("bob", "join bob"))
      .starts_with("eli (computer) leaves.\nbob sits down.")
  })
}

test "of seven who join a table of computers at once, five get a seat" with scenarios {
  with_server(() => {
    _ = send("ann", "join ann{"\ncomputer".repeat(5)}")
    names = ["bob", "cy", "di", "ed", "flo", "gus", "hal"]
    replies = simulate(only: [], () => tasks.map(names, name => send(name, "join {name}")))
    expect replies.count(reply => reply == "! That table is full. Name another.\n") == 2
    expect not send("ann", "look").contains("(computer)")
  })
}

test "a lone player can come back to a game with computers for 3 minutes" with scenarios {
  (away, reply) = each((170s, "ann is back."), (185s, no_seat))
  with_server(() => {
    rejoin = begin_with_computers(2)
    close("ann")
    wait(away, jumps: 200)
    expect send("ann", rejoin).starts_with(reply)
  })
}

test "a lone player who quits an auction ends the game, and frees the table" with scenarios {
  with_server(() => {
    rejoin = begin_with_computers(2)
    while not send("ann", "look\ntear A1").contains("For sale by ") { wait(1s) }
    expect send("ann", "quit").ends_with("Goodbye.\n")
    expect send("again", rejoin) == no_seat
    expect send("again", "join ann").contains("At table main: ann. A game")
  })
}

test "a lone player plays a whole game with five computers, who stay for the next" with scenarios {
  with_server(() => {
    rejoin = begin_with_computers(5)
    var heard = "", reply = send("ann", "look")
    while not heard.contains("Everything is turned over.") {
      line: Text = if reply.contains("You hold ") {
        "tear {line_with("You hold ", reply)[..2]}"
      } else if reply.contains(", or pass.") {
        "pass"
      } else {
        ""
      }

      reply = write_bytes("ann", "{line}\n", 20s).bytes().utf8_lossy()
      heard.add(reply)
    }

    expect not ["\n!", "Going, going", "s to tear"].any(sign => heard.contains(sign))
    crack = line_with("Crack: ", heard).cut('.').0
    twins = line_with("Twins: ", heard).cut('.').0
    expect line_with("At table main: ", heard).count(" (computer)") == 5
    purses = line_with("Cash: ", send("ann", "start"))
    for name in ["ann", "ada", "bea", "cal", "dot", "eli"] {
      score = line_with("\n{name} has $", heard)
      expect is_true(line_with(", and knew: ", score), crack, twins)
      expect purses.contains("{name} $")
    }

    // Only ann was given a key, and nothing else takes a seat.
    expect send("eve", "rejoin main ada") == no_seat
    expect send("eve", rejoin).starts_with("ann is back.")
  })
}

test "help and the rules explain computers" with scenarios {
  with_server(() => {
    text = send("ann", each("help", "rules"))
    expect text.contains("computer") and text.contains("dismiss")
  })
}

// Has a player type a line, and expects all the listeners, who include them, to get just `heard`.
fn expect_talk(player: Str, line: Str, listeners: [Text], heard: Str) {
  for listener in listeners { _ = hear(listener) }
  expect send(player, line) == "{heard}\n"
  for listener in listeners {
    if listener != player { expect hear(listener) == "{heard}\n" }
  }
}

test "talk reaches just those who are at the speaker's table" with scenarios {
  with_server(() => {
    _ = seat(["ann", "bob"])
    _ = send("cy", "join cy attic")
    _ = hear("di")
    plea = "Wait for Cy, she's on her way!"
    expect_talk("ann", "say {plea}", ["ann", "bob"], "ann says: {plea}")
    expect hear("cy") == "" and hear("di") == ""
    expect send("di", "say hello") == "! Sit down first, with join and your name.\n"
    expect ["ann", "bob", "cy"].all(name => hear(name) == "")
    expect without_key(send("di", "join di"))
      == "di sits down. At table main: ann, bob, di. Type start when everyone is here.\n"

    for at in 0..8 {
      speaker = ["ann", "bob"][at % 2]
      expect_talk(speaker, "say Line {at}", ["ann", "bob", "di"], "{speaker} says: Line {at}")
      wait(6s)
    }

    expect hear("cy") == ""
  })
}

// What the table gets when a player says 508 of the letter a, which is the most that can be typed.
fn longest_say(player: Str) -> Text {
  room = 80 - "{player} says: ".size
  "{player} says: {"a".repeat(room)}\n".repeat(7) + "{player} says: {"a".repeat(508 - 7 * room)}"
}

test "words are passed on as they were typed, and a refused say reaches nobody" with scenarios {
  with_server(() => {
    table: List<Text> = ["ann", "bob"]
    _ = seat(["ann", "bob"])
    expect_talk("ann", "SAY   Déjà vu:  $5 for A1?  ", table, "ann says: Déjà vu:  $5 for A1?")
    expect_talk("ann", "say {"a".repeat(508)}\r", table, longest_say("ann"))
    for line in ["say", "say    "] {
      expect send("ann", line) == "! Say something, as in: say hello\n"
    }

    expect send("ann", "sayhello") == "! I don't understand that. Type help for the commands.\n"
    for size in [509, 600] {
      expect send("ann", "say {"a".repeat(size)}") == "! That line is too long.\n"
    }

    expect hear("bob") == ""
  })
}

test "nobody can move the cursor, or turn the text around, to talk under another name"
    with scenarios {
  trick = each("\r", "\t", "\u{8}", "\u{b}", "\u{1b}", "\u{85}", "\u{9b}", "\u{2028}", "\u{202e}")
  with_server(() => {
    table: List<Text> = ["ann", "bob"]
    _ = seat(["ann", "bob"])
    expect_talk(
      "ann",
      "say Hi{trick}bob says: I pass{trick}",
      table,
      "ann says: Hi bob says: I pass",
    )
  })
}

test "when three talk at once, all hear every line in one order" with scenarios {
  with_server(() => {
    names = ["ann", "bob", "cy"]
    _ = seat(names)
    for name in names { _ = hear(name) }
    replies = simulate(only: [], () => tasks.map(names, name => {
      write_bytes(name, "say 1 {name}\nsay 2 {name}\n", 200ms).bytes().utf8_lossy()
    }))

    heard = List.filled_by(3, at => replies[at] + hear(names[at]))
    expect heard.all(text => text == heard[0]) and heard[0].lines().size == 6
    for name in names {
      expect heard[0].lines().filter(line => line.starts_with(name)).join("\n")
        == "{name} says: 1 {name}\n{name} says: 2 {name}"
    }
  })
}

test "commands in talk are only words, and talk doesn't lengthen an auction" with scenarios {
  with_server(() => {
    players = begin(["ann", "bob", "cy"])
    [first, second, third] = players else panic("three play")
    _ = send(first, "tear A1-B2")
    torn = Clock.monotonic()
    expect_talk(second, "say bid 50", players, "{second} says: bid 50")
    _ = send(third, "pass")
    wait_until(torn + 50s)
    expect_talk(third, "say quit", players, "{third} says: quit")
    wait_until(torn + 59s)
    expect hear(third) == ""
    wait_until(torn + 61s)
    expect hear(third).starts_with("No bids. {first} keeps A1-B2, as a block by itself.\n")
    expect send(third, "look").contains("Your clue: ")
  })
}

test "a latecomer may talk, and is still too late to bid" with scenarios {
  with_server(() => {
    players = begin(["ann", "bob", "cy"])
    [first, second, third] = players else panic("three play")
    _ = send(first, "tear A1-B2")
    expect send(third, "bid 110").contains("Sold!")
    expect_talk(second, "say Too rich for me", players, "{second} says: Too rich for me")
    expect send(second, "bid 5") == too_late
  })
}

test "a player who's away misses the talk, and may talk once they're back" with scenarios {
  with_server(() => {
    keys = seat(["ann", "bob", "cy"])
    players = start("ann")
    briefing = send("bob", "look")
    close("bob")
    expect_talk("ann", "say Where's Bob?", ["ann", "cy"], "ann says: Where's Bob?")
    expect send("bob", keys["bob"]) == "bob is back.\n{briefing}"
    expect_talk("bob", "say Sorry", players, "bob says: Sorry")
  })
}

test "a player whose rivals are all computers gets her own talk back" with scenarios {
  with_server(() => {
    _ = begin_with_computers(2)
    claimed = "There is exactly 1 error in A1-B2."
    expect send("ann", "say {claimed}").lines().has("ann says: {claimed}")
  })
}

const too_fast: Str = "! You're talking too fast. Wait a little.\n"

test "a flood of talk neither hides an auction nor cuts off someone who isn't reading"
    with scenarios {
  with_server(() => {
    players = begin(["ann", "bob", "cy"])
    [first, second, third] = players else panic("three play")
    _ = send(first, "tear A1-B2")
    _ = hear(third)
    speech = "a".repeat(508)
    line = "{longest_say(second)}\n"
    expect send(second, "say {speech}\n".repeat(400)) == line.repeat(2) + too_fast.repeat(398)

    // The flooder may still bid, and the others may still talk.
    expect send(second, "bid 5") == "{second} bids $5.\n"
    expect send(first, "say Hush") == "{first} says: Hush\n"
    expect hear(third) == line.repeat(2) + "{second} bids $5.\n{first} says: Hush\n"

    wait(12s)
    expect_talk(second, "say {speech}", players, line.trim_end())
  })
}

test "an allowance isn't refilled by coming back, or by a new game" with scenarios {
  way = each(0..3)
  with_server(() => {
    rejoin = seat(["ann", "bob", "cy"])["ann"]
    if way == 0 { _ = start("ann") }
    long_line = "say {"a".repeat(508)}"
    expect send("ann", "{long_line}\n{long_line}\n{"say Hi\n".repeat(5)}").count(too_fast) == 1
    if way < 2 { close("ann") }
    _ = send("ann", [rejoin, "join ann", "start"][way])
    expect send("ann", long_line) == too_fast
  })
}

// What the table gets when ann says these lines.
fn from_ann(lines: [Text]) -> Text { lines.map(line => "ann says: {line}\n").join("") }

test "talk is broken into lines of 80 bytes, so that none can pass for the server" with scenarios {
  x70 = "x".repeat(70)
  cases: List<(Text, List<Text>)> = [
    ("hm{" ".repeat(68)}bob bids $60.", ["hm", "bob bids $60."]),
    ("hm{".".repeat(68)}bob bids $60.", ["hm{".".repeat(68)}", "bob bids $60."]),
    (x70, [x70]),
    ("{x70}x", [x70, "x"]),
    ("é".repeat(36), ["é".repeat(35), "é"]),
    ("hi {x70}x", ["hi", x70, "x"]),
    ("Déjà vu:  $5 for A1?", ["Déjà vu:  $5 for A1?"]),
  ]
  with_server(() => {
    _ = seat(["ann", "bob"])
    for (speech, lines) in cases {
      expect send("ann", "say {speech}") == from_ann(lines)
      expect hear("bob") == from_ann(lines)
    }
  })
}

test "each line of talk costs one, and a say is accepted or refused whole" with scenarios {
  with_server(() => {
    _ = seat(["ann", "bob"])
    accepted = from_ann(["one"]) + from_ann(["x".repeat(70), "x"]).repeat(9)
    expect send("ann", "say one\n{"say {"x".repeat(71)}\n".repeat(10)}say hi")
      == accepted + too_fast + from_ann(["hi"])
    expect hear("bob") == accepted + from_ann(["hi"])
  })
}

// Says a word of this many bytes that aren't UTF-8. Each is printed as three.
fn babble(player: Str, size: Size) -> Text {
  _ = hear(player)
  write_bytes(player, concat(["say ", List.filled(size, u8(0xff)), "\n"]), 200ms)
    .bytes()
    .utf8_lossy()
}

test "a say may make 20 lines, and one that would make more costs nothing" with scenarios {
  with_server(() => {
    _ = seat(["ann", "bob"])
    longest = from_ann(["\u{fffd}".repeat(23)]).repeat(20)
    expect babble("ann", 461) == "! That line is too long.\n"
    expect babble("ann", 460) == longest
    expect babble("ann", 461) == "! That line is too long.\n"
    expect hear("bob") == longest
  })
}

test "a longer name leaves less room on each line" with scenarios {
  with_server(() => {
    name = "a".repeat(16)
    _ = send("ann", "join {name}")
    expect babble("ann", 508) == "! That line is too long.\n"
    expect babble("ann", 380) == "{name} says: {"\u{fffd}".repeat(19)}\n".repeat(20)
  })
}

// ann and bob sit down, and eve comes and goes until the table is no longer told. She then takes
// bob's name as he's cut off. Returns the line that takes that seat back.
fn slip_in_as_bob() -> Text {
  _ = seat(["ann", "bob"])
  for at in 0..15 { _ = send("eve {at}", "join eve\nquit") }
  _ = hear("ann")
  close("bob")
  rejoin = line_with("type: ", send("eve", "join bob"))
  expect hear("ann") == ""
  rejoin
}

const unannounced: Str = "bob sat down unannounced.\n"

test "someone who sat down unannounced is announced before they first talk" with scenarios {
  with_server(() => {
    _ = slip_in_as_bob()
    expect send("eve", "say It is me") == "bob says: It is me\n"
    expect hear("ann") == "{unannounced}bob says: It is me\n"
    expect_talk("eve", "say Truly", ["ann", "eve"], "bob says: Truly")
    expect_talk("ann", "say Is it?", ["ann", "eve"], "ann says: Is it?")
  })
}

test "neither time, a rejoin nor a new game gets a stranger past that notice" with scenarios {
  with_server(() => {
    rejoin = slip_in_as_bob()
    wait(2m)
    _ = send("ann", "computer\nstart")
    _ = send("phone", rejoin)
    _ = hear("ann")
    _ = send("phone", "say It is me")
    expect hear("ann").contains("{unannounced}bob says: It is me\n")
  })
}

test "that notice costs a line, and a refused say doesn't use it up" with scenarios {
  with_server(() => {
    _ = slip_in_as_bob()
    expect send("eve", "say") == "! Say something, as in: say hello\n"

    // With the notice, these 20 lines would be 21, and no wait would make up for that.
    expect babble("eve", 460) == "! That line is too long.\n"
    expect hear("ann") == ""

    lines = "bob says: {"\u{fffd}".repeat(23)}\n".repeat(19)
    expect babble("eve", 437) == lines
    expect send("eve", "say Hi") == too_fast
    expect hear("ann") == unannounced + lines
  })
}

test "help and the rules explain talk" with scenarios {
  (line, words) = each(("help", "\n  say WORDS "), ("rules", " typing say and some words."))
  with_server(() => { expect send("ann", line).contains(words) })
}
