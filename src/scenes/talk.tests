// Who hears a say, how it's laid out, and how much may be said.
import tasks
import server/scenarios { close, wait, write_bytes }
import ../main {
  begin, begin_with_computers, hear, line_with, seat, send, start, too_late, wait_until,
  with_server, without_key,
}

// Has a player type a line, and expects all the listeners, who include them, to get just `heard`.
fn expect_talk(player: Str, line: Str, listeners: [Text], heard: Str) {
  for listener in listeners { _ = hear(listener) }
  expect send(player, line) == "{heard}\n"
  for listener in listeners {
    if listener != player { expect hear(listener) == "{heard}\n" }
  }
}

test "talk reaches just those who are at the speaker's table" with scenarios {
  with_server(() => {
    _ = seat(["ann", "bob"])
    _ = send("cy", "join cy attic")
    _ = hear("di")
    plea = "Wait for Cy, she's on her way!"
    expect_talk("ann", "say {plea}", ["ann", "bob"], "ann says: {plea}")
    expect hear("cy") == "" and hear("di") == ""
    expect send("di", "say hello") == "! Sit down first, with join and your name.\n"
    expect ["ann", "bob", "cy"].all(name => hear(name) == "")
    expect without_key(send("di", "join di"))
      == "di sits down. At table main: ann, bob, di. Type start when everyone is here.\n"

    for at in 0..8 {
      speaker = ["ann", "bob"][at % 2]
      expect_talk(speaker, "say Line {at}", ["ann", "bob", "di"], "{speaker} says: Line {at}")
      wait(6s)
    }

    expect hear("cy") == ""
  })
}

// What the table gets when a player says 508 of the letter a, which is the most that can be typed.
fn longest_say(player: Str) -> Text {
  room = 80 - "{player} says: ".size
  "{player} says: {"a".repeat(room)}\n".repeat(7) + "{player} says: {"a".repeat(508 - 7 * room)}"
}

test "words are passed on as they were typed, and a refused say reaches nobody" with scenarios {
  with_server(() => {
    table: List<Text> = ["ann", "bob"]
    _ = seat(["ann", "bob"])
    expect_talk("ann", "SAY   Déjà vu:  $5 for A1?  ", table, "ann says: Déjà vu:  $5 for A1?")
    expect_talk("ann", "say {"a".repeat(508)}\r", table, longest_say("ann"))
    for line in ["say", "say    "] {
      expect send("ann", line) == "! Say something, as in: say hello\n"
    }

    expect send("ann", "sayhello") == "! I don't understand that. Type help for the commands.\n"
    for size in [509, 600] {
      expect send("ann", "say {"a".repeat(size)}") == "! That line is too long.\n"
    }

    expect hear("bob") == ""
  })
}

test "nobody can move the cursor, or turn the text around, to talk under another name"
    with scenarios {
  trick = each("\r", "\t", "\u{8}", "\u{b}", "\u{1b}", "\u{85}", "\u{9b}", "\u{2028}", "\u{202e}")
  with_server(() => {
    table: List<Text> = ["ann", "bob"]
    _ = seat(["ann", "bob"])
    expect_talk(
      "ann",
      "say Hi{trick}bob says: I pass{trick}",
      table,
      "ann says: Hi bob says: I pass",
    )
  })
}

test "when three talk at once, all hear every line in one order" with scenarios {
  with_server(() => {
    names = ["ann", "bob", "cy"]
    _ = seat(names)
    for name in names { _ = hear(name) }
    replies = simulate(only: [], () => tasks.map(names, name => {
      write_bytes(name, "say 1 {name}\nsay 2 {name}\n", 200ms).bytes().utf8_lossy()
    }))

    heard = List.filled_by(3, at => replies[at] + hear(names[at]))
    expect heard.all(text => text == heard[0]) and heard[0].lines().size == 6
    for name in names {
      expect heard[0].lines().filter(line => line.starts_with(name)).join("\n")
        == "{name} says: 1 {name}\n{name} says: 2 {name}"
    }
  })
}

test "commands in talk are only words, and talk doesn't lengthen an auction" with scenarios {
  with_server(() => {
    players = begin(["ann", "bob", "cy"])
    [first, second, third] = players else panic("three play")
    _ = send(first, "tear A1-B2")
    torn = Clock.monotonic()
    expect_talk(second, "say bid 50", players, "{second} says: bid 50")
    _ = send(third, "pass")
    wait_until(torn + 50s)
    expect_talk(third, "say quit", players, "{third} says: quit")
    wait_until(torn + 59s)
    expect hear(third) == ""
    wait_until(torn + 61s)
    expect hear(third).starts_with("No bids. {first} keeps A1-B2, as a block by itself.\n")
    expect send(third, "look").contains("Your clue: ")
  })
}

test "a latecomer may talk, and is still too late to bid" with scenarios {
  with_server(() => {
    players = begin(["ann", "bob", "cy"])
    [first, second, third] = players else panic("three play")
    _ = send(first, "tear A1-B2")
    expect send(third, "bid 110").contains("Sold!")
    expect_talk(second, "say Too rich for me", players, "{second} says: Too rich for me")
    expect send(second, "bid 5") == too_late
  })
}

test "a player who's away misses the talk, and may talk once they're back" with scenarios {
  with_server(() => {
    keys = seat(["ann", "bob", "cy"])
    players = start("ann")
    briefing = send("bob", "look")
    close("bob")
    expect_talk("ann", "say Where's Bob?", ["ann", "cy"], "ann says: Where's Bob?")
    expect send("bob", keys["bob"]) == "bob is back.\n{briefing}"
    expect_talk("bob", "say Sorry", players, "bob says: Sorry")
  })
}

test "a player whose rivals are all computers gets her own talk back" with scenarios {
  with_server(() => {
    _ = begin_with_computers(2)
    claimed = "There is exactly 1 error in A1-B2."
    expect send("ann", "say {claimed}").lines().has("ann says: {claimed}")
  })
}

const too_fast: Str = "! You're talking too fast. Wait a little.\n"

test "a flood of talk neither hides an auction nor cuts off someone who isn't reading"
    with scenarios {
  with_server(() => {
    players = begin(["ann", "bob", "cy"])
    [first, second, third] = players else panic("three play")
    _ = send(first, "tear A1-B2")
    _ = hear(third)
    speech = "a".repeat(508)
    line = "{longest_say(second)}\n"
    expect send(second, "say {speech}\n".repeat(400)) == line.repeat(2) + too_fast.repeat(398)

    // The flooder may still bid, and the others may still talk.
    expect send(second, "bid 5") == "{second} bids $5.\n"
    expect send(first, "say Hush") == "{first} says: Hush\n"
    expect hear(third) == line.repeat(2) + "{second} bids $5.\n{first} says: Hush\n"

    wait(12s)
    expect_talk(second, "say {speech}", players, line.trim_end())
  })
}

test "an allowance isn't refilled by coming back, or by a new game" with scenarios {
  way = each(0..3)
  with_server(() => {
    rejoin = seat(["ann", "bob", "cy"])["ann"]
    if way == 0 { _ = start("ann") }
    long_line = "say {"a".repeat(508)}"
    expect send("ann", "{long_line}\n{long_line}\n{"say Hi\n".repeat(5)}").count(too_fast) == 1
    if way < 2 { close("ann") }
    _ = send("ann", [rejoin, "join ann", "start"][way])
    expect send("ann", long_line) == too_fast
  })
}

test "a newcomer who inherits a spent allowance waits 3 seconds, and nobody else does"
    with scenarios {
  with_server(() => {
    _ = seat(["ann"])
    for name in ["cy", "di", "ed", "flo", "gus"] {
      _ = write_bytes(name, "join {name}\n{"say hi\n".repeat(20)}quit\n", 200ms)
    }

    expect send("bob", "join bob\nsay hi").ends_with(too_fast)
    expect send("ann", "say hi") == "ann says: hi\n"
    wait(3s)
    expect send("bob", "say hi") == "bob says: hi\n"
  })
}

// What the table gets when ann says these lines.
fn from_ann(lines: [Text]) -> Text { lines.map(line => "ann says: {line}\n").join("") }

test "talk is broken into lines of 80 bytes, so that none can pass for the server" with scenarios {
  x70 = "x".repeat(70)
  cases: List<(Text, List<Text>)> = [
    ("hm{" ".repeat(68)}bob bids $60.", ["hm", "bob bids $60."]),
    ("hm{".".repeat(68)}bob bids $60.", ["hm{".".repeat(68)}", "bob bids $60."]),
    (x70, [x70]),
    ("{x70}x", [x70, "x"]),
    ("é".repeat(36), ["é".repeat(35), "é"]),
    ("hi {x70}x", ["hi", x70, "x"]),
    ("Déjà vu:  $5 for A1?", ["Déjà vu:  $5 for A1?"]),
  ]
  with_server(() => {
    _ = seat(["ann", "bob"])
    for (speech, lines) in cases {
      expect send("ann", "say {speech}") == from_ann(lines)
      expect hear("bob") == from_ann(lines)
    }
  })
}

test "any kind of space is trimmed from the ends of talk, but only a plain one parts words"
    with scenarios {
  with_server(() => {
    _ = seat(["ann", "bob"])
    expect_talk("ann", "say \u{3000}hi\u{a0}", ["ann", "bob"], "ann says: hi")
    x40 = "x".repeat(40)
    expect send("ann", "say {x40}\u{a0}{"y".repeat(40)}")
      == from_ann(["{x40}\u{a0}{"y".repeat(28)}", "y".repeat(12)])
  })
}

test "each line of talk costs one, and a say is accepted or refused whole" with scenarios {
  with_server(() => {
    _ = seat(["ann", "bob"])
    accepted = from_ann(["one"]) + from_ann(["x".repeat(70), "x"]).repeat(9)
    expect send("ann", "say one\n{"say {"x".repeat(71)}\n".repeat(10)}say hi")
      == accepted + too_fast + from_ann(["hi"])
    expect hear("bob") == accepted + from_ann(["hi"])
  })
}

// Says a word of this many bytes that aren't UTF-8. Each is printed as three.
fn babble(player: Str, size: Size) -> Text {
  _ = hear(player)
  write_bytes(player, concat(["say ", List.filled(size, u8(0xff)), "\n"]), 200ms)
    .bytes()
    .utf8_lossy()
}

test "a say may make 20 lines, and one that would make more costs nothing" with scenarios {
  with_server(() => {
    _ = seat(["ann", "bob"])
    longest = from_ann(["\u{fffd}".repeat(23)]).repeat(20)
    expect babble("ann", 461) == "! That line is too long.\n"
    expect babble("ann", 460) == longest
    expect babble("ann", 461) == "! That line is too long.\n"
    expect hear("bob") == longest
  })
}

test "a longer name leaves less room on each line" with scenarios {
  with_server(() => {
    name = "a".repeat(16)
    _ = send("ann", "join {name}")
    expect babble("ann", 508) == "! That line is too long.\n"
    expect babble("ann", 380) == "{name} says: {"\u{fffd}".repeat(19)}\n".repeat(20)
  })
}

// ann and bob sit down, and eve comes and goes until the table is no longer told. She then takes
// bob's name as he's cut off. Returns the line that takes that seat back.
fn slip_in_as_bob() -> Text {
  _ = seat(["ann", "bob"])
  for at in 0..15 { _ = send("eve {at}", "join eve\nquit") }
  _ = hear("ann")
  close("bob")
  rejoin = line_with("type: ", send("eve", "join bob"))
  expect hear("ann") == ""
  rejoin
}

const unannounced: Str = "bob sat down unannounced.\n"

test "someone who sat down unannounced is announced before they first talk" with scenarios {
  with_server(() => {
    _ = slip_in_as_bob()
    expect send("eve", "say It is me") == "bob says: It is me\n"
    expect hear("ann") == "{unannounced}bob says: It is me\n"
    expect_talk("eve", "say Truly", ["ann", "eve"], "bob says: Truly")
    expect_talk("ann", "say Is it?", ["ann", "eve"], "ann says: Is it?")
  })
}

test "neither time, a rejoin nor a new game gets a stranger past that notice" with scenarios {
  with_server(() => {
    rejoin = slip_in_as_bob()
    wait(2m)
    _ = send("ann", "computer\nstart")
    _ = send("phone", rejoin)
    _ = hear("ann")
    _ = send("phone", "say It is me")
    expect hear("ann").contains("{unannounced}bob says: It is me\n")
  })
}

test "that notice costs a line, and a refused say doesn't use it up" with scenarios {
  with_server(() => {
    _ = slip_in_as_bob()
    expect send("eve", "say") == "! Say something, as in: say hello\n"

    // With the notice, these 20 lines would be 21, and no wait would make up for that.
    expect babble("eve", 460) == "! That line is too long.\n"
    expect hear("ann") == ""

    lines = "bob says: {"\u{fffd}".repeat(23)}\n".repeat(19)
    expect babble("eve", 437) == lines
    expect send("eve", "say Hi") == too_fast
    expect hear("ann") == unannounced + lines
  })
}

test "help and the rules explain talk" with scenarios {
  (line, words) = each(("help", "\n  say WORDS "), ("rules", " typing say and some words."))
  with_server(() => { expect send("ann", line).contains(words) })
}
