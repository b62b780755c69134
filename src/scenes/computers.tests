// Seating computers, and playing with them.
import tasks
import server/scenarios { close, wait, write_bytes }
import ../main {
  begin_with_computers, hear, is_true, line_with, no_seat, seat, send, with_server, without_key,
}

test "computers are seated and dismissed between games" with scenarios {
  with_server(() => {
    expect send("ann", "computer") == "! Sit down first, with join and your name.\n"
    _ = send("ann", "join ann")
    expect send("ann", "computer")
      == "ada (computer) sits down. At table main: ann, ada (computer). A game needs 3 to 6.\n"
    expect send("ann", "computer").starts_with("bea (computer) sits down.")
    for name in ["ann", "cal", "r2d2"] {
      expect send("ann", "dismiss {name}") == "! No computer here has that name.\n"
    }

    expect send("ann", "dismiss ada") == "ada (computer) leaves.\n"
    expect send("ann", "computer").starts_with("ada (computer) sits down.")
    expect send("ann", "look")
      == "At table main: ann, bea (computer), ada (computer). Type start when everyone is here.\n"

    deal = send("ann", "start")
    expect line_with("Cash: ", deal).contains("ada $") and not deal.contains("(computer)")
    for line in ["computer", "dismiss bea", "dismiss ann"] {
      expect send("ann", line) == "! The game has already begun.\n"
    }
  })
}

test "when three ask for two computers each at once, just three are seated" with scenarios {
  with_server(() => {
    names = ["ann", "bob", "cy"]
    _ = seat(names)
    replies = simulate(only: [], () => tasks.map(names, name => send(name, "computer\ncomputer")))
    expect replies.sum(reply => reply.count("! This table is full.\n")) == 3
    expect send("ann", "look").contains("cy, ada (computer), bea (computer), cal (computer). Type")
  })
}

test "computers count as comings and goings, and whoever moves them is always told" with scenarios {
  with_server(() => {
    _ = seat(["ann", "bob"])
    for _ in 0..20 {
      expect send("ann", "computer").starts_with("ada (computer) sits down.")
      expect send("ann", "dismiss ada") == "ada (computer) leaves.\n"
    }

    heard = hear("bob")
    expect (heard.count("sits down."), heard.count("leaves.")) == (14, 14)
    expect heard.ends_with("So many are coming and going that you won't be told for a while.\n")
  })
}

test "between games, computers go when the last person does" with scenarios {
  with_server(() => {
    for line in ["join ann", "computer"] { _ = send("ann", line) }
    _ = send("bob", "join bob")
    _ = send("ann", "quit")
    expect send("bob", "look") == "At table main: ada (computer), bob. A game needs 3 to 6.\n"
    close("bob")
    expect send("cy", "join cy").contains("At table main: cy. A game")
  })
}

test "a computer gives up its seat to a person, but not its name" with scenarios {
  with_server(() => {
    _ = send("bea", "join bea")
    for name in ["ada", "cal", "dot", "eli", "fay"] {
      expect send("bea", "computer").starts_with("{name} (computer) sits down.")
    }

    expect send("bea", "computer") == "! This table is full.\n"
    for name in ["cal", "fay"] {
      expect send("bob", "join {name}") == "! Someone at that table already has that name.\n"
    }

    expect hear("bea") == ""
    news = "fay (computer) leaves.\nbob sits down. At table main: bea, ada (computer), "
      + "cal (computer), dot (computer), eli (computer), bob. Type start when everyone is here.\n"
    expect without_key(send("bob", "join bob")) == news
    expect hear("bea") == news

    for name in ["bea", "bob"] { _ = send(name, "quit") }
    expect send("cy", "join cy").contains("At table main: cy. A game")
  })
}

test "the computer that makes room is the last in the alphabet, and not the last to sit"
    with scenarios {
  with_server(() => {
    _ = send("ann", "join ann\n{"computer\n".repeat(5)}dismiss ada\ncomputer")
    expect without_key(send("bob", "join bob"))
      .starts_with("eli (computer) leaves.\nbob sits down.")
  })
}

test "of seven who join a table of computers at once, five get a seat" with scenarios {
  with_server(() => {
    _ = send("ann", "join ann{"\ncomputer".repeat(5)}")
    names = ["bob", "cy", "di", "ed", "flo", "gus", "hal"]
    replies = simulate(only: [], () => tasks.map(names, name => send(name, "join {name}")))
    expect replies.count(reply => reply == "! That table is full. Name another.\n") == 2
    expect not send("ann", "look").contains("(computer)")
  })
}

test "a lone player can come back to a game with computers for 3 minutes" with scenarios {
  (away, reply) = each((170s, "ann is back."), (185s, no_seat))
  with_server(() => {
    rejoin = begin_with_computers(2)
    close("ann")
    wait(away, jumps: 200)
    expect send("ann", rejoin).starts_with(reply)
  })
}

test "a lone player who quits an auction ends the game, and frees the table" with scenarios {
  with_server(() => {
    rejoin = begin_with_computers(2)
    while not send("ann", "look\ntear A1").contains("For sale by ") { wait(1s) }
    expect send("ann", "quit").ends_with("Goodbye.\n")
    expect send("again", rejoin) == no_seat
    expect send("again", "join ann").contains("At table main: ann. A game")
  })
}

test "a lone player plays a whole game with five computers, who stay for the next" with scenarios {
  with_server(() => {
    rejoin = begin_with_computers(5)
    var heard = "", reply = send("ann", "look")
    while not heard.contains("Everything is turned over.") {
      line: Text = if reply.contains("You hold ") {
        "tear {line_with("You hold ", reply)[..2]}"
      } else if reply.contains(", or pass.") {
        "pass"
      } else {
        ""
      }

      reply = write_bytes("ann", "{line}\n", 20s).bytes().utf8_lossy()
      heard.add(reply)
    }

    expect not ["\n!", "Going, going", "s to tear"].any(sign => heard.contains(sign))
    crack = line_with("Crack: ", heard).cut('.').0
    twins = line_with("Twins: ", heard).cut('.').0
    expect line_with("At table main: ", heard).count(" (computer)") == 5
    purses = line_with("Cash: ", send("ann", "start"))
    for name in ["ann", "ada", "bea", "cal", "dot", "eli"] {
      score = line_with("\n{name} has $", heard)
      expect is_true(line_with(", and knew: ", score), crack, twins)
      expect purses.contains("{name} $")
    }

    // Only ann was given a key, and nothing else takes a seat.
    expect send("eve", "rejoin main ada") == no_seat
    expect send("eve", rejoin).starts_with("ann is back.")
  })
}

test "help and the rules explain computers" with scenarios {
  with_server(() => {
    text = send("ann", each("help", "rules"))
    expect text.contains("computer") and text.contains("dismiss")
  })
}
