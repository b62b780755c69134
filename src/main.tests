// These tests run the real main on a simulated network and clock, so a wait takes no time and a
// race can be repeated.
import tasks
import server/scenarios { checkpoint, close, send_sigterm, wait, write_bytes }

fn with_server(scenario: fn()) {
  scenarios.run(main, settings: ["--listen", "127.0.0.1:8090"], scenario)
}

// Returns what has arrived on the named connection, which is opened if it has to be.
fn hear(player: Str) -> Text { write_bytes(player, "", 200ms).bytes().utf8_lossy() }

// Sends a line, and returns just what arrives after it.
fn say(player: Str, line: Str) -> Text {
  _ = hear(player)
  write_bytes(player, "{line}\n", 200ms).bytes().utf8_lossy()
}

test "players hear who comes to their own table, and who goes" with scenarios {
  with_server(() => {
    expect hear("ann").starts_with("THE UPSIDE-DOWN STAMP")
    expect say("ann", "join ann") == "ann sits down. At table main: ann.\n"
    expect say("bob", "JOIN Bob\r") == "bob sits down. At table main: ann, bob.\n"
    expect say("cy", "join ann attic") == "ann sits down. At table attic: ann.\n"
    expect say("bob", "quit") == "Goodbye.\n"
    expect hear("ann") == "bob sits down. At table main: ann, bob.\nbob leaves.\n"
    expect hear("cy") == ""
  })
}

test "a name is free again once its connection drops" with scenarios {
  with_server(() => {
    _ = say("first", "join ann")
    expect say("first", "join bob attic") == "! You already have a seat.\n"
    expect say("second", "join ann") == "! Someone at that table already has that name.\n"
    close("first")
    expect say("second", "join ann") == "ann sits down. At table main: ann.\n"
  })
}

test "a slip of the keyboard doesn't end the connection" with scenarios {
  with_server(() => {
    expect say("ann", "jion ann") == "! I don't understand that. Type help for the commands.\n"
    expect say("ann", " ") == ""
    expect say("ann", "a".repeat(2000)) == "! That line is too long.\n"
    expect say("ann", "help").starts_with("Commands:")
  })
}

test "a web page can't post commands" with scenarios {
  with_server(() => {
    _ = say("ann", "join ann")
    expect write_bytes("page", "POST / HTTP/1.1\r\n\r\njoin eve\n", 1s).is_closed()
    expect hear("ann") == ""
  })
}

test "of eight who join at once, six get a seat" with scenarios {
  with_server(() => {
    names = ["ann", "bob", "cy", "di", "ed", "flo", "gus", "hal"]
    replies = simulate(only: [], () => tasks.map(names, name => say(name, "join {name}")))
    expect replies.count(reply => reply == "! That table is full. Name another.\n") == 2
  })
}

test "only a client without a seat is dropped for being silent" with scenarios {
  with_server(() => {
    _ = hear("lurker")
    _ = say("ann", "join ann")
    wait(11m)
    expect hear("lurker") == "! You didn't sit down, so goodbye.\n"
    expect say("ann", "join ann") == "! You already have a seat.\n"
  })
}

test "a shutdown tells the players, and doesn't wait for them" with scenarios {
  with_server(() => {
    _ = say("ann", "join ann")
    since = checkpoint()
    send_sigterm()
    expect hear("ann") == "! The server is shutting down.\n"
    expect since.exit_codes() == [0]
  })
}
