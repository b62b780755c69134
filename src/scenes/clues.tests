// What a clue tells its owner, and that it tells nobody else.
import server/scenarios { wait, write_bytes }
import ../main { begin, hear, line_with, send, with_server }

test "odds and estimates go only to the player who asks" with scenarios {
  with_server(() => {
    [seller, second, third] = begin(["ann", "bob", "cy"]) else panic("three play")
    expect send(second, "value") == "! Nothing is for sale yet.\n"
    expect send(second, "value A1 B2") == "! Those stamps don't hold together in one piece.\n"
    expect send(second, "value A3-J4").ends_with("100% to have an error, and $165 on average.\n")
    expect send(second, "odds") != send(third, "odds")

    _ = send(seller, "tear A1-B1")
    estimate = send(second, "value")
    expect estimate.starts_with("A1-B1 (strip of 2) is worth $4 with no errors, $34 with 1")
    expect estimate == send(second, "value B1 A1")
    expect send(second, "odds").lines().size == 15
    expect hear(seller) == ""
  })
}

test "nobody is quoted a price for three errors, or for stamps in different blocks" with scenarios {
  with_server(() => {
    seller = begin(["ann", "bob", "cy"])[0]
    prices = "$16 with no errors, $76 with 1, $156 with 2."
    apart = "! Those stamps are in different blocks, and torn blocks never rejoin.\n"
    expect line_with("A3-B4 (square of 4) is worth ", send(seller, "value A3-B4")) == prices
    expect send(seller, "value A2-A3") == apart
    expect send(seller, "value A1 J6") == "! Those stamps don't hold together in one piece.\n"

    expect line_with("Worth ", send(seller, "tear A1-B2")) == prices
    expect send(seller, "value B1-C1") == apart
  })
}

// Sends a line, and adds what then arrives on each connection to all that it has heard.
fn send_and_record(edit heard: Map<Text, Text>, player: Str, line: Str) {
  heard.get_or_insert(player, "").add(write_bytes(player, "{line}\n", 200ms).bytes().utf8_lossy())
  for name in heard.keys() { heard[name].add(hear(name)) }
}

test "no connection is sent another's clue or key, whatever it types" with scenarios {
  with_server(() => {
    players: List<Text> = ["ann", "bob", "cy", "di"]
    var heard = Map<Text, Text>()
    for player in players { send_and_record(edit heard, player, "join {player}") }
    lines = [
      "rejoin main guess", "start", "join eve", "look", "odds", "tear A1", "tear F1",
      "value", "value A1-B2", "bid 101", "bid 1", "pass\npass", "look", "clue",
    ]
    for line in lines {
      for name in players + ["eve"] { send_and_record(edit heard, name, line) }
    }

    wait(170s)
    send_and_record(edit heard, "eve", "look")
    expect heard["ann"].contains("Sold!") and heard["ann"].contains("15s to tear")
    expect heard.any((_, text) => text.contains("! You've passed on this lot."))
    for player in players {
      for secret in [
        line_with("Your clue: ", heard[player]),
        line_with("rejoin main ", heard[player]),
      ] {
        expect heard.keys().filter(name => heard[name].contains(secret)) == [player]
      }
    }
  })
}
