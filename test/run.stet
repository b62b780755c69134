// Floods a table of the built server with talk, and plays full tables side by side, over real
// sockets. Tests of behavior, races and failures are in src/scenes/.
import net
import tasks
import server/listener { Connection }
import ./harness { read_line, send_line }

const table_count = 50
const names: List<Text> = ["ann", "bob", "cy", "di", "ed", "flo"]

// Returns what follows `label` in the next line that has it.
fn read_past(edit connection: Connection, label: Str) -> Text {
  loop {
    line = read_line(edit connection)
    if line.starts_with("!") { panic("the server refused a move: {line}") }

    // Everyone answers at once, so a table that's left to its timer is waiting for nobody.
    if line.contains("left to bid") or line.contains("s to tear") {
      panic("a table stalled: {line}")
    }

    if line.cut_text(label).1 is some(rest) { return rest }
  }
}

// One player sends far more of the longest line than an outbox holds, while the other isn't
// reading.
fn flood(port: net.Port) {
  sockets = List.filled_by(2, _ => net.connect("127.0.0.1", port))
  var players = sockets.map(socket => listener.wrap_outgoing(socket.id(), 60s))
  for at, edit player in players {
    send_line(edit player, "join {names[at]} noisy")
    _ = read_past(edit player, "{names[at]} sits down")
  }

  speech = "a".repeat(508)
  began = Clock.monotonic()
  for _ in 0..2000 { send_line(edit players[0], "say {speech}") }

  send_line(edit players[0], "quit")
  while read_line(edit players[0]) != "Goodbye." {}

  // Each of these makes 8 lines of the 20 that she's allowed, and those come back in 24 seconds.
  allowed = (Clock.monotonic() - began + 60s).ms() / 24_000
  var heard = ""
  while read_past(edit players[1], "ann ").strip_prefix("says: ") is some(words) {
    if words.size > 70 { panic("a line of talk is wider than 80 columns") }
    heard.add(words)
  }

  if heard.size % speech.size != 0 or not (2 <= heard.size / speech.size <= allowed) {
    panic("{heard.size} bytes of a flood got through")
  }
}

data Draw { order: List<Int>, faults: Text }

// Each seller puts up a whole block, and the next player buys it for $10.
fn play(port: net.Port, table_name: Str) -> Draw {
  sockets = names.map(_ => net.connect("127.0.0.1", port))
  var players = sockets.map(socket => listener.wrap_outgoing(socket.id(), 60s))
  var rejoins = List<Text>()
  for at, name in names {
    send_line(edit players[at], "join {name} {table_name}")
    rejoins.push(read_past(edit players[at], "type: "))
    _ = read_past(edit players[at], "{name} sits down")
  }

  // This is the longest line allowed, and it names a whole share 84 times.
  send_line(edit players[0], "start\n{"value{" A1-E2".repeat(84)}".pad_end(512)}")
  purses = read_past(edit players[0], "Cash: ")
  prices = read_past(edit players[0], "A1-E2 (oblong of 10) is worth ")
  if prices != "$30 with no errors, $75 with 1, $135 with 2." { panic("wrong value") }

  order = purses.split(',').map(purse => names.find(purse.trim().cut(' ').0) else panic("no seat"))

  send_line(edit players[0], "look")  // It may have read past its first prompt.

  for turn in 0..12 {
    seller = order[turn % 6]
    buyer = order[(turn + 1) % 6]
    held = read_past(edit players[seller], "You hold ").trim_suffix(".")
    send_line(edit players[seller], "tear {held.cut(',').0}")
    for edit player in players { _ = read_past(edit player, "For sale by ") }
    for at, edit player in players {
      if at != seller {
        send_line(edit player, if at == buyer { "bid 10" } else { "pass" })
      }
    }

    for edit player in players {
      sale = read_past(edit player, "Sold! ")
      if not sale.starts_with("{names[buyer]} pays {names[seller]} $10 ") { panic("wrong sale") }
    }
  }

  faults = read_past(edit players[0], "Crack: ")
  for edit player in players {
    _ = read_past(edit player, "Type start when everyone is here")
  }

  // Each key still shows the ending once its owner has gone, and the last after the table has.
  socket = net.connect("127.0.0.1", port)
  var visitor = listener.wrap_outgoing(socket.id(), 60s)
  for at, edit player in players {
    send_line(edit player, "quit")
    _ = read_past(edit player, "Goodbye.")
    send_line(edit visitor, rejoins[at])
    if read_past(edit visitor, "Crack: ") != faults { panic("wrong ending") }
    _ = read_past(edit visitor, "That game is over.")
  }

  Draw { order, faults }
}

fn main() {
  harness.with_server(port => {
    flood(port)
    draws = tasks.map_index(table_count, at => play(port, harness.table_name(at)))

    // With 720 orders and more plates than that, a few may repeat by chance, but never half.
    if Set.of(draws.map(draw => draw.order)).size < table_count / 2 { panic("the seats repeat") }
    if Set.of(draws.map(draw => draw.faults)).size < table_count / 2 { panic("the sheets repeat") }
  })
}
