// Plays fifty tables of one person and five computers against the built server, over real sockets.
// Computers take their time, so this runs for several minutes, and isn't part of the gate:
//
//     stet build && PROGRAM=tmp/main PORT=9000 stet run slow/computers.stet
import net
import tasks
import server/listener { Connection }
import /test/harness { read_line, send_line }

const table_count = 50
const computers: List<Text> = ["ada", "bea", "cal", "dot", "eli"]

// A line that's always refused marks the end of what `look` prints.
const timed_look: Str = "look\ndismiss nobody"

fn read_until(edit connection: Connection, label: Str) -> Text {
  loop {
    line = read_line(edit connection)
    if line.contains(label) { return line }
  }
}

fn is_move(line: Str) -> Bool {
  line.contains(" puts up a lot") or line.contains(" bids $") or line.ends_with(" passes.")
}

// What ann has seen of a game, and when.
type Watch {
  last_move_at: MonotonicTime,
  last_sale_at: MonotonicTime = MonotonicTime.distant_past(),
  looked_at: MonotonicTime? = none,
  last_round_torn: Text = "",
  scored: Set<Text> = Set(),
  slowest_look: Duration = 0s,
}

fn Watch.check(edit self, line: Str, now: MonotonicTime) {
  if line.contains("left to bid") or line.contains("s to tear") { panic("a table stalled: {line}") }
  if line.contains(", and knew: ") { @scored.add(line.cut(' ').0) }

  if line == "! The game has already begun." or line == "! No computer here has that name." {
    @slowest_look = max(@slowest_look, now - (@looked_at.take() else panic("nobody looked")))
  } else if line.starts_with("!") {
    panic("the server refused a move: {line}")
  }

  if is_move(line) and not line.starts_with("ann ") {
    pause = now - @last_move_at
    may_have_sat_out = 5s <= now - @last_sale_at <= 8s
    if pause < 1s or (pause > 3s and not may_have_sat_out) { panic("after {pause}: {line}") }
  }

  if line.starts_with("Sold!") or line.starts_with("No bids.") { @last_sale_at = now }
  if is_move(line) or line.starts_with("A sheet is printed") { @last_move_at = now }
}

// ann tears one stamp on her turn, passes on every lot, and looks after each move.
fn Watch.reply(edit self, line: Str, now: MonotonicTime) -> Text? {
  if line.cut_text(" Your turn to tear. You hold ") is (round, some(held))
      and round != @last_round_torn {
    @last_round_torn = round
    return "tear {held[..2]}"
  }

  if line.contains(" puts up a lot") and not line.starts_with("ann ") { return "pass" }
  if not is_move(line) or @looked_at is not none { return none }
  @looked_at = now
  timed_look
}

// Returns how long the slowest `look` took.
fn play(edit connection: Connection) -> Duration {
  var watch = Watch { last_move_at: Clock.monotonic(), looked_at: Clock.monotonic() }
  send_line(edit connection, "start\n{timed_look}")
  loop {
    line = read_line(edit connection)
    if line.starts_with("At table") { break }
    watch.check(line, Clock.monotonic())
    if watch.reply(line, Clock.monotonic()) is some(reply) { send_line(edit connection, reply) }
  }

  send_line(edit connection, "start")
  purses = read_until(edit connection, "Cash: ")
  for name in computers + ["ann"] {
    if not watch.scored.has(name) { panic("{name} wasn't scored") }
    if not purses.contains("{name} $") { panic("{name} isn't in the next game") }
  }

  watch.slowest_look
}

fn play_at_every_table(port: net.Port) {
  sockets = List.filled_by(table_count, _ => net.connect("127.0.0.1", port))
  var connections = sockets.map(socket => listener.wrap_outgoing(socket.id(), 60s))
  for at, edit connection in connections {
    table_name = harness.table_name(at)
    send_line(edit connection, "join ann {table_name}{"\ncomputer".repeat(computers.size)}")
    _ = read_until(edit connection, "eli (computer) sits down")
  }

  tasks.each(edit connections, (_, connection) => {
    slowest = play(edit connection)
    if slowest > 1s { panic("a look took {slowest}") }
    Console.print("A game ended, and its slowest look took {slowest}.")
  })
}

fn main() { harness.with_server(port => play_at_every_table(port)) }
