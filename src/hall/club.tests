// A helper for the tests that follow one table of a hall, second by second.
import shared_state { Tx }
import tasks
import ../command { Name, Refusal }
import ../game
import ../hall { Hall, begin_unshuffled, empty_hall, market_at, open_tables, seats_at }
import ../helpers { errors_in, plate_of }
import ../mail { ClientId }
import ../market { Market }
import ../member { Departure }
import ../plate { Plate }

pub data Remark { line: Text, at: MonotonicTime }

// A hall with one table, and the tears, bids, passes and sales that ann has heard of there. Its
// clock ticks once a second.
pub type Club {
  hall: Hall = empty_hall(),
  pub readonly clients: Map<Text, ClientId> = Map(),
  next_tick: MonotonicTime,
  pub readonly moves: List<Remark> = [],
}

pub fn usual_sheet() -> Plate { plate_of("J3 J4 J5", "A1 J6") }

// The first tick comes after `phase`.
pub fn Club.empty(phase: Duration) -> Club { Club { next_tick: Clock.monotonic() + phase } }

// Begins a game with chosen clues, in which the seats are the people's and then the computers'.
pub fn Club.new(
  people: [Name],
  computers: Int,
  phase: Duration,
  printing: Plate = usual_sheet(),
) -> Club {
  var club = Club.empty(phase)
  for name in people { club.send(name, "join {name}") }
  for _ in 0..computers { club.send(people[0], "computer") }

  clues = [
    errors_in("A1-B2", 1),
    errors_in("B4-E6", 0),
    errors_in("D1-F6", 0),
    errors_in("F1-G2", 0),
  ]
  rigged = game.rigged(printing, clues[..people.size + computers])
  begin_unshuffled(edit club.hall, "main", rigged)
  club
}

pub fn any_phase() -> Duration { each(1ms, 249ms, 250ms, 1s) }

pub fn Club.is_open(self) -> Bool { not open_tables(@hall).is_empty() }

// Returns none unless a game is on.
pub fn Club.market(self) -> Market? { market_at(@hall, "main") }

pub fn Club.send(edit self, name: Str, line: Str) {
  var tx = Tx.for_test()
  if not @clients.has(name) { @clients[name] = @hall.connect() }
  client = @clients[name]
  match command.parse(line) {
    :join(player, table_name) => @hall.join(edit tx, client, player, table_name)
    :rejoin(table_name, key) => @hall.rejoin(edit tx, client, table_name, key)
    :act(action) => @hall.act(edit tx, client, action)
    :say(speech) => @hall.say(edit tx, client, speech)
    else => panic("no test types that")
  }

  if line == "look" { _ = @hall.take_outbox(client) }  // That repeats the lot, which isn't a move.
  @listen()
}

fn Club.listen(edit self) {
  text = @hall.take_outbox(@clients.get("ann") else return).text
  signs = ["For sale by ", " bids $", " passes.", "Sold! ", "No bids. "]
  for line in text.lines() {
    if signs.any(sign => line.contains(sign)) {
      @moves.push(Remark { line, at: Clock.monotonic() })
    }
  }
}

pub fn Club.wait(edit self, time: Duration) {
  var tx = Tx.for_test()
  end = Clock.monotonic() + time
  while @next_tick <= end {
    _ = tasks.sleep(@next_tick - Clock.monotonic())
    for table_name in @hall.tables_with_alarms(Clock.monotonic()) {
      @hall.sound_alarm(edit tx, table_name, Clock.monotonic())
    }

    @listen()
    @next_tick += 1s
  }

  _ = tasks.sleep(end - Clock.monotonic())
}

// Returns the line that takes their seat back.
pub fn Club.lose(edit self, name: Str, departure: Departure) -> Text {
  var tx = Tx.for_test()
  client = @clients.swap_remove(name) else panic("they're connected")
  seats = seats_at(@hall, "main")
  (_, key) = seats.first_where(((holder, _)) => holder == client) else panic("they have a seat")
  @hall.disconnect(edit tx, client, departure)
  "rejoin main {key}"
}

// Returns all that they've been sent since this was last asked.
pub fn Club.hear(edit self, name: Str) -> Text { @hall.take_outbox(@clients[name]).text }

// Returns what a new connection would get for this line, and leaves the club as it is.
pub fn Club.try_line(self, line: Str) -> Text {
  var tried = copy self
  tried.send("visitor", line) catch Refusal(refusal) { return "! {refusal.reason}\n" }
  tried.hear("visitor")
}
