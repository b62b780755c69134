import clock { FakeRandom }
import random { Rng }
import ./command
import ./game
import ./helpers { errors_in, plate_of }
import ./market { Bid, Market }
import ./plate { Plate }

test "an outbox stops growing when its client falls too far behind" {
  var hall = Hall {}, tx = Tx.for_test()
  client = hall.connect()
  for _ in 0..1000 { hall.tell(edit tx, client, "x".repeat(99)) }

  outbox = hall.take_outbox(client)
  expect outbox.is_last
  expect outbox.text == "{"x".repeat(99)}\n".repeat(655) + "! You fell too far behind.\n"
}

test "nothing is kept once everyone has left a table, even if a cleanup runs twice" {
  var hall = Hall {}, tx = Tx.for_test()
  client = hall.connect()
  hall.join(edit tx, client, "ann", "attic")
  for _ in 0..2 { hall.disconnect(edit tx, client, :cut_off) }
  expect hall.rooms.is_empty() and hall.clients.is_empty()
}

// A connection may have read a line before it finds its last outbox.
test "a connection that has lost its seat can't take it back on its way out" {
  var hall = Hall {}, tx = Tx.for_test()
  (phone, laptop) = (hall.connect(), hall.connect())
  hall.join(edit tx, phone, "ann", "attic")
  (_, key) = seats_at(hall, "attic")[0]
  hall.rejoin(edit tx, laptop, "attic", key)
  hall.rejoin(edit tx, phone, "attic", key) catch Refusal(_) {}

  expect hall.take_outbox(phone).is_last
  expect not hall.take_outbox(laptop).is_last
  expect present_at(hall, "attic") == [laptop]
}

const tables: List<Name> = ["attic", "cellar"]

pub fn random_action(hall: Hall, edit rng: Rng, table_name: Name) -> Action {
  market = room.market_of(hall.rooms.get(table_name) else return :look) else {
    return match rng.below(6) {
      0 | 1 => :seat_computer
      2 => :dismiss("ada")
      else => :start
    }
  }

  match rng.below(3) {
    0 => :tear(market.blocks_of(market.seller())[0].stamps)
    1 => :bid(rng.below(60))
    else => :pass
  }
}

// Does something at this table, for a client who is either there or at no table.
fn Hall.step_at_random(edit self, edit rng: Rng, client: ClientId, table_name: Name) {
  var tx = Tx.for_test()
  match rng.below(11) {
    0 | 1 => @disconnect(edit tx, client, Departure.all[rng.below(2)])
    2 | 3 => @join(edit tx, client, "{Char(u8(97 + rng.below(8)))}", table_name)
    4 | 5 => {
      (_, key) = rng.choice(seats_at(self, table_name)) else return
      @rejoin(edit tx, client, table_name, key)
    }
    6 => {
      _ = tasks.sleep(20s)
      @sound_alarm(edit tx, table_name, Clock.monotonic())
    }
    7 => @say(edit tx, client, "Hello")
    else => @act(edit tx, client, random_action(self, edit rng, table_name))
  }
}

// Those who have been told to go, and whose connections haven't noticed yet.
fn Hall.departing(self) -> List<ClientId> {
  @clients.keys_where((_, client) => client.outbox.is_last)
}

fn Hall.expect_order(self, clients: [ClientId]) {
  for table_name in tables {
    seated = clients.filter(client => @clients.at(client).table_name == table_name)
    present = present_at(self, table_name)
    expect present.size == seated.size and seated.all(client => present.has(client))

    // Nobody reads slowly here, so a seat is never left with a connection that's about to end.
    expect not @departing().any(client => present.has(client))

    // An auction is never kept open just for those who quit or were cut off a minute ago, unless
    // the next tick will end it.
    each = @rooms.get(table_name) else continue
    if room.market_of(each) is some(market) and market.phase is :bidding(_) {
      now = Clock.monotonic()
      expect market.undecided().any(seat => room.is_awaited(each, seat, now))
        or each.alarm(now) is some(:decided | :time_up)
    }
  }
}

test "however clients come and go, each has one seat at most, and hears only its table" (
  seed: u32,
) {
  var rng = random.new(seed), hall = Hall {}, tx = Tx.for_test()
  var clients = List.filled_by(8, _ => hall.connect())
  for _ in 0..600 {
    client = clients[rng.below(clients.size)]
    table_name = hall.clients.at(client).table_name else tables[rng.below(tables.size)]
    audience = present_at(hall, table_name) + [client]
    goodbyes = hall.departing().map(each => (each, hall.clients.at(each).outbox))
    hall.step_at_random(edit rng, client, table_name) catch Refusal(_) {}

    for edit each in clients {
      // A connection can take a while to notice that it has been told to go.
      if hall.departing().has(each) and rng.below(10) > 0 { continue }
      if hall.clients.has(each) {
        outbox = hall.take_outbox(each)
        expect outbox.text == "" or audience.has(each) or goodbyes.has((each, outbox))
        if not outbox.is_last { continue }
        hall.disconnect(edit tx, each, :cut_off)
      }

      each = hall.connect()
    }

    hall.expect_order(clients)
  }

  // Nothing is kept once everyone has gone, and the timers have run out.
  for client in clients { hall.disconnect(edit tx, client, :cut_off) }
  for table_name in tables {
    hall.sound_alarm(edit tx, table_name, Clock.monotonic() + 3m)
  }

  expect hall.rooms.is_empty() and hall.clients.is_empty()
}

// The rest follow computers through games whose seats, sheet and clues are chosen.
data Remark { line: Text, at: MonotonicTime }

// A hall with one table, and the tears, bids, passes and sales that ann has heard of there. Its
// clock ticks once a second.
type Club {
  hall: Hall = Hall {},
  clients: Map<Text, ClientId> = Map(),
  next_tick: MonotonicTime,
  moves: List<Remark> = [],
}

fn usual_sheet() -> Plate { plate_of("J3 J4 J5", "A1 J6") }

// The seats are the people's and then the computers'. The first tick comes after `phase`.
fn Club.new(
  people: [Name],
  computers: Int,
  phase: Duration,
  printing: Plate = usual_sheet(),
) -> Club {
  var club = Club { next_tick: Clock.monotonic() + phase }
  for name in people { club.say(name, "join {name}") }
  for _ in 0..computers { club.say(people[0], "computer") }

  clues = [
    errors_in("A1-B2", 1),
    errors_in("B4-E6", 0),
    errors_in("D1-F6", 0),
    errors_in("F1-G2", 0),
  ]
  rigged = game.rigged(printing, clues[..people.size + computers])
  room.begin_unshuffled(edit club.hall.rooms.at_to_edit("main"), Clock.monotonic(), rigged)
  club
}

fn any_phase() -> Duration { each(1ms, 249ms, 250ms, 1s) }

fn Club.say(edit self, name: Str, line: Str) {
  var tx = Tx.for_test()
  if not @clients.has(name) { @clients[name] = @hall.connect() }
  client = @clients[name]
  match command.parse(line) {
    :join(player, table_name) => @hall.join(edit tx, client, player, table_name)
    :rejoin(table_name, key) => @hall.rejoin(edit tx, client, table_name, key)
    :act(action) => @hall.act(edit tx, client, action)
    :say(speech) => @hall.say(edit tx, client, speech)
    else => panic("no test types that")
  }

  if line == "look" { _ = @hall.take_outbox(client) }  // That repeats the lot, which isn't a move.
  @listen()
}

fn Club.listen(edit self) {
  text = @hall.take_outbox(@clients.get("ann") else return).text
  signs = ["For sale by ", " bids $", " passes.", "Sold! ", "No bids. "]
  for line in text.lines() {
    if signs.any(sign => line.contains(sign)) {
      @moves.push(Remark { line, at: Clock.monotonic() })
    }
  }
}

fn Club.wait(edit self, time: Duration) {
  var tx = Tx.for_test()
  end = Clock.monotonic() + time
  while @next_tick <= end {
    _ = tasks.sleep(@next_tick - Clock.monotonic())
    for table_name in @hall.tables_with_alarms(Clock.monotonic()) {
      @hall.sound_alarm(edit tx, table_name, Clock.monotonic())
    }

    @listen()
    @next_tick += 1s
  }

  _ = tasks.sleep(end - Clock.monotonic())
}

fn Club.expect_moves(self, lines: [Str]) {
  expect @moves.first_items(lines.size).map(move => move.line) == lines.map(line => copy line)
}

test "computers bid in turn, 1 to 3 seconds apart, whatever else ann types" {
  var club = Club(["ann"], 2, any_phase(), each(usual_sheet(), plate_of("A2 A3 A4", "J2 A5")))
  club.say("ann", "tear A1-B2")
  for _ in 0..30 {
    club.wait(500ms)
    club.say("ann", "look")
    club.say("ann", "bid 999") catch Refusal(_) {}
  }

  club.expect_moves([
    "For sale by ann: A1-B2 (square of 4).",
    "ada bids $10.",
    "bea bids $20.",
    "ada bids $30.",
    "bea bids $39.",
    "ada passes.",
    "Sold! bea pays ann $39 for A1-B2.",
    "For sale by ada: C3-D4 (square of 4).",
  ])
  moves = club.moves
  for at in [1, 2, 3, 4, 5, 7] { expect 1s <= moves[at].at - moves[at - 1].at <= 3s }
}

// Returns each move of ann's auction, and how long after her tear it came.
fn auction_after(line: Str, phase: Duration) -> List<(Text, Duration)> {
  var club = Club(["ann"], 2, phase)
  club.say("ann", "tear A1-B2")
  club.wait(1s)
  club.say("ann", line)
  club.wait(14s)
  club.moves.map(move => (move.line, move.at - club.moves[0].at))
}

test "computers bid just the same, and just as soon, if ann tells them her clue" {
  phase = any_phase()
  moves = auction_after("say There is exactly 1 error in A1-B2.", phase)
  expect moves == auction_after("look", phase)
  expect moves[1..6].map(((line, _)) => line)
    == ["ada bids $10.", "bea bids $20.", "ada bids $30.", "bea bids $39.", "ada passes."]
}

test "a computer answers a person's bid, and waits afresh after it" {
  var club = Club(["ann"], 2, any_phase(), each(usual_sheet(), plate_of("A2 A3 A4", "J2 A5")))
  (amount, answer) = each((26, "bea bids $27."), (27, "bea passes."))
  club.say("ann", "tear A1-B2")
  while club.moves.size < 8 { club.wait(100ms) }
  club.wait(1s)
  club.say("ann", "bid {amount}")
  club.wait(3s)

  moves = club.moves
  expect moves[8].line == "ann bids ${amount}." and moves[9].line == answer
  expect moves[9].at - moves[8].at >= 1s
}

test "a computer that can't afford to raise stays silent, and tears without sitting out" {
  var club = Club(["ann"], 2, any_phase())
  club.say("ann", "tear A1-J2")
  club.wait(30s)

  moves = club.moves
  bids = List.filled_by(8, at => "{["ada", "bea"][at % 2]} bids ${10 * (at + 1)}.")
  expect moves[1..9].map(move => move.line) == bids
  expect moves[9] == Remark { line: "Sold! bea pays ann $80 for A1-J2.", at: moves[8].at }
  expect moves[10].line.starts_with("For sale by ada") and 1s <= moves[10].at - moves[9].at <= 3s
}

test "a computer buys a single stamp for $1" {
  var club = Club(["ann"], 2, 1s)
  club.say("ann", "tear A1")
  club.wait(6s)
  club.expect_moves([
    "For sale by ann: A1 (single stamp).",
    "ada bids $1.",
    "bea passes.",
    "Sold! ada pays ann $1 for A1.",
  ])
}

test "a computer that missed a hammer sits out 5 seconds, and bids within 3 more" {
  var club = Club(["ann", "bob", "cy"], 1, any_phase())
  club.say("ann", "tear A1-B2")
  club.say("bob", "bid 100")
  club.say("bob", "tear F1-G2")
  club.wait(8s)

  [_, _, sale, _, bid] = club.moves else panic("ada moves once")
  expect sale.line == "Sold! bob pays ann $100 for A1-B2." and bid.line == "ada bids $10."
  expect 5s <= bid.at - sale.at <= 8s
}

// Returns the line that takes their seat back.
fn Club.lose(edit self, name: Str, departure: Departure) -> Text {
  var tx = Tx.for_test()
  client = @clients.swap_remove(name) else panic("they're connected")
  seats = room.seats_of(@hall.rooms.at("main"))
  (_, key) = seats.first_where(((holder, _)) => holder == client) else panic("they have a seat")
  @hall.disconnect(edit tx, client, departure)
  "rejoin main {key}"
}

fn Club.market(self) -> Market {
  room.market_of(@hall.rooms.at("main")) else panic("a game is on")
}

test "computers play on while ann is cut off, and wait for her as usual" {
  var club = Club(["ann"], 2, any_phase())
  club.say("ann", "tear A1-B2")
  rejoin = club.lose("ann", :cut_off)
  club.wait(58s)
  market = club.market()
  expect market.cash == [149, 80, 71] and market.lot()?.name() == "C3-D4"
  expect market.phase is :bidding(auction) and auction.high == Bid { bidder: 2, amount: 10 }

  club.wait(4s)
  expect club.market().cash == [149, 90, 61]

  club.wait(108s)
  club.say("ann", rejoin)
  market_now = club.market()
  expect market_now.phase is :tearing and market_now.seller() == 0 and market_now.round() == 2
}

test "a game with computers is dropped just 3 minutes after the last connection ended" {
  var club = Club(["ann", "bob"], 1, any_phase())
  rejoin = club.lose("ann", :cut_off)
  club.wait(5s)  // Once ann has gone for 3 minutes, the rest of the game takes only seconds.
  _ = club.lose("bob", each(Departure.all))
  club.wait(3m - 1ms)

  // ann's time to tear ran out along the way, and the game went on.
  expect club.market().turn >= 1
  match each(0..4) {
    0 => club.say("ann", rejoin)
    1 => {
      club.wait(1ms)
      expect club.say("ann", rejoin) fails Refusal {
        reason: "No seat has that key. Its game may be over.",
      }
    }
    2 => {
      club.wait(1ms)
      club.say("cy", "join cy")
    }
    else => {
      club.wait(1001ms)
      expect club.hall.rooms.is_empty()
    }
  }
}

test "a game with computers is dropped at once when the last of its people quits" {
  var club = Club(["ann", "bob"], 1, 1s)
  rejoin = club.lose("ann", :cut_off)
  club.say("ann", rejoin)
  _ = club.lose("ann", :quit)
  expect club.hall.rooms.has("main")
  _ = club.lose("bob", :quit)
  expect club.hall.rooms.is_empty()
}

test "a table closes as soon as its game ends with everyone away, who can still see how it ended" {
  var club = Club(["ann"], 2, 1s)
  while club.market().turn < 10 {
    market = club.market()
    line = if market.seller() == 0 {
      "tear {market.blocks_of(0)[0].stamps[0].name()}"
    } else {
      "pass"
    }

    club.say("ann", line) catch Refusal(_) {}
    club.wait(1s)
  }

  rejoin = club.lose("ann", :cut_off)
  for _ in 0..120 {
    club.wait(1s)
    expect room.market_of(club.hall.rooms.get("main") else break) is not none
  }

  expect club.hall.rooms.is_empty()
  club.wait(3m - 1ms)
  reply = club.try_line(rejoin)
  expect reply.starts_with("Everything is turned over.") and reply.contains("\nann has $")
  expect reply.ends_with("!\nThat game is over. Type join and your name to sit down.\n")
  club.wait(1ms)
  expect club.try_line(rejoin) == "! No seat has that key. Its game may be over.\n"
}

// The rest follow people who come and go through games, and work out from the rules alone what each
// of their keys should get.
data Absence { departure: Departure, since: MonotonicTime, is_from_game: Bool }

data Guest {
  name: Text,
  rejoin: Text,
  has_seat: Bool = true,
  absence: Absence? = none,
  ending: Remark? = none,  // of the latest game that they were dealt into
}

type Evening { club: Club, guests: List<Guest> = [], is_playing: Bool = false }

// Returns all that they've been sent since this was last asked.
fn Club.hear(edit self, name: Str) -> Text { @hall.take_outbox(@clients[name]).text }

// Returns what a new connection would get for this line, and leaves the club as it is.
fn Club.try_line(self, line: Str) -> Text {
  var tried = copy self
  tried.say("visitor", line) catch Refusal(refusal) { return "! {refusal.reason}\n" }
  tried.hear("visitor")
}

fn Club.game(self) -> Market? { room.market_of(try @hall.rooms.get("main")) }

fn Evening.seated(self) -> List<Guest> { @guests.filter(guest => guest.has_seat) }

fn Evening.welcome(edit self) {
  name = "g{Char(u8(97 + @guests.size / 26))}{Char(u8(97 + @guests.size % 26))}"
  @club.say(name, "join {name}")
  rejoin = @club.hear(name).cut_text("type: ").1 else panic("they're given a key")
  @guests.push(Guest { name, rejoin: rejoin.cut('\n').0 })
}

fn Evening.lose(edit self, at: Int, departure: Departure) {
  edit guest = @guests[at]
  _ = @club.lose(guest.name, departure)
  guest.absence = Absence { departure, since: Clock.monotonic(), is_from_game: @is_playing }
  guest.has_seat = @is_playing
  @follow()
}

// It stops early at a new turn, so that the end of a game is noticed as it happens.
fn Evening.wait(edit self, edit rng: Rng) {
  turn = @club.game()?.turn
  for _ in 0..[1, 5, 5, 57, 179, 180][rng.below(6)] {
    @club.wait(1s)
    if @club.game()?.turn != turn { return }
  }
}

fn Evening.prepare(edit self, edit rng: Rng, host: Str) {
  if rng.below(8) == 0 { return @club.say(host, "computer") }
  if rng.below(2) == 0 and @seated().size < 3 { return @welcome() }
  @club.say(host, "start")
  @is_playing = true
  for edit guest in @guests {
    if guest.has_seat { guest.ending = none }
  }
}

// Those who are there pass, and tear one stamp at a time, so that games often reach their end.
fn Evening.play(edit self, name: Str) {
  market = @club.market()
  stamp = market.blocks_of(market.seller())[0].stamps[0]
  @club.say(name, if market.phase is :tearing { "tear {stamp.name()}" } else { "pass" })
}

fn Evening.step_at_random(edit self, edit rng: Rng) {
  name = rng.choice(@seated())?.name else return @welcome()
  at = @guests.find_where(guest => guest.name == name) else panic("they were just chosen")
  if rng.below(12) == 0 { return @wait(edit rng) }
  if @guests[at].absence is not none {
    if rng.below(2) == 0 { return @wait(edit rng) }
    @club.say(name, @guests[at].rejoin)
    @guests[at].absence = none
    return
  }

  departure: Departure = if rng.below(3) == 0 { :quit } else { :cut_off }
  match rng.below(30) {
    0 => {
      for each in 0..@guests.size {
        if @guests[each].absence is none { @lose(each, departure) }
      }

      if rng.below(4) > 0 { @wait(edit rng) }
    }
    1 | 2 => @lose(at, departure)
    else => if @is_playing { @play(name) } else { @prepare(edit rng, name) }
  }
}

fn Evening.is_due_to_drop(self) -> Bool {
  absences = @seated().filter_map(guest => guest.absence)
  @is_playing
    and absences.size == @seated().size
    and (absences.all(absence => absence.departure is :quit)
      or absences.all(absence => Clock.monotonic() - absence.since >= 3m))
}

// The ending as the table saw it, or if nobody was there, as the first of them is shown it.
fn Evening.read_ending(edit self) -> Remark {
  players = @seated()
  heard = if players.first_where(guest => guest.absence is none) is some(witness) {
    @club.hear(witness.name)
  } else {
    @club.try_line(players[0].rejoin)
  }

  start = "Everything is turned over."
  expect heard.contains(start)
  line = "{start}{(heard.cut_text(start).1 else "").cut_text("!\n").0}!\n"
  expect players.all(guest => line.contains("\n{guest.name} has $"))
  Remark { line, at: Clock.monotonic() }
}

// Notes what's left to each player, if the last step should have dropped the game, or has ended it.
fn Evening.follow(edit self) {
  is_dropped = @is_due_to_drop()
  if not @is_playing or (not is_dropped and @club.game() is not none) { return }

  ending: Remark? = if is_dropped { none } else { @read_ending() }
  @is_playing = false
  for edit guest in @guests {
    if guest.has_seat { guest.ending = ending }
    guest.has_seat = guest.absence is none
  }
}

fn Evening.expect_key_to_work(self, guest: Guest) {
  reply = @club.try_line(guest.rejoin)
  ending: Text = if guest.ending is some(seen) and Clock.monotonic() - seen.at < 3m {
    seen.line
  } else {
    ""
  }

  if guest.has_seat {
    expect reply.starts_with("{ending}{guest.name} is back.\n")
    expect reply.contains("Your clue: ") == @is_playing
  } else if ending != "" {
    expect reply == "{ending}That game is over. Type join and your name to sit down.\n"
  } else {
    expect reply == "! No seat has that key. Its game may be over.\n"
  }

  // Whatever the rules above say, an outage mustn't leave a player with nothing.
  if guest.absence is some(absence) and absence.is_from_game and absence.departure is :cut_off {
    expect Clock.monotonic() - absence.since >= 3m or not reply.starts_with("!")
  }
}

test "whoever comes and goes, each key gets just the seat and the ending that it's owed" (seed: u32)
    with Random = FakeRandom.new() {
  var rng = random.new(seed), evening = Evening { club: Club { next_tick: Clock.monotonic() + 1s } }
  for _ in 0..300 {
    evening.step_at_random(edit rng) catch Refusal(_) {}
    evening.follow()
    for name in evening.club.clients.keys() { _ = evening.club.hear(name) }
    for guest in evening.guests.last_items(4) { evening.expect_key_to_work(guest) }
    evening.expect_key_to_work(rng.choice(evening.guests) else panic("the first step seats one"))
  }
}
