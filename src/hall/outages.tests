// When a game that its people have left is dropped, and what their keys get.
import clock { FakeRandom }
import random { Rng }
import ./club { Club, Remark, any_phase }
import ../command { Refusal }
import ../member { Departure }

test "a game with computers is dropped just 3 minutes after the last connection ended" {
  var club = Club(["ann", "bob"], 1, any_phase())
  rejoin = club.lose("ann", :cut_off)
  club.wait(5s)  // Once ann has gone for 3 minutes, the rest of the game takes only seconds.
  _ = club.lose("bob", each(Departure.all))
  club.wait(3m - 1ms)

  // ann's time to tear ran out along the way, and the game went on.
  expect (try club.market()).turn >= 1
  match each(0..4) {
    0 => club.send("ann", rejoin)
    1 => {
      club.wait(1ms)
      expect club.send("ann", rejoin) fails Refusal {
        reason: "No seat has that key. Its game may be over.",
      }
    }
    2 => {
      club.wait(1ms)
      club.send("cy", "join cy")
    }
    else => {
      club.wait(1001ms)
      expect not club.is_open()
    }
  }
}

test "a game with computers is dropped at once when the last of its people quits" {
  var club = Club(["ann", "bob"], 1, 1s)
  rejoin = club.lose("ann", :cut_off)
  club.send("ann", rejoin)
  _ = club.lose("ann", :quit)
  expect club.is_open()
  _ = club.lose("bob", :quit)
  expect not club.is_open()
}

test "a table closes as soon as its game ends with everyone away, who can still see how it ended" {
  var club = Club(["ann"], 2, 1s)
  while (try club.market()).turn < 10 {
    market = try club.market()
    line = if market.seller() == 0 {
      "tear {market.blocks_of(0)[0].stamps[0].name()}"
    } else {
      "pass"
    }

    club.send("ann", line) catch Refusal(_) {}
    club.wait(1s)
  }

  rejoin = club.lose("ann", :cut_off)
  for _ in 0..120 {
    club.wait(1s)
    if not club.is_open() { break }
    expect club.market() is not none
  }

  expect not club.is_open()
  club.wait(3m - 1ms)
  reply = club.try_line(rejoin)
  expect reply.starts_with("Everything is turned over.") and reply.contains("\nann has $")
  expect reply.ends_with("!\nThat game is over. Type join and your name to sit down.\n")
  club.wait(1ms)
  expect club.try_line(rejoin) == "! No seat has that key. Its game may be over.\n"
}

// The rest follow people who come and go through games, and work out from the rules alone what each
// of their keys should get.
data Absence { departure: Departure, since: MonotonicTime, is_from_game: Bool }

data Guest {
  name: Text,
  rejoin: Text,
  has_seat: Bool = true,
  absence: Absence? = none,
  ending: Remark? = none,  // of the latest game that they were dealt into
}

type Evening { club: Club, guests: List<Guest> = [], is_playing: Bool = false }

fn Evening.seated(self) -> List<Guest> { @guests.filter(guest => guest.has_seat) }

fn Evening.welcome(edit self) {
  name = "g{Char(u8(97 + @guests.size / 26))}{Char(u8(97 + @guests.size % 26))}"
  @club.send(name, "join {name}")
  rejoin = @club.hear(name).cut_text("type: ").1 else panic("they're given a key")
  @guests.push(Guest { name, rejoin: rejoin.cut('\n').0 })
}

fn Evening.lose(edit self, at: Int, departure: Departure) {
  edit guest = @guests[at]
  _ = @club.lose(guest.name, departure)
  guest.absence = Absence { departure, since: Clock.monotonic(), is_from_game: @is_playing }
  guest.has_seat = @is_playing
  @follow()
}

// It stops early at a new turn, so that the end of a game is noticed as it happens.
fn Evening.wait(edit self, edit rng: Rng) {
  turn = @club.market()?.turn
  for _ in 0..[1, 5, 5, 57, 179, 180][rng.below(6)] {
    @club.wait(1s)
    if @club.market()?.turn != turn { return }
  }
}

fn Evening.prepare(edit self, edit rng: Rng, host: Str) {
  if rng.below(8) == 0 { return @club.send(host, "computer") }
  if rng.below(2) == 0 and @seated().size < 3 { return @welcome() }
  @club.send(host, "start")
  @is_playing = true
  for edit guest in @guests {
    if guest.has_seat { guest.ending = none }
  }
}

// Those who are there pass, and tear one stamp at a time, so that games often reach their end.
fn Evening.play(edit self, name: Str) {
  market = @club.market() else panic("a game is on")
  stamp = market.blocks_of(market.seller())[0].stamps[0]
  @club.send(name, if market.phase is :tearing { "tear {stamp.name()}" } else { "pass" })
}

fn Evening.step_at_random(edit self, edit rng: Rng) {
  name = rng.choice(@seated())?.name else return @welcome()
  at = @guests.find_where(guest => guest.name == name) else panic("they were just chosen")
  if rng.below(12) == 0 { return @wait(edit rng) }
  if @guests[at].absence is not none {
    if rng.below(2) == 0 { return @wait(edit rng) }
    @club.send(name, @guests[at].rejoin)
    @guests[at].absence = none
    return
  }

  departure: Departure = if rng.below(3) == 0 { :quit } else { :cut_off }
  match rng.below(30) {
    0 => {
      for each in 0..@guests.size {
        if @guests[each].absence is none { @lose(each, departure) }
      }

      if rng.below(4) > 0 { @wait(edit rng) }
    }
    1 | 2 => @lose(at, departure)
    else => if @is_playing { @play(name) } else { @prepare(edit rng, name) }
  }
}

fn Evening.is_due_to_drop(self) -> Bool {
  absences = @seated().filter_map(guest => guest.absence)
  @is_playing
    and absences.size == @seated().size
    and (absences.all(absence => absence.departure is :quit)
      or absences.all(absence => Clock.monotonic() - absence.since >= 3m))
}

// The ending as the table saw it, or if nobody was there, as the first of them is shown it.
fn Evening.read_ending(edit self) -> Remark {
  players = @seated()
  heard = if players.first_where(guest => guest.absence is none) is some(witness) {
    @club.hear(witness.name)
  } else {
    @club.try_line(players[0].rejoin)
  }

  start = "Everything is turned over."
  expect heard.contains(start)
  line = "{start}{(heard.cut_text(start).1 else "").cut_text("!\n").0}!\n"
  expect players.all(guest => line.contains("\n{guest.name} has $"))
  Remark { line, at: Clock.monotonic() }
}

// Notes what's left to each player, if the last step should have dropped the game, or has ended it.
fn Evening.follow(edit self) {
  is_dropped = @is_due_to_drop()
  if not @is_playing or (not is_dropped and @club.market() is not none) { return }

  ending: Remark? = if is_dropped { none } else { @read_ending() }
  @is_playing = false
  for edit guest in @guests {
    if guest.has_seat { guest.ending = ending }
    guest.has_seat = guest.absence is none
  }
}

fn Evening.expect_key_to_work(self, guest: Guest) {
  reply = @club.try_line(guest.rejoin)
  ending: Text = if guest.ending is some(seen) and Clock.monotonic() - seen.at < 3m {
    seen.line
  } else {
    ""
  }

  if guest.has_seat {
    expect reply.starts_with("{ending}{guest.name} is back.\n")
    expect reply.contains("Your clue: ") == @is_playing
  } else if ending != "" {
    expect reply == "{ending}That game is over. Type join and your name to sit down.\n"
  } else {
    expect reply == "! No seat has that key. Its game may be over.\n"
  }

  // Whatever the rules above say, an outage mustn't leave a player with nothing.
  if guest.absence is some(absence) and absence.is_from_game and absence.departure is :cut_off {
    expect Clock.monotonic() - absence.since >= 3m or not reply.starts_with("!")
  }
}

test "whoever comes and goes, each key gets just the seat and the ending that it's owed" (seed: u32)
    with Random = FakeRandom.new() {
  var rng = random.new(seed), evening = Evening { club: Club.empty(1s) }
  for _ in 0..300 {
    evening.step_at_random(edit rng) catch Refusal(_) {}
    evening.follow()
    for name in evening.club.clients.keys() { _ = evening.club.hear(name) }
    for guest in evening.guests.last_items(4) { evening.expect_key_to_work(guest) }
    evening.expect_key_to_work(rng.choice(evening.guests) else panic("the first step seats one"))
  }
}
