// These play whole games at random, with bad moves, dropped connections and timeouts among them.
import ./helpers
import ./sheet { Area }

const names: List<Name> = ["ann", "bob", "cy", "di", "ed", "flo"]

// Each seat's client has that seat's number.
fn room_in_game(players: PlayerCount, deal_seed: Int) -> Room {
  var rng = random.new(deal_seed)
  members = List.filled_by(players, seat => {
    Member { name: names[seat], key: "key{seat}", client: ClientId(seat) }
  })

  timer = Timer(Clock.monotonic(), time_to_tear)
  Room { name: "main", members, game: Game(edit rng, players), timer }
}

fn random_stamps(edit rng: Rng, from: [Stamp]) -> List<Stamp> {
  area = Area.between(from[rng.below(from.size)], from[rng.below(from.size)])
  from.filter(stamp => area.has(stamp) and rng.below(8) > 0)
}

// Takes one step, which depends only on `rng` and what's public. Seat 0 never leaves.
fn Room.step_at_random(edit self, edit mail: Mail, edit rng: Rng) {
  market = @playing().market
  seat = rng.below(market.players)
  client = ClientId(seat)
  if @members[seat].client is none {
    _ = @rejoin(edit mail, client, "key{seat}") catch _ { panic("the key is right") }
    return
  }

  source = market.holdings[rng.below(market.holdings.size)].block
  action: Action = match rng.below(40) {
    0 => return @sound(edit mail, Clock.monotonic(), :time_up)
    1 if seat != 0 => return @leave(edit mail, Clock.monotonic(), client)
    1..=4 => :look
    5..=9 => :pass
    10..=19 => :bid(rng.below(130) - 5)
    else => :tear(random_stamps(edit rng, source.stamps))
  }

  @act(edit mail, Clock.monotonic(), client, action) catch Refusal(_) {}
}

// All that each seat is told before the step that ends the game.
fn transcripts(take room: Room, move_seed: Int) -> List<Text> {
  var rng = random.new(move_seed), heard = List.filled(room.members.size, Text())
  for _ in 0..10_000 {
    var mail: Mail = []
    room.step_at_random(edit mail, edit rng)
    if room.game is none { return heard }
    for letter in mail { heard[Int(letter.to)].add("{letter.text}\n") }
  }

  panic("the game didn't end")
}

test "but for one's own clue, a game looks the same on any sheet" (
  players: PlayerCount,
  seed: u32,
) {
  rooms = [room_in_game(players, seed), room_in_game(players, Int(seed) + 1)]
  [first, second] = rooms.map(room => {
    heard = transcripts(room, seed)
    List.filled_by(players, seat => {
      heard[seat].replace("Your clue: {room.playing().clue(seat).words()}\n", "")
    })
  }) else panic("there are two rooms")

  expect first[0].contains("For sale by")
  expect first == second
}

test "odds and estimates follow the asker's clue, and go to nobody else" {
  seat = each(0..4)
  var room = room_in_game(4, 1), mail: Mail = []
  room.act(edit mail, Clock.monotonic(), ClientId(seat), :odds)
  room.act(edit mail, Clock.monotonic(), ClientId(seat), :value(helpers.stamps("C2-F4")))

  hunch = Hunch(4, room.playing().clue(seat))
  expect mail == [
    Letter { to: ClientId(seat), text: view.odds(room.playing().market, hunch) },
    Letter { to: ClientId(seat), text: view.estimate(helpers.block_of("C2-F4"), hunch) },
  ]
}
