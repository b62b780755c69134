// These play whole games at random, with bad moves, dropped connections and timeouts among them.
import ../helpers
import ../sheet { Area }

const stranger = ClientId(6)

fn random_stamps(edit rng: Rng, from: [Stamp]) -> List<Stamp> {
  area = Area.between(from[rng.below(from.size)], from[rng.below(from.size)])
  from.filter(stamp => area.has(stamp) and rng.below(8) > 0)
}

fn Sitting.wait_for_alarm(edit self) {
  while @room.alarm(@now) is none { @now += 5s }
  @room.sound(edit @news, @now, @room.alarm(@now) else panic("it's due"))
}

// Only `asker` asks for odds and estimates, since their answers depend on the clue.
fn Sitting.move_at_random(edit self, edit rng: Rng, seat: Seat, asker: Seat?) {
  if @room.members[seat].is_computer() { return @room.move_computer(edit @news, @now) }

  client = ClientId(seat)
  if @room.members[seat].client() is none { return @rejoin(client, @key_of(seat)) }

  market = @room.playing().market
  source = market.holdings[rng.below(market.holdings.size)].block
  action: Action = match rng.below(50) {
    0 | 1 => return @wait_for_alarm()
    2 if seat != 0 => return @room.leave(edit @news, @now, client, Departure.all[rng.below(2)])
    3 if seat == asker => :odds
    4 if seat == asker => :value(random_stamps(edit rng, source.stamps))
    5 if seat == asker => :value_lot
    2..=5 => :look
    6 => :start
    7..=13 => :pass
    14..=25 => :bid(rng.below(130) - 5)
    26..=29 => :tear(
      random_stamps(edit rng, market.blocks_of(market.seller()).flat_map(each => each.stamps))
    )
    else => :tear(random_stamps(edit rng, source.stamps))
  }

  @room.act(edit @news, @now, client, action)
}

fn Sitting.intrude(edit self, edit rng: Rng) {
  if rng.below(2) == 0 { return @room.join(edit @news.mail, @now, stranger, "eve") }
  @rejoin(stranger, "guess")
}

// Takes one step, which depends only on `rng` and what's public. Seat 0 never leaves.
fn Sitting.step_at_random(edit self, edit rng: Rng, asker: Seat?) {
  @now += 1s
  if @room.alarm(@now) == :seller_gone { return @wait_for_alarm() }

  client = if rng.below(50) == 0 { stranger } else { ClientId(rng.below(@room.members.size)) }
  {
    if client == stranger {
      @intrude(edit rng)
    } else {
      @move_at_random(edit rng, Int(client), asker)
    }
  } catch Refusal(refusal) {
    @news.mail.push(Letter { to: client, text: "! {refusal.reason}" })
  }
}

// All that each client is told, refusals included, from the deal to just before the game's last
// step.
fn transcripts(take sitting: Sitting, move_seed: Int, asker: Seat? = none) -> List<Text> {
  var rng = random.new(move_seed), heard = List.filled(Int(stranger) + 1, Text())
  for _ in 0..10_000 {
    for letter in replace(edit sitting.news.mail, []) {
      heard[Int(letter.to)].add("{letter.text}\n")
    }

    sitting.step_at_random(edit rng, asker)
    if sitting.room.game is none { return heard }
  }

  panic("the game didn't end")
}

fn transcripts_without_clues(
  game: Game,
  key_start: Str,
  move_seed: Int,
  computers: [Seat] = [],
) -> List<Text> {
  var heard = transcripts(Sitting(game, key_start, computers), move_seed)
  for seat in 0..game.market.players {
    heard[seat] = heard[seat].replace("Your clue: {game.clue(seat).words()}\n", "")
  }

  heard
}

test "but for one's own clue, a game looks the same on any sheet, and with any keys" (
  players: PlayerCount,
  seed: u32,
) {
  first = transcripts_without_clues(deal(players, seed), "key", seed)
  expect first[0].contains("For sale by")
  expect first == transcripts_without_clues(deal(players, Int(seed) + 1), "other", seed)
}

// Returns what one seat hears, which has to be the same on a second sheet that fits their clue.
fn heard_on_two_sheets(players: PlayerCount, viewer: Seat, seed: Int) -> Text {
  var rng = random.new(seed)
  first = Game(edit rng, players)
  second = game.lookalike(first, edit rng, viewer)
  heard = transcripts(Sitting(first), seed, viewer)[viewer]
  expect heard == transcripts(Sitting(second), seed, viewer)[viewer]
  heard
}

test "a player can't tell apart two sheets that fit their clue" (players: PlayerCount, seed: u32) {
  expect heard_on_two_sheets(players, Int(seed) % players, seed).contains("Your clue: ")
}

test "a computer plays the same on any sheet that fits its clue, whatever the others know" (
  players: PlayerCount,
  seed: u32,
) {
  var rng = random.new(seed)
  seat: Seat = 1 + rng.below(players - 1)
  first = Game(edit rng, players)
  second = game.lookalike(first, edit rng, seat)
  heard = transcripts_without_clues(first, "key", seed, [seat])
  expect heard[0].contains("{names[seat]} bids") or heard[0].contains("{names[seat]} passes")
  expect heard == transcripts_without_clues(second, "other", seed, [seat])
}

// A leak in a message that the random games never reached would go unnoticed.
test "the games on two sheets reach every kind of message and refusal" {
  heard = List.filled_by(6, seed => heard_on_two_sheets(3, seed % 3, seed)).join("")
  messages = [
    "A sheet is printed",
    "chance in 100",
    "on average",
    "15s to tear.",
    "Going, going",
    "Time is up",
    "is away, so",
    "Sold!",
    "No bids.",
    "is away",
    "is back",
    "! The game has already begun",
    "! It isn't your turn",
    "! Some of those stamps aren't",
    "! Those stamps don't hold",
    "! Those stamps are in different",
    "! Nothing is for sale",
    "! It's your own lot",
    "! You've passed",
    "! Yours is already",
    "! Bid at least",
    "! You only have",
    "! Too late",
  ]
  expect messages.filter(message => not heard.contains(message)) == []
}

test "odds and estimates follow the asker's clue, and go to nobody else" {
  seat = each(0..4)
  var room = Sitting(deal(4, 1)).room, news = News {}
  room.act(edit news, Clock.monotonic(), ClientId(seat), :odds)
  room.act(edit news, Clock.monotonic(), ClientId(seat), :value(helpers.stamps("C2-E3")))

  hunch = Hunch(4, room.playing().clue(seat))
  expect news.mail == [
    Letter { to: ClientId(seat), text: view.odds(room.playing().market, hunch) },
    Letter { to: ClientId(seat), text: view.estimate(helpers.block_of("C2-E3"), hunch) },
  ]
}

test "a rectangle is valued just when it lies within one block, whoever holds that" {
  var sitting = Sitting(deal(4, 1))
  sitting.room.act(edit sitting.news, sitting.now, ClientId(0), :tear(helpers.stamps("C1-C3")))
  blocks = ["A1-B3", "C1-C3", "D1-E3", "F1-J3", "A4-E6", "F4-J6"].map(each => helpers.stamps(each))
  corner = helpers.stamp(each("B2", "C1", "D3", "F3", "E4"))
  for opposite in helpers.stamps("A1-J6") {
    stamps = Area.between(corner, opposite).stamps()
    var news = News {}
    if blocks.any(block => block.has(corner) and block.has(opposite)) {
      sitting.room.act(edit news, sitting.now, ClientId(1), :value(stamps))
      expect news.mail[0].text.contains("with 2.") == (stamps.size > 1)
    } else {
      expect sitting.room.act(edit news, sitting.now, ClientId(1), :value(stamps)) fails Refusal {
        reason: "Those stamps are in different blocks, and torn blocks never rejoin.",
      }
    }
  }
}
