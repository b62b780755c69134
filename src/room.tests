// These play whole games at random, with bad moves, dropped connections and timeouts among them.
import clock { FakeRandom }
import ./helpers
import ./sheet { Area }
import ./plate

const names: List<Name> = ["ann", "bob", "cy", "di", "ed", "flo"]

fn deal(players: PlayerCount, seed: Int) -> Game {
  var rng = random.new(seed)
  Game(edit rng, players)
}

// A table with its clock, and all that's been said at it.
type Sitting { room: Room, now: MonotonicTime, news: News = News {} }

// Each person's client has their seat's number, and their key is that number after `key_start`.
fn Sitting.new(take game: Game, key_start: Str = "key", computers: [Seat] = []) -> Sitting {
  members = List.filled_by(game.market.players, seat => {
    if computers.has(seat) { return Member { name: names[seat], presence: :computer } }
    Member { name: names[seat], presence: :connected("{key_start}{seat}", ClientId(seat)) }
  })

  var sitting = Sitting { room: Room { name: "main", members }, now: Clock.monotonic() }
  sitting.room.begin(edit sitting.news, sitting.now, game)
  sitting
}

fn Sitting.key_of(self, seat: Seat) -> Text {
  @room.members[seat].key() else panic("it's a person")
}

fn Sitting.rejoin(edit self, client: ClientId, key: Str) {
  seat = @room.seat_with(key) else fail Refusal { reason: "No seat has that key." }
  _ = @room.rejoin(edit @news.mail, @now, client, seat, key)
}

// The names, the clients and the time are always the same, so only chance can vary the game.
fn start_for_three() -> Room {
  var room = Room("main"), news = News {}
  for seat in 0..3 {
    room.join(edit news.mail, Clock.monotonic(), ClientId(seat), names[seat])
  }

  room.act(edit news, MonotonicTime.distant_past(), ClientId(0), :start)
  room
}

test "seats and sheets are drawn evenly, and no game or key repeats"
    with Random = FakeRandom.new() {
  rooms = List.filled_by(120, _ => start_for_three())

  // Each of the six orders should come up about 20 times, and each quarter of the plates 30.
  orders = rooms.group_by(room => room.names())
  expect orders.size == 6 and orders.all((_, alike) => alike.size >= 10)

  plates = plate.all(3)
  places = rooms.map(room => plates.find(game.face_of(room.playing())) else panic("no such plate"))
  for quarter in 0..4 {
    expect places.count(at => at * 4 / plates.size == quarter) >= 15
  }

  expect Set.of(places).size >= 100

  expect rooms.all(room => rooms.count(other => other.game == room.game) == 1)
  expect Set.of(rooms.flat_map(room => room.keys())).size == 3 * 120
}

// With few enough seeds, a player could try them all and see which one gives their clue.
test "each of eight random bytes changes the game, and a key has sixteen" {
  var room = Room("main"), news = News {}
  Random.bytes.answer_next(List.filled_by(16, at => u8(at)))
  for seat in 0..3 {
    room.join(edit news.mail, Clock.monotonic(), ClientId(seat), names[seat])
  }

  expect room.members[0].key() == "000102030405060708090a0b0c0d0e0f"

  games = List.filled_by(9, changed => {
    var started = copy room, its_news = News {}
    Random.bytes.answer_next(List.filled_by(8, at => u8(at == changed)))
    started.act(edit its_news, MonotonicTime.distant_past(), ClientId(0), :start)
    started.game
  })

  expect games.all(one => games.count(other => other == one) == 1)
}

// The rest are about timing. They record games that are played in a hurry, and judge each step by
// what came before it.
type Deed = act(Action) | leave(Departure) | rejoin | wait(Duration)

data Step {
  seat: Seat,
  deed: Deed,
  now: MonotonicTime,
  before: Room,
  after: Room,
  mail: Mail,
  refusal: Text?,
}

// The hall drops a game that everyone has quit, so these games never go on after that.
fn Sitting.is_last_to_quit(self, seat: Seat) -> Bool {
  @room.members.all(member => {
    member.client() == ClientId(seat) or member.presence is (:quit(_) | :computer)
  })
}

fn Sitting.choose_deed(self, edit rng: Rng, seat: Seat) -> Deed {
  if rng.below(4) == 0 {
    return :wait([500ms, 1s, 1s, 4s, 4.5s, 5s, 20s][rng.below(7)])
  }

  if @room.members[seat].is_computer() { return @computers_deed(seat) }
  if @room.members[seat].client() is none {
    return if rng.below(5) == 0 { :rejoin } else { :wait(0s) }
  }

  market = @room.playing().market
  match rng.below(20) {
    0 | 1 => :leave(:cut_off)
    2 => :leave(if @is_last_to_quit(seat) { :cut_off } else { :quit })
    3..=5 => :act(:pass)
    6..=10 => :act(:bid(rng.below(130) - 5))
    else => :act(:tear(market.blocks_of(market.seller())[0].stamps[..1]))
  }
}

// A computer's move is recorded as the command that a person would have typed for it.
fn Sitting.computers_deed(self, seat: Seat) -> Deed {
  if @room.computer_to_move(@now) != seat { return :wait(0s) }
  match computer.choose(@room.playing().market, seat, @room.playing().clue(seat)) {
    :tear(stamps) => :act(:tear(stamps))
    :bid(amount) => :act(:bid(amount))
    :pass => :act(:pass)
  }
}

fn Sitting.perform(edit self, seat: Seat, deed: Deed) {
  client = ClientId(seat)
  match deed {
    :act(_) if @room.members[seat].is_computer() => @room.move_computer(edit @news, @now)
    :act(action) => @room.act(edit @news, @now, client, action)
    :leave(departure) => @room.leave(edit @news, @now, client, departure)
    :rejoin => @rejoin(client, @key_of(seat))
    :wait(time) => {
      @now += time
      if @room.alarm(@now) is some(alarm) { @room.sound(edit @news, @now, alarm) }
    }
  }
}

fn hurried_game(players: PlayerCount, seed: Int, computers: [Seat] = []) -> List<Step> {
  var rng = random.new(seed), steps = List<Step>()
  var sitting = Sitting(deal(players, seed), computers: computers)
  while sitting.room.game is not none {
    seat = rng.below(players)
    deed = sitting.choose_deed(edit rng, seat)
    before = sitting.room
    var refusal: Text? = none
    sitting.news.mail.clear()
    sitting.perform(seat, deed) catch Refusal(refused) { refusal = refused.reason }
    Sitting { room: after, now, news } = sitting
    steps.push(Step { seat, deed, now, before, after, mail: news.mail, refusal })
  }

  steps
}

// Returns the seats that computers have, and the game. At least one seat is a person's.
fn mixed_game(players: PlayerCount, seed: Int) -> (List<Seat>, List<Step>) {
  var rng = random.new(seed), seats: List<Seat> = List.filled_by(players, seat => seat)
  rng.shuffle(edit seats)
  seats.truncate(1 + rng.below(players - 1))
  (seats, hurried_game(players, seed, seats))
}

fn Step.ends_an_auction(self) -> Bool { @after.game?.market.turn != @before.game?.market.turn }

// Whether an auction ended that this seat didn't sell, win or pass on.
fn Step.surprises(self, seat: Seat) -> Bool {
  market = @before.playing().market
  if not @ends_an_auction() or seat == market.seller() { return false }

  // Whoever ends an auction by a bid has won it, and has outbid the leader.
  if seat == @seat and @deed is :act(:bid(_) | :pass) { return false }
  :bidding(auction) = market.phase else return true
  has_won = auction.high?.bidder == seat and @deed is not :act(:bid(_))
  not has_won and not auction.passed.has(seat)
}

// How long ago each auction ended that surprised the player who takes this step.
fn surprises_before(steps: [Step], at: Int) -> List<Duration> {
  step = steps[at]
  steps[..at].filter_map(past => if past.surprises(step.seat) { step.now - past.now } else { none })
}

test "a bid or a pass is too late for just 5 seconds after any auction that surprised its sender" (
  players: PlayerCount,
  seed: u32,
) {
  steps = hurried_game(players, seed)
  for at, step in steps {
    is_late =
      step.deed is :act(:bid(_) | :pass) and surprises_before(steps, at).any(ago => ago < 5s)
    expect (step.refusal == "Too late: that lot has gone.") == is_late
    if is_late { expect step.after == step.before and step.mail.is_empty() }
  }
}

// ann sells to cy, who outbids all that bob has. bob then sells to ann, and cy puts up a lot.
test "selling the next lot doesn't end a latecomer's 5 seconds, or add to them" {
  var sitting = Sitting(deal(3, 1))
  sitting.perform(0, :act(:tear(helpers.stamps("A1"))))
  sitting.perform(2, :act(:bid(80)))
  sitting.perform(1, :wait(1s))
  sitting.perform(1, :act(:tear(helpers.stamps("A3"))))
  sitting.perform(0, :act(:bid(30)))
  sitting.perform(2, :act(:tear(helpers.stamps("A5"))))

  sitting.perform(1, :wait(3999ms))
  expect sitting.perform(1, :act(:bid(50))) fails Refusal { reason: "Too late: that lot has gone." }
  sitting.perform(1, :wait(1ms))
  sitting.perform(1, :act(:bid(50)))
}

// Those two tests would miss a slip in a case that the games never reached.
test "the hurried games end auctions in every way, and have bids on both sides of 5 seconds" {
  games = List.filled_by(12, seed => hurried_game(3 + seed % 4, seed))
  endings = games.flat_map(steps => steps.filter(step => step.ends_an_auction()))
  expect endings.any(step => step.deed is :act(:tear(_)))
  expect endings.any(step => step.deed is :act(:bid(_)))
  expect endings.any(step => step.deed is :act(:pass))
  expect endings.any(step => step.deed is :leave(:quit))
  expect endings.any(step => step.before.alarm(step.now) == :decided)
  expect endings.any(step => step.before.alarm(step.now) == :time_up)

  var delays = List<Duration>()
  for steps in games {
    for at, step in steps {
      if step.deed is :act(:bid(_)) { delays += surprises_before(steps, at) }
    }
  }

  expect [0s, 4.5s, 5s].filter(delay => not delays.has(delay)) == []
}
