// Helpers for the tests in room/, which play at one table with no hall.

const names: List<Name> = ["ann", "bob", "cy", "di", "ed", "flo"]

fn deal(players: PlayerCount, seed: Int) -> Game {
  var rng = random.new(seed)
  Game(edit rng, players)
}

// A table with its clock, and all that's been said at it.
type Sitting { room: Room, now: MonotonicTime, news: News = News {} }

// Each person's client has their seat's number, and their key is that number after `key_start`.
fn Sitting.new(take game: Game, key_start: Str = "key", computers: [Seat] = []) -> Sitting {
  members = List.filled_by(game.market.players, seat => {
    if computers.has(seat) { return Member { name: names[seat], presence: :computer } }
    Member { name: names[seat], presence: :connected("{key_start}{seat}", ClientId(seat)) }
  })

  var sitting = Sitting { room: Room { name: "main", members }, now: Clock.monotonic() }
  sitting.room.begin(edit sitting.news, sitting.now, game)
  sitting
}

fn Sitting.key_of(self, seat: Seat) -> Text {
  @room.members[seat].key() else panic("it's a person")
}

fn Sitting.rejoin(edit self, client: ClientId, key: Str) {
  seat = @room.seat_with(key) else fail Refusal { reason: "No seat has that key." }
  _ = @room.rejoin(edit @news.mail, @now, client, seat, key)
}

// A test of timing records a game that's played in a hurry, and judges each step by what came
// before it.
type Deed = act(Action) | leave(Departure) | rejoin | wait(Duration)

data Step {
  seat: Seat,
  deed: Deed,
  now: MonotonicTime,
  before: Room,
  after: Room,
  mail: Mail,
  refusal: Text?,
}

// The hall drops a game that everyone has quit, so these games never go on after that.
fn Sitting.is_last_to_quit(self, seat: Seat) -> Bool {
  @room.members.all(member => {
    member.client() == ClientId(seat) or member.presence is (:quit(_) | :computer)
  })
}

fn Sitting.choose_deed(self, edit rng: Rng, seat: Seat) -> Deed {
  if rng.below(4) == 0 {
    return :wait([500ms, 1s, 1s, 4s, 4.5s, 5s, 20s][rng.below(7)])
  }

  if @room.members[seat].is_computer() { return @computers_deed(seat) }
  if @room.members[seat].client() is none {
    return if rng.below(5) == 0 { :rejoin } else { :wait(0s) }
  }

  market = @room.playing().market
  match rng.below(20) {
    0 | 1 => :leave(:cut_off)
    2 => :leave(if @is_last_to_quit(seat) { :cut_off } else { :quit })
    3..=5 => :act(:pass)
    6..=10 => :act(:bid(rng.below(130) - 5))
    else => :act(:tear(market.blocks_of(market.seller())[0].stamps[..1]))
  }
}

// A computer's move is recorded as the command that a person would have typed for it.
fn Sitting.computers_deed(self, seat: Seat) -> Deed {
  if @room.computer_to_move(@now) != seat { return :wait(0s) }
  match computer.choose(@room.playing().market, seat, @room.playing().clue(seat)) {
    :tear(stamps) => :act(:tear(stamps))
    :bid(amount) => :act(:bid(amount))
    :pass => :act(:pass)
  }
}

fn Sitting.perform(edit self, seat: Seat, deed: Deed) {
  client = ClientId(seat)
  match deed {
    :act(_) if @room.members[seat].is_computer() => @room.move_computer(edit @news, @now)
    :act(action) => @room.act(edit @news, @now, client, action)
    :leave(departure) => @room.leave(edit @news, @now, client, departure)
    :rejoin => @rejoin(client, @key_of(seat))
    :wait(time) => {
      @now += time
      if @room.alarm(@now) is some(alarm) { @room.sound(edit @news, @now, alarm) }
    }
  }
}

fn hurried_game(players: PlayerCount, seed: Int, computers: [Seat] = []) -> List<Step> {
  var rng = random.new(seed), steps = List<Step>()
  var sitting = Sitting(deal(players, seed), computers: computers)
  while sitting.room.game is not none {
    seat = rng.below(players)
    deed = sitting.choose_deed(edit rng, seat)
    before = sitting.room
    var refusal: Text? = none
    sitting.news.mail.clear()
    sitting.perform(seat, deed) catch Refusal(refused) { refusal = refused.reason }
    Sitting { room: after, now, news } = sitting
    steps.push(Step { seat, deed, now, before, after, mail: news.mail, refusal })
  }

  steps
}

// Returns the seats that computers have, and the game. At least one seat is a person's.
fn mixed_game(players: PlayerCount, seed: Int) -> (List<Seat>, List<Step>) {
  var rng = random.new(seed), seats: List<Seat> = List.filled_by(players, seat => seat)
  rng.shuffle(edit seats)
  seats.truncate(1 + rng.below(players - 1))
  (seats, hurried_game(players, seed, seats))
}

fn Step.ends_an_auction(self) -> Bool { @after.game?.market.turn != @before.game?.market.turn }

// Whether an auction ended that this seat didn't sell, win or pass on.
fn Step.surprises(self, seat: Seat) -> Bool {
  market = @before.playing().market
  if not @ends_an_auction() or seat == market.seller() { return false }

  // Whoever ends an auction by a bid has won it, and has outbid the leader.
  if seat == @seat and @deed is :act(:bid(_) | :pass) { return false }
  :bidding(auction) = market.phase else return true
  has_won = auction.high?.bidder == seat and @deed is not :act(:bid(_))
  not has_won and not auction.passed.has(seat)
}
