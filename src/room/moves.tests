import clock { FakeRandom }
import ../helpers
import ../plate

// The names, the clients and the time are always the same, so only chance can vary the game.
fn start_for_three() -> Room {
  var room = Room("main"), news = News {}
  for seat in 0..3 {
    room.join(edit news.mail, Clock.monotonic(), ClientId(seat), names[seat])
  }

  room.act(edit news, MonotonicTime.distant_past(), ClientId(0), :start)
  room
}

test "seats and sheets are drawn evenly, and no game or key repeats"
    with Random = FakeRandom.new() {
  rooms = List.filled_by(120, _ => start_for_three())

  // Each of the six orders should come up about 20 times, and each quarter of the plates 30.
  orders = rooms.group_by(room => room.names())
  expect orders.size == 6 and orders.all((_, alike) => alike.size >= 10)

  plates = plate.all(3)
  places = rooms.map(room => plates.find(game.face_of(room.playing())) else panic("no such plate"))
  for quarter in 0..4 {
    expect places.count(at => at * 4 / plates.size == quarter) >= 15
  }

  expect Set.of(places).size >= 100

  expect rooms.all(room => rooms.count(other => other.game == room.game) == 1)
  expect Set.of(rooms.flat_map(room => room.keys())).size == 3 * 120
}

// With few enough seeds, a player could try them all and see which one gives their clue.
test "each of eight random bytes changes the game, and a key has sixteen" {
  var room = Room("main"), news = News {}
  Random.bytes.answer_next(List.filled_by(16, at => u8(at)))
  for seat in 0..3 {
    room.join(edit news.mail, Clock.monotonic(), ClientId(seat), names[seat])
  }

  expect room.members[0].key() == "000102030405060708090a0b0c0d0e0f"

  games = List.filled_by(9, changed => {
    var started = copy room, its_news = News {}
    Random.bytes.answer_next(List.filled_by(8, at => u8(at == changed)))
    started.act(edit its_news, MonotonicTime.distant_past(), ClientId(0), :start)
    started.game
  })

  expect games.all(one => games.count(other => other == one) == 1)
}

// How long ago each auction ended that surprised the player who takes this step.
fn surprises_before(steps: [Step], at: Int) -> List<Duration> {
  step = steps[at]
  steps[..at].filter_map(past => if past.surprises(step.seat) { step.now - past.now } else { none })
}

test "a bid or a pass is too late for just 5 seconds after any auction that surprised its sender" (
  players: PlayerCount,
  seed: u32,
) {
  steps = hurried_game(players, seed)
  for at, step in steps {
    is_late =
      step.deed is :act(:bid(_) | :pass) and surprises_before(steps, at).any(ago => ago < 5s)
    expect (step.refusal == "Too late: that lot has gone.") == is_late
    if is_late { expect step.after == step.before and step.mail.is_empty() }
  }
}

// ann sells to cy, who outbids all that bob has. bob then sells to ann, and cy puts up a lot.
test "selling the next lot doesn't end a latecomer's 5 seconds, or add to them" {
  var sitting = Sitting(deal(3, 1))
  sitting.perform(0, :act(:tear(helpers.stamps("A1"))))
  sitting.perform(2, :act(:bid(80)))
  sitting.perform(1, :wait(1s))
  sitting.perform(1, :act(:tear(helpers.stamps("A3"))))
  sitting.perform(0, :act(:bid(30)))
  sitting.perform(2, :act(:tear(helpers.stamps("A5"))))

  sitting.perform(1, :wait(3999ms))
  expect sitting.perform(1, :act(:bid(50))) fails Refusal { reason: "Too late: that lot has gone." }
  sitting.perform(1, :wait(1ms))
  sitting.perform(1, :act(:bid(50)))
}

// The tests of latecomers here, and the Referee in alarms.tests, would miss a slip in a case that
// the games never reached.
test "the hurried games end auctions in every way, and have bids on both sides of 5 seconds" {
  games = List.filled_by(12, seed => hurried_game(3 + seed % 4, seed))
  endings = games.flat_map(steps => steps.filter(step => step.ends_an_auction()))
  expect endings.any(step => step.deed is :act(:tear(_)))
  expect endings.any(step => step.deed is :act(:bid(_)))
  expect endings.any(step => step.deed is :act(:pass))
  expect endings.any(step => step.deed is :leave(:quit))
  expect endings.any(step => step.before.alarm(step.now) == :decided)
  expect endings.any(step => step.before.alarm(step.now) == :time_up)

  var delays = List<Duration>()
  for steps in games {
    for at, step in steps {
      if step.deed is :act(:bid(_)) { delays += surprises_before(steps, at) }
    }
  }

  expect [0s, 4.5s, 5s].filter(delay => not delays.has(delay)) == []
}
