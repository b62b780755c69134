// Follows a recorded game, and works out from the rules alone when each auction should end,
// and when a lot should be put up for its seller.
type Referee { deadline: MonotonicTime, departures: Map<Seat, Step> = Map() }

fn Referee.waits_for(self, seat: Seat, now: MonotonicTime, patience: Duration) -> Bool {
  departure = @departures.get(seat) else return true
  departure.deed is :leave(:cut_off) and now - departure.now < patience
}

// Returns whether this step should end an auction.
fn Referee.follow(edit self, step: Step) -> Bool {
  var market = copy step.before.playing().market
  if step.refusal is not none { return false }
  is_turn_over = step.now >= @deadline or not @waits_for(market.seller(), step.now, 3m)
  match step.deed {
    :leave(_) => @departures[step.seat] = step
    :rejoin => _ = @departures.swap_remove(step.seat)
    :act(:pass) => market.pass(step.seat)
    :act(:bid(amount)) => {
      market.bid(step.seat, amount)
      @deadline = max(@deadline, step.now + 30s)
    }
    else => if market.phase is :tearing and (step.deed is :act(:tear(_)) or is_turn_over) {
      market.tear(market.seller(), market.blocks_of(market.seller())[0].stamps)  // Any lot will do.
      @deadline = step.now + 60s
    }
  }

  is_decided = not market.undecided().any(seat => @waits_for(seat, step.now, 60s))
  should_end = market.phase is :bidding(_) and (is_decided or step.now >= @deadline)
  if should_end { @deadline = step.now + 3m }
  should_end
}

fn expect_referee_to_agree(steps: [Step]) {
  var referee = Referee { deadline: Clock.monotonic() + 3m }
  for step in steps {
    expect step.ends_an_auction() == referee.follow(step)
    if step.after.timer is some(timer) { expect timer.deadline == referee.deadline }
  }
}

test "a turn or an auction ends just when its time is up, or it has nobody who's owed a wait" (
  players: PlayerCount,
  seed: u32,
) {
  expect_referee_to_agree(hurried_game(players, seed))
}

test "turns and auctions wait for computers as for people, and end by the same rules" (
  players: PlayerCount,
  seed: u32,
) {
  expect_referee_to_agree(mixed_game(players, seed).1)
}

test "a seller who's cut off twice has 3 minutes from the second time, or until the deadline" {
  var sitting = Sitting(deal(3, 1))
  sitting.perform(0, :leave(:cut_off))
  sitting.perform(0, :wait(500ms))
  sitting.perform(0, :rejoin)
  sitting.perform(0, :leave(:cut_off))
  sitting.perform(0, :wait(179.4s))
  expect sitting.room.playing().market.phase is :tearing

  sitting.news.mail.clear()
  sitting.perform(0, :wait(1s))
  expect sitting.news.mail[0].text == "Time is up, so ann's smallest block is sold whole."
}

test "a seller who quits just before the deadline is said to be away" {
  var sitting = Sitting(deal(3, 1))
  sitting.perform(0, :wait(179.9s))
  sitting.perform(0, :leave(:quit))
  sitting.news.mail.clear()
  sitting.perform(0, :wait(1s))
  expect sitting.news.mail[0].text == "ann is away, so ann's smallest block is sold whole."
}
