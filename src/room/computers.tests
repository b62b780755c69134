import ../helpers

// The computer that the move falls to by the rules, where `late` are those who are sitting out.
fn next_computer(market: Market, computers: [Seat], late: [Seat]) -> Seat? {
  :bidding(auction) =
    market.phase else return computers.first_where(seat => seat == market.seller())
  for ahead in 1..market.players {
    seat: Seat = ((auction.high?.bidder else market.seller()) + ahead) % market.players
    var tried = copy market
    tried.bid(seat, market.cash[seat]) catch _ { continue }
    if computers.has(seat) and not late.has(seat) { return seat }
  }

  none
}

test "a move falls to the right computer, 1 to 2 seconds after the last, and is never refused" (
  players: PlayerCount,
  seed: u32,
) {
  var moved_at = Clock.monotonic(), surprised_at = Map<Seat, MonotonicTime>()
  (computers, steps) = mixed_game(players, seed)
  for step in steps {
    market = (step.after.game else break).market
    has_moved = market != step.before.playing().market
    if has_moved { moved_at = step.now }
    if computers.has(step.seat) and step.deed is :act(_) { expect has_moved }
    for seat in computers {
      if step.surprises(seat) { surprised_at[seat] = step.now }
    }

    expect step.after.computer_to_move(moved_at + 999ms) is none
    now = max(step.now, moved_at + 2s)
    late = surprised_at.filter_map((seat, time) => if now - time < 5s { seat } else { none })
    expect step.after.computer_to_move(now) == next_computer(market, computers, late)
  }
}

// ann sells to bob, and of the two computers only di has passed when he does.
test "a computer that's sitting out doesn't hold up the next" {
  var sitting = Sitting(deal(4, 1), computers: [2, 3])
  sitting.perform(0, :act(:tear(helpers.stamps("A1"))))
  sitting.room.pass(edit sitting.news, sitting.now, 3)
  sitting.perform(1, :act(:bid(100)))
  sitting.perform(1, :act(:tear(helpers.stamps("F1-G2"))))
  expect sitting.room.computer_to_move(sitting.now + 4999ms) == 3
  expect sitting.room.computer_to_move(sitting.now + 5s) == 2
}
