import ./helpers { plate_of, stamps }

fn game_on(printing: Plate) -> Game {
  Game { market: Market(3), secrets: secrets.printed_from(printing, 3) }
}

// Everyone puts up a whole block that nobody buys, until the game is over.
fn finish(edit game: Game) -> Reckoning {
  while game.market.phase is :tearing {
    expect game.turn_over() is none
    seller = game.market.seller()
    game.tear(seller, game.market.blocks_of(seller)[0].stamps)
    expect game.turn_over() is none
    _ = game.hammer()
  }

  game.turn_over() else panic("the game is over")
}

test "a score is cash and the price of each block" {
  var game = game_on(plate_of("C2 C3 C4", "A1 J6"))
  game.tear(0, stamps("A1-B2"))
  game.bid(2, 30)
  _ = game.hammer()

  reckoning = finish(edit game)
  expect reckoning.scores.map(score => (score.seat, score.cash)) == [(2, 80), (1, 80), (0, 140)]
  expect reckoning.scores[0].total() == 80 + (4 + 15) * 4 + (20 + 15) * 3
  expect reckoning.scores[1].total() == 80 + (20 + 35) * 3
  expect reckoning.scores[2].total() == 140 + (16 + 15) * 3
  expect reckoning.winners() == [2]
}

test "a tie is shared" {
  var game = game_on(plate_of("C2 C3 C4", "A1 J6"))

  // The first two seats have two errors each. They swap shares, at prices that leave each with $95.
  for (share, buyer, amount) in [("A1-J2", 1, 20), ("A3-J4", 0, 35)] {
    game.tear(game.market.seller(), stamps(share))
    game.bid(buyer, amount)
    _ = game.hammer()
  }

  expect finish(edit game).winners() == [0, 1]
}

test "over all the sheets, every seat starts within a dollar of any other" {
  players = each(3..=6)
  (market, plates) = (Market(players), plate.all(players))
  averages = market.holdings.map(share => {
    total = plates.sum(printing => appraise(share.block, printing).price)
    market.cash[share.owner] + total / plates.size
  })

  expect averages.all(average => averages.all(other => average <= other + 1))
}
