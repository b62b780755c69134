// Returns a new game on another sheet, in which just this seat has the same clue as before.
pub fn lookalike(original: Game, edit rng: Rng, seat: Seat) -> Game {
  players = original.market.players
  plates = plate.all(players)
  fitting =
    original.clue(seat).narrow(plates).filter(printing => printing != original.secrets.printing)
  loop {
    printing = fitting[rng.below(fitting.size)]
    var clues = clue.deal(edit rng, players, plates, printing)
    if clues.any(told => original.secrets.clues.has(told)) { continue }
    clues[seat] = original.clue(seat)
    return Game { market: Market(players), secrets: Secrets { printing, clues } }
  }
}
