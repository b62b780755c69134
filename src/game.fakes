// Returns a new game on another sheet, in which just this seat has the same clue as before.
pub fn lookalike(original: Game, edit rng: Rng, seat: Seat) -> Game {
  Game {
    market: Market(original.market.players),
    secrets: secrets.lookalike(original.secrets, edit rng, seat),
  }
}

pub fn face_of(game: Game) -> Plate { game.secrets.read_face() }

pub fn rigged(printing: Plate, clues: [Clue]) -> Game {
  Game { market: Market(clues.size), secrets: secrets.rigged(printing, clues) }
}
