pub fn printed_from(printing: Plate, players: PlayerCount) -> Secrets {
  var rng = random.new(1)
  Secrets { printing, clues: clue.deal(edit rng, players, plate.all(players), printing) }
}

// Returns the secrets of another sheet, in which just this seat has the same clue as before.
pub fn lookalike(original: Secrets, edit rng: Rng, seat: Seat) -> Secrets {
  players = original.clues.size
  plates = plate.all(players)
  fitting = original.clues[seat].narrow(plates).filter(printing => printing != original.printing)
  loop {
    printing = fitting[rng.below(fitting.size)]
    var clues = clue.deal(edit rng, players, plates, printing)
    if clues.any(told => original.clues.has(told)) { continue }
    clues[seat] = original.clues[seat]
    return Secrets { printing, clues }
  }
}

pub fn rigged(printing: Plate, clues: [Clue]) -> Secrets {
  require clues.all(told => told.narrow([printing]).size == 1)

  Secrets { printing, clues }
}
