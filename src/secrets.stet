// The sheet's face, and the clues about it. Other modules can read them only by the two functions
// at the end, and main.stet says which code may call those. So add no third way.
import random { Rng }
import ./clue { Clue }
import ./plate { Plate }
import ./sheet { PlayerCount, Seat }

pub type Secrets { printing: Plate, clues: List<Clue> }
  claim every told in @clues { told.is_true_of(@printing) }
  claim clue.are_different(@clues)

pub spec fn Secrets.face(self) -> Plate { @printing }
pub spec fn Secrets.dealt(self) -> [Clue] { @clues }

pub fn Secrets.new(edit rng: Rng, players: PlayerCount) -> Secrets uses nothing {
  claim result.clues.size == players

  plates = plate.all(players)
  printing = plates[rng.below(plates.size)]
  Secrets { printing, clues: clue.deal(edit rng, players, plates, printing) }
}

pub fn Secrets.read_clue(self, seat: Seat) -> Clue { @clues[seat] }

pub fn Secrets.read_face(self) -> Plate { @printing }
