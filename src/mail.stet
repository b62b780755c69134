// What a table has to tell its clients, and the hall.
import ./endings { Ending }

pub type ClientId = distinct Int
pub data Letter { to: ClientId, text: Text }
pub type Mail = List<Letter>

// All that comes of one change at a table. Code that can't begin or end a game is given just the
// mail.
pub data News {
  mail: Mail = [],
  dealt_in: List<Text> = [],  // the keys of the people in a game that has just begun
  ending: Ending? = none,     // of a game that has just ended
}
