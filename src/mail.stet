// What a table has to say to its clients.

pub type ClientId = distinct Int
pub data Letter { to: ClientId, text: Text }
pub type Mail = List<Letter>
