// One table and the people at it. Nothing here waits or touches a socket: what's said to a player
// goes in `mail`, which the hall delivers.
import ./command { Name, Refusal }

const max_players = 6

pub type ClientId = distinct Int
pub data Letter { to: ClientId, text: Text }
pub type Mail = List<Letter>

data Member { name: Name, client: ClientId }

pub type Room { name: Name, members: List<Member> = [] }

pub fn Room.new(name: Name) -> Room { Room { name } }

pub fn Room.is_empty(self) -> Bool { @members.is_empty() }

fn Room.names(self) -> List<Text> { @members.map(member => member.name) }

fn Room.announce(self, edit mail: Mail, text: Str) {
  for member in @members { mail.push(Letter { to: member.client, text }) }
}

pub fn Room.join(edit self, edit mail: Mail, client: ClientId, name: Name) {
  if @members.size >= max_players { fail Refusal { reason: "That table is full. Name another." } }
  if @members.any(member => member.name == name) {
    fail Refusal { reason: "Someone at that table already has that name." }
  }

  @members.push(Member { name, client })
  @announce(edit mail, "{name} sits down. At table {@name}: {@names().join(", ")}.")
}

pub fn Room.leave(edit self, edit mail: Mail, client: ClientId) {
  seat = @members.find_where(member => member.client == client) else panic("they have a seat")
  member = @members.remove(seat)
  @announce(edit mail, "{member.name} leaves.")
}
