// One table and the people at it. Nothing here waits or touches a socket: what's said to a player
// goes in `mail`, which the hall delivers.
import random { Rng }
import ./command { Action, Name, Refusal }
import ./game { Game }
import ./sheet { PlayerCount, Seat }
import ./view

const max_players = 6

pub type ClientId = distinct Int
pub data Letter { to: ClientId, text: Text }
pub type Mail = List<Letter>

// A member who drops out of a game keeps their seat, and has no client.
data Member { name: Name, client: ClientId? }

// In a game, a member's position is their seat.
pub type Room { name: Name, members: List<Member> = [], game: Game? = none }

pub fn Room.new(name: Name) -> Room { Room { name } }

pub fn Room.is_deserted(self) -> Bool { @members.all(member => member.client is none) }

fn Room.names(self) -> List<Text> { @members.map(member => member.name) }

fn Room.seat_of(self, client: ClientId) -> Seat {
  @members.find_where(member => member.client == client) else panic("they have a seat")
}

fn Room.playing(self) -> edit Game fails Refusal {
  @game else fail Refusal { reason: "The game hasn't begun. Type start when everyone is here." }
}

fn Room.tell(self, edit mail: Mail, seat: Seat, text: Str) {
  if @members[seat].client is some(client) { mail.push(Letter { to: client, text }) }
}

fn Room.announce(self, edit mail: Mail, text: Str) {
  for seat in 0..@members.size { @tell(edit mail, seat, text) }
}

fn Room.roll_call(self) -> Text {
  hint = if @members.size < 3 {
    "A game needs 3 to 6."
  } else {
    "Type start when everyone is here."
  }

  "At table {@name}: {@names().join(", ")}. {hint}"
}

pub fn Room.join(edit self, edit mail: Mail, client: ClientId, name: Name) {
  if @game is not none {
    fail Refusal { reason: "That table is in a game. Name another." }
  }

  if @members.size >= max_players { fail Refusal { reason: "That table is full. Name another." } }
  if @members.any(member => member.name == name) {
    fail Refusal { reason: "Someone at that table already has that name." }
  }

  @members.push(Member { name, client })
  @announce(edit mail, "{name} sits down. {@roll_call()}")
}

pub fn Room.leave(edit self, edit mail: Mail, client: ClientId) {
  seat = @seat_of(client)
  name = @members[seat].name
  if @game is none { _ = @members.remove(seat) } else { @members[seat].client = none }
  @announce(edit mail, "{name} leaves.")
}

pub fn Room.act(edit self, edit mail: Mail, client: ClientId, action: Action) {
  seat = @seat_of(client)
  match action {
    :start => {
      var rng = random.new(Random.bytes(8).load_le64(0))
      @start(edit mail, edit rng)
    }
    :look => @tell(edit mail, seat, if @game is none { @roll_call() } else { @briefing(seat) })
  }
}

fn Room.start(edit self, edit mail: Mail, edit rng: Rng) {
  if @game is not none { fail Refusal { reason: "The game has already begun." } }
  players = PlayerCount.of(@members.size)
    else fail Refusal { reason: "A game needs at least 3 collectors." }

  rng.shuffle(edit @members)
  @game = Game(edit rng, players)
  @announce(edit mail, "\nA sheet is printed, with 5 upside-down centers, and dealt face down.")
  for seat in 0..players { @tell(edit mail, seat, @briefing(seat)) }
}

// All that one player knows.
fn Room.briefing(self, seat: Seat) -> Text {
  game = @playing()
  lines: List<Text> = [
    view.overview(game.market, @names()),
    "Your clue: {game.clue(seat).words()}",
    view.prompt(game.market, @names(), seat),
  ]
  lines.join("\n")
}
