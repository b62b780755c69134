// Who is connected to each person's seat, and the key that would take it.
pub fn seats_of(room: Room) -> List<(ClientId?, Text)> {
  room.members.filter_map(member => (member.client(), copy (try member.key())))
}

pub fn market_of(room: Room) -> Market? { (try room.game).market }

pub fn is_awaited(room: Room, seat: Seat, now: MonotonicTime) -> Bool {
  room.members[seat].is_awaited(now, bidders_time_away)
}

// Begins this game, with everyone in the order that they sat down.
pub fn begin_unshuffled(edit room: Room, now: MonotonicTime, take game: Game) {
  var news = News {}
  room.begin(edit news, now, game)
}
