// Who is connected to each seat, and the key that would take it.
pub fn seats_of(room: Room) -> List<(ClientId?, Text)> {
  room.members.map(member => (member.client, member.key))
}

pub fn market_of(room: Room) -> Market? { (try room.game).market }

pub fn is_awaited(room: Room, seat: Seat, now: MonotonicTime) -> Bool {
  room.members[seat].is_awaited(now)
}
