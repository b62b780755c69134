pub const outbox_limit = max_outbox_size

pub fn empty_hall() -> Hall { Hall {} }

pub fn open_tables(hall: Hall) -> List<Name> { hall.rooms.keys() }

pub fn is_connected(hall: Hall, client: ClientId) -> Bool { hall.clients.has(client) }

// Who is connected to each person's seat at this table, and the key that would take it.
pub fn seats_at(hall: Hall, table_name: Name) -> List<(ClientId?, Text)> {
  room.seats_of(hall.rooms.get(table_name) else return [])
}

pub fn present_at(hall: Hall, table_name: Name) -> List<ClientId> {
  seats_at(hall, table_name).filter_map(((client, _)) => client)
}
