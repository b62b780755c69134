import ./game { Game }
import ./market { Market }

pub const outbox_limit = max_outbox_size

pub fn empty_hall() -> Hall { Hall {} }

pub fn open_tables(hall: Hall) -> List<Name> { hall.rooms.keys() }

pub fn is_connected(hall: Hall, client: ClientId) -> Bool { hall.clients.has(client) }

// Who is connected to each person's seat at this table, and the key that would take it.
pub fn seats_at(hall: Hall, table_name: Name) -> List<(ClientId?, Text)> {
  room.seats_of(hall.rooms.get(table_name) else return [])
}

pub fn present_at(hall: Hall, table_name: Name) -> List<ClientId> {
  seats_at(hall, table_name).filter_map(((client, _)) => client)
}

// Returns none unless a game is on at this table.
pub fn market_at(hall: Hall, table_name: Name) -> Market? {
  room.market_of(try hall.rooms.get(table_name))
}

// Begins this game, with everyone in the order that they sat down.
pub fn begin_unshuffled(edit hall: Hall, table_name: Name, take game: Game) {
  room.begin_unshuffled(edit hall.rooms.at_to_edit(table_name), Clock.monotonic(), game)
}
