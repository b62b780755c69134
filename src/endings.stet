// How recent games ended, for players who missed it. These are kept apart from the tables, which
// may close or begin another game meanwhile.
import sha256
import shared_state { Table, Visitor }
import ./command { Name }

const time_to_keep = 3m

// What a table was shown at the end of a game, and the keys of the people who played it.
pub data Ending { text: Text, keys: List<Text> }

type Fingerprint = [u8; 32]
data Kept { text: Frozen<Text>, until: MonotonicTime }

// A key has one ending at most.
pub type Endings { by_key: Table<Fingerprint, Kept> = Table() }

pub fn Endings.new() -> Endings { Endings {} }

pub fn Endings.visit_tables(edit self, edit visitor: Visitor) { @by_key.visit(edit visitor) }

// Keys are hashed, so that the time that a lookup takes says nothing about them.
fn fingerprint(table_name: Name, key: Str) -> Fingerprint { sha256.sha256("{table_name} {key}") }

pub fn Endings.add(edit self, now: MonotonicTime, table_name: Name, ending: Ending) {
  kept = Kept { text: Frozen.of(ending.text), until: now + time_to_keep }
  for key in ending.keys { @by_key.put(fingerprint(table_name, key), kept) }
}

pub fn Endings.find(self, now: MonotonicTime, table_name: Name, key: Str) -> Text? {
  kept = try @by_key.get(fingerprint(table_name, key))
  if now < kept.until { kept.text.value } else { none }
}

pub fn Endings.forget(edit self, table_name: Name, keys: [Text]) {
  for key in keys { @by_key.remove(fingerprint(table_name, key)) }
}

pub fn Endings.forget_expired(edit self, now: MonotonicTime) {
  @by_key.retain((_, kept) => now < kept.until)
}
