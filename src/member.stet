// A person or a computer who has a seat at a table.
import ./command { Name }
import ./mail { ClientId }

pub type Departure = quit | cut_off

// A person who drops out of a game keeps their seat, for whoever has the key. A computer has no
// key, so no client can ever take its seat.
pub type Presence =
  | computer
  | connected(key: Text, client: ClientId)
  | cut_off(key: Text, since: MonotonicTime)
  | quit(key: Text)

pub data Member {
  name: Name,
  presence: Presence,
  is_announced: Bool = false,  // whether the table has been told that they sat down
}

pub fn Member.is_computer(self) -> Bool { @presence is :computer }

// The room's claims read a member by these two, so each says just who has one.
pub fn Member.key(self) -> Str? {
  claim (result is none) == (@presence is :computer)

  match @presence {
    :connected(key, _) | :cut_off(key, _) | :quit(key) => key
    :computer => none
  }
}

pub fn Member.client(self) -> ClientId? {
  claim (result is none) == (@presence is (:computer | :cut_off(_, _) | :quit(_)))

  if @presence is :connected(_, client) { client } else { none }
}

// How they're named in the list of who's at the table, and when they come or go.
pub fn Member.title(self) -> Text {
  if @is_computer() { "{@name} (computer)" } else { @name }
}

// Whether the game waits for their move, if someone who's cut off is given this long to come back.
pub fn Member.is_awaited(self, now: MonotonicTime, time_away: Duration) -> Bool {
  match @presence {
    :computer | :connected(_, _) => true
    :cut_off(_, since) => now - since < time_away
    :quit(_) => false
  }
}

pub fn Member.disconnect(edit self, now: MonotonicTime, departure: Departure) {
  :connected(key, _) = @presence else panic("they're connected")
  @presence = match departure {
    :quit => :quit(key)
    :cut_off => :cut_off(key, now)
  }
}
