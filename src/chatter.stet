// How much each person at a table may still say. Nothing in the game limits talk, so without this,
// one player could scroll the game off the others' screens, and get them disconnected.
import ./command { Name }
import ./sheet { max_players }

pub const max_lines = 20
const time_per_line = 3s

// There's one for each seat, so nobody's talk can silence anyone else. They outlast their owners,
// or a flooder could get a new one by leaving and coming back.
const max_allowances = max_players

// Each allowance is kept as the time when it will be full again.
pub type Chatter { full_at: Map<Name, MonotonicTime> = Map() }

pub fn Chatter.new() -> Chatter { Chatter {} }

// Finds an allowance for someone who's sitting down with at most five other people.
pub fn Chatter.admit(edit self, now: MonotonicTime, name: Name, others: [Name]) {
  claim @full_at.has(name)
  claim every other in others {
    if other != name { @full_at.get(other) == (old @full_at).get(other) }
  }

  if @full_at.has(name) { return }
  if @full_at.size < max_allowances { return @full_at.put(name, now) }

  gone = @full_at.keys().filter(owner => not others.has(owner))
  fullest = gone.min_by(owner => @full_at[owner]) else panic("a seat is free")
  inherited = @full_at.swap_remove(fullest) else panic("it was just found")
  @full_at.put(name, inherited)
}

// Returns false, and spends nothing, if they have fewer than this many lines left.
pub fn Chatter.spend(edit self, now: MonotonicTime, name: Name, lines: Size) -> Bool {
  // Nobody spends another's allowance.
  claim every other: Name {
    if other != name { @full_at.get(other) == (old @full_at).get(other) }
  }

  claim if not result { identical(self, old self) }

  full_at = max(@full_at[name], now) + time_per_line * lines
  if full_at > now + time_per_line * max_lines { return false }
  @full_at[name] = full_at
  true
}
