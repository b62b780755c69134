// Counts the comings and goings at a table. Nothing in the game limits those, so if each were
// announced, one client could fill the others' outboxes and get them disconnected.

// That's enough for six to sit down, and for all of them to be cut off and come back twice.
const max_announced = 30
const period = 1m

pub type Traffic { period_end: MonotonicTime = MonotonicTime.distant_past(), count: Int = 0 }
pub type Level = usual | just_too_busy | too_busy

pub fn Traffic.new() -> Traffic { Traffic {} }

// Counts one more, and says how busy that makes the table.
pub fn Traffic.add(edit self, now: MonotonicTime) -> Level {
  if now >= @period_end { self = Traffic { period_end: now + period } }
  @count += 1
  if @count <= max_announced { return :usual }
  if @count == max_announced + 1 { :just_too_busy } else { :too_busy }
}
