// A table's countdown, which gives one warning before it runs out.

pub const warning_time = 15s

pub type Timer { pub readonly deadline: MonotonicTime, has_warned: Bool = false }

pub fn Timer.new(now: MonotonicTime, allowed: Duration) -> Timer {
  Timer { deadline: now + allowed }
}

// Makes sure that there's at least this long left.
pub fn Timer.extend(edit self, now: MonotonicTime, allowed: Duration) {
  if now + allowed > @deadline { self = Timer(now, allowed) }
}

pub fn Timer.is_up(self, now: MonotonicTime) -> Bool { now >= @deadline }

pub fn Timer.owes_warning(self, now: MonotonicTime) -> Bool {
  now + warning_time >= @deadline and not @has_warned
}

pub fn Timer.mark_warned(edit self) { @has_warned = true }
