// A table's countdown, which gives one warning before it runs out.

pub const warning_time = 15s

pub type Timer { pub readonly deadline: MonotonicTime, has_warned: Bool = false }

// A room raises the last two itself, when it has no bidder or no seller left to wait for.
pub type Alarm = warning | time_up | decided | seller_gone

pub fn Timer.new(now: MonotonicTime, allowed: Duration) -> Timer {
  Timer { deadline: now + allowed }
}

// Makes sure that there's at least this long left.
pub fn Timer.extend(edit self, now: MonotonicTime, allowed: Duration) {
  if now + allowed > @deadline { self = Timer(now, allowed) }
}

pub fn Timer.alarm(self, now: MonotonicTime) -> Alarm? {
  claim (result == :time_up) == (now >= @deadline)

  if now >= @deadline { return :time_up }
  if now + warning_time >= @deadline and not @has_warned { :warning } else { none }
}

pub fn Timer.mark_warned(edit self) { @has_warned = true }
