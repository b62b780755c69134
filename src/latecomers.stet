// Those who were still making up their minds when an auction ended. A bid doesn't name its lot, so
// one that they send just afterwards would be taken for the next.
import ./sheet { Seat, max_players }

const time_to_notice = 5s

// Each seat has its own time, since another auction may end before that's up.
pub type Latecomers { pub readonly until: [MonotonicTime; max_players] }

pub fn Latecomers.new() -> Latecomers {
  Latecomers { until: [MonotonicTime.distant_past(); max_players] }
}

pub fn Latecomers.add(edit self, now: MonotonicTime, seats: [Seat]) {
  claim every seat: Seat {
    @until[seat]
      == if seats.has(seat) { max((old @until)[seat], now + 5s) } else { (old @until)[seat] }
  }

  for seat in seats { @until[seat] = max(@until[seat], now + time_to_notice) }
}

pub fn Latecomers.has(self, now: MonotonicTime, seat: Seat) -> Bool { now < @until[seat] }
