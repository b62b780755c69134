// Where things are on the sheet. A stamp is named as in a spreadsheet, from A1 to J6.

// Sixty stamps make equal rectangles for three, four, five or six collectors.
pub const row_count = 6
pub const column_count = 10

pub const max_players = 6

pub type Row = Int where 0 <= it < row_count
pub type Column = Int where 0 <= it < column_count
pub type PlayerCount = Int where 3 <= it <= max_players
pub type Seat = Int where 0 <= it < max_players

pub data Stamp { row: Row, column: Column }

pub spec fn copies(stamps: [Stamp], stamp: Stamp) -> Int { stamps.count(each => each == stamp) }

// Returns none for a place that's off the sheet.
pub fn stamp_at(row: Int, column: Int) -> Stamp? {
  Stamp { row: try Row.of(row), column: try Column.of(column) }
}

pub fn column_name(column: Column) -> Char { Char(u8('A') + u8(column)) }

pub fn Stamp.name(self) -> Text { "{column_name(@column)}{@row + 1}" }

// Stamps that only meet at a corner don't hold together.
pub fn Stamp.touches(self, other: Stamp) -> Bool {
  claim result
    == ((@row == other.row and (@column == other.column + 1 or other.column == @column + 1))
      or (@column == other.column and (@row == other.row + 1 or other.row == @row + 1)))

  (@row - other.row).abs() + (@column - other.column).abs() == 1
}

// A rectangle of stamps, which includes its edges.
pub data Area { top: Row, left: Column, bottom: Row, right: Column }
  where top <= bottom and left <= right

pub const whole: Area = Area { top: 0, left: 0, bottom: row_count - 1, right: column_count - 1 }

pub fn Area.between(a: Stamp, b: Stamp) -> Area {
  Area {
    top: min(a.row, b.row),
    left: min(a.column, b.column),
    bottom: max(a.row, b.row),
    right: max(a.column, b.column),
  }
}

pub fn Area.height(self) -> Int { @bottom - @top + 1 }
pub fn Area.width(self) -> Int { @right - @left + 1 }
pub fn Area.size(self) -> Int { @height() * @width() }

pub fn Area.has(self, stamp: Stamp) -> Bool {
  @top <= stamp.row <= @bottom and @left <= stamp.column <= @right
}

// In reading order.
pub fn Area.stamps(self) -> List<Stamp> {
  claim every stamp: Stamp { copies(result, stamp) == Int(@has(stamp)) }
  claim result.size == @size()

  var stamps = List<Stamp>()
  for row in @top..@bottom + 1 {
    for column in @left..@right + 1 {
      invariant every stamp: Stamp {
        copies(stamps, stamp)
          == Int(@has(stamp) and (stamp.row < row or (stamp.row == row and stamp.column < column)))
      }

      stamps.push(Stamp { row, column })
    }
  }

  stamps
}

pub fn Area.name(self) -> Text {
  first = Stamp { row: @top, column: @left }
  last = Stamp { row: @bottom, column: @right }
  if first == last { first.name() } else { "{first.name()}-{last.name()}" }
}

fn parse_stamp(word: Str) -> Stamp? {
  [letter, digit] = word.bytes else return none
  stamp_at(Int(digit) - Int('1'), Int(letter.lower_ascii()) - Int('a'))
}

// Reads one stamp, as in "B2", or two opposite corners, as in "B2-C3".
pub fn parse_area(word: Str) -> Area? {
  (first, last) = word.cut('-')
  Area.between(try parse_stamp(first), try parse_stamp(last else first))
}

pub spec fn dealt_to(players: PlayerCount, stamp: Stamp) -> Int {
  claim 0 <= result < players

  match players {
    3 => stamp.row / 2
    4 => stamp.row / 3 * 2 + stamp.column / 5
    5 => stamp.column / 2
    else => stamp.row / 2 * 2 + stamp.column / 5
  }
}

// The rectangle that a collector starts with.
pub fn share(players: PlayerCount, seat: Seat) -> Area {
  require seat < players
  claim every stamp: Stamp { result.has(stamp) == (dealt_to(players, stamp) == seat) }

  (height, width) = match players {
    3 => (2, 10)
    4 => (3, 5)
    5 => (6, 2)
    else => (2, 5)
  }

  across = column_count / width
  top = seat / across * height
  left = seat % across * width
  Area { top, left, bottom: top + height - 1, right: left + width - 1 }
}
