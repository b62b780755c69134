import ./block { Block }
import ./clue { Clue }
import ./plate { Plate }
import ./sheet { Stamp }

// Reads stamps as a player would type them, as in "A1-B2 C1".
pub fn stamps(names: Str) -> List<Stamp> {
  names.words().list().flat_map(name => (sheet.parse_area(name) else panic("bad area")).stamps())
}

pub fn block_of(names: Str) -> Block { Block.of(stamps(names)) else panic("not in one piece") }

pub fn stamp(name: Str) -> Stamp { stamps(name)[0] }

pub fn plate_of(crack: Str, twins: Str) -> Plate {
  [first, middle, last] = stamps(crack) else panic("a crack has three stamps")
  [top, bottom] = stamps(twins) else panic("there are two twins")
  Plate { crack: [first, middle, last], twins: [top, bottom] }
}

pub fn errors_in(area: Str, count: Int) -> Clue {
  Clue { subject: :any_error, area: block_of(area).bounds(), count }
}
