import ./block { Block }
import ./sheet { Stamp }

// Reads stamps as a player would type them, as in "A1-B2 C1".
pub fn stamps(names: Str) -> List<Stamp> {
  names.words().list().flat_map(name => (sheet.parse_area(name) else panic("bad area")).stamps())
}

pub fn block_of(names: Str) -> Block { Block.of(stamps(names)) else panic("not in one piece") }
