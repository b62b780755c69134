// A block is some stamps that are still joined by their perforations.
import ./sheet { Area, Stamp, copies }

pub type Block { pub readonly stamps: List<Stamp> }
  claim @stamps.size >= 1
  // Each stamp touches one that's listed before it, so there's a path from any stamp to the first.
  claim every at in 1..@stamps.size {
    any before in 0..at { @stamps[at].touches(@stamps[before]) }
  }

spec fn are_apart(these: [Stamp], those: [Stamp]) -> Bool {
  every this in these {
    every that in those { not this.touches(that) }
  }
}

// Whether some block has just these stamps.
pub spec fn hold_together(stamps: [Stamp]) -> Bool {
  any block: Block {
    every stamp: Stamp { block.stamps.has(stamp) == stamps.has(stamp) }
  }
}

pub spec fn has_no_repeats(stamps: [Stamp]) -> Bool {
  every stamp: Stamp { copies(stamps, stamp) <= 1 }
}

// A block can't reach across a gap, so its first `count` stamps are all on the same side.
proof fn stays_on_one_side(block: Block, these: [Stamp], those: [Stamp], count: Int) {
  require 1 <= count <= block.stamps.size, are_apart(those, these)
  require every stamp in block.stamps { these.has(stamp) != those.has(stamp) }
  claim every at in 0..count { these.has(block.stamps[at]) == these.has(block.stamps[0]) }

  if count > 1 { stays_on_one_side(block, these, those, count - 1) }
}

// So stamps that hold together can't be shared between two sides that don't touch.
proof fn leaves_none_loose(stamps: [Stamp], lifted: [Stamp], loose: [Stamp]) {
  require lifted.size >= 1, are_apart(loose, lifted)
  require every stamp: Stamp {
    copies(lifted, stamp) + copies(loose, stamp) == copies(stamps, stamp)
  }

  claim if hold_together(stamps) and has_no_repeats(stamps) { loose.size == 0 }

  if has_no_repeats(stamps) and loose.size > 0 {
    prove every stamp: Stamp { stamps.has(stamp) == (lifted.has(stamp) or loose.has(stamp)) }
    prove every block: Block {
      if every stamp in block.stamps { stamps.has(stamp) } {
        not (block.stamps.has(lifted[0]) and block.stamps.has(loose[0]))
      }
    } by {
      stays_on_one_side(block, lifted, loose, block.stamps.size)
    }
  }
}

// Takes the first of the loose stamps, and all that are joined to it.
fn lift_piece(edit loose: List<Stamp>) -> Block {
  require loose.size >= 1
  claim every stamp: Stamp {
    copies(result.stamps, stamp) + copies(loose, stamp) == copies(old loose, stamp)
  }

  claim are_apart(loose, result.stamps)
  claim if hold_together(old loose) and has_no_repeats(old loose) { loose.is_empty() }

  var stamps: List<Stamp> = [loose.remove(0)]
  while loose.find_where(next => stamps.any(stamp => next.touches(stamp))) is some(at) {
    stamps.push(loose.remove(at))
  }

  proof leaves_none_loose(old loose, stamps, loose)
  Block { stamps }
}

// Returns the blocks that these stamps fall into, when they're torn from all the others.
pub fn pieces(stamps: [Stamp]) -> List<Block> {
  claim every stamp: Stamp {
    result.sum(piece => copies(piece.stamps, stamp)) == copies(stamps, stamp)
  }

  // Stamps that touch stay together.
  claim every at in 0..result.size {
    every before in 0..at { are_apart(result[at].stamps, result[before].stamps) }
  }

  claim if hold_together(stamps) and has_no_repeats(stamps) { result.size == 1 }

  var loose = copy stamps, blocks = List<Block>()
  while not loose.is_empty() {
    invariant every stamp: Stamp {
      blocks.sum(piece => copies(piece.stamps, stamp)) + copies(loose, stamp)
        == copies(stamps, stamp)
    }

    invariant every piece in blocks { are_apart(loose, piece.stamps) }
    invariant if hold_together(stamps) and has_no_repeats(stamps) {
      (blocks.is_empty() and loose == stamps) or (blocks.size == 1 and loose.is_empty())
    }

    blocks.push(lift_piece(edit loose))
  }

  blocks
}

// Returns none unless the stamps are in one piece.
pub fn Block.of(stamps: [Stamp]) -> Block? {
  claim if has_no_repeats(stamps) { (result is not none) == hold_together(stamps) }
  claim if result is some(whole) {
    every stamp: Stamp { copies(whole.stamps, stamp) == copies(stamps, stamp) }
  }

  [block] = pieces(stamps) else return none
  block
}

pub spec fn Block.is_within(self, outer: Block) -> Bool {
  every stamp in @stamps { outer.stamps.has(stamp) }
}

pub data Tear { lot: Block, rest: List<Block> }

// Returns none unless those of the block's stamps that are chosen are in one piece.
pub fn Block.tear(self, chosen: [Stamp]) -> Tear? {
  claim if has_no_repeats(@stamps) and every stamp in chosen { @stamps.has(stamp) } {
    (result is not none) == hold_together(chosen)
  }

  claim if result is some(torn) {
    every stamp: Stamp {
      copies(torn.lot.stamps, stamp) + torn.rest.sum(piece => copies(piece.stamps, stamp))
        == copies(@stamps, stamp)
    }
  }

  claim if result is some(torn) {
    every stamp: Stamp {
      torn.lot.stamps.has(stamp) == (@stamps.has(stamp) and chosen.has(stamp))
    }
  }

  claim if result is some(torn) {
    every piece in torn.rest { piece.is_within(self) }
  }

  // Neighbors that are both left behind stay together.
  claim if result is some(torn) {
    every this in @stamps {
      every that in @stamps {
        if this.touches(that) and not chosen.has(this) and not chosen.has(that) {
          any piece in torn.rest { piece.stamps.has(this) and piece.stamps.has(that) }
        }
      }
    }
  }

  lot = try Block.of(@stamps.filter(stamp => chosen.has(stamp)))
  rest = pieces(@stamps.filter(stamp => not chosen.has(stamp)))
  prove every stamp in @stamps {
    chosen.has(stamp) or any piece in rest { piece.stamps.has(stamp) }
  }

  Tear { lot, rest }
}

pub fn Block.size(self) -> Int { @stamps.size }

pub fn Block.has(self, stamp: Stamp) -> Bool { @stamps.has(stamp) }

// The smallest rectangle that the block fits in.
pub fn Block.bounds(self) -> Area {
  claim every stamp in @stamps { result.has(stamp) }
  claim @stamps.any(stamp => stamp.row == result.top)
    and @stamps.any(stamp => stamp.row == result.bottom)
    and @stamps.any(stamp => stamp.column == result.left)
    and @stamps.any(stamp => stamp.column == result.right)

  var first = @stamps[0], last = @stamps[0]
  for stamp in @stamps {
    invariant first.row <= last.row and first.column <= last.column

    first = Stamp { row: min(first.row, stamp.row), column: min(first.column, stamp.column) }
    last = Stamp { row: max(last.row, stamp.row), column: max(last.column, stamp.column) }
  }

  Area.between(first, last)
}

// Every rectangle that lies within the block, in the reading order of their corners.
pub fn Block.rectangles(self) -> List<Area> {
  corners = @bounds().stamps()
  var areas = List<Area>()
  for first in corners {
    for last in corners {
      if last.row < first.row or last.column < first.column { continue }
      area = Area.between(first, last)
      if @stamps.count(stamp => area.has(stamp)) == area.size() { areas.push(area) }
    }
  }

  areas
}

pub spec fn Block.fills(self, area: Area) -> Bool {
  (every stamp in @stamps { area.has(stamp) }) and every row in area.top..=area.bottom {
    every column in area.left..=area.right { @stamps.has(Stamp { row, column }) }
  }
}

// A block is a rectangle exactly when it has as many stamps as its bounds do.
pub proof fn rectangles_fill_their_bounds(block: Block) {
  require has_no_repeats(block.stamps)
  claim block.fills(block.bounds()) == (block.stamps.size == block.bounds().size())
  claim block.stamps.size <= block.bounds().size()

  spec inside = block.bounds().stamps()
  has_distinct_stamps(block.stamps)
  has_distinct_stamps(inside)
  pigeonhole(block.stamps, stamp => stamp, inside)
  if block.fills(block.bounds()) { pigeonhole(inside, stamp => stamp, block.stamps) }
}

proof fn has_distinct_stamps(stamps: [Stamp]) {
  require has_no_repeats(stamps)
  claim stamps.all_distinct(stamp => stamp)
}

// Names the block as a player could type it, in a few rectangles such as "A1-C2 A3".
pub fn Block.name(self) -> Text {
  var unnamed = @stamps.sorted_by(stamp => (stamp.row, stamp.column)), names = List<Text>()
  while not unnamed.is_empty() {
    area = largest_area_from(unnamed[0], unnamed)
    names.push(area.name())
    unnamed.retain(stamp => not area.has(stamp))
  }

  names.join(" ")
}

fn largest_area_from(corner: Stamp, stamps: [Stamp]) -> Area {
  areas = stamps.map(opposite => Area.between(corner, opposite))
  filled = areas.filter(area => stamps.count(stamp => area.has(stamp)) == area.size())
  filled.max_by(area => area.size()) else panic("the corner fills an area by itself")
}
