// What a block is worth once it's turned over.
//
// Shape multiplies everything, so it pays to tear in straight lines, and most of all to end up with
// a square around the place where you think an error is.
import ./block { Block, has_no_repeats, rectangles_fill_their_bounds }
import ./plate { max_errors_in_share }
import ./sheet { Area }

// How many errors one block can hold. Blocks never rejoin, so each is all or part of a share.
pub type ErrorCount = Int where 0 <= it <= max_errors_in_share

pub table Shape | factor: Int | title: Str {
  single        | 1           | "single stamp"
  ragged        | 1           | "ragged block"
  strip         | 2           | "strip"
  oblong        | 3           | "oblong"
  square        | 4           | "square"
}

// Errors are worth more together than apart.
pub table premium(errors: ErrorCount) -> Int {
  0 => 0
  1 => 15
  2 => 35
}

pub fn shape(block: Block) -> Shape {
  bounds = block.bounds()
  if block.size() == 1 { return :single }
  if block.size() < bounds.size() { return :ragged }
  if bounds.height() == 1 or bounds.width() == 1 { return :strip }
  if bounds.height() == bounds.width() { :square } else { :oblong }
}

// These two say what rules.txt does, and share no table with the code.
spec fn rectangle_factor(area: Area) -> Int {
  (rows, columns) = (area.bottom - area.top + 1, area.right - area.left + 1)
  if rows == columns {
    return if rows == 1 { 1 } else { 4 }
  }

  if rows == 1 or columns == 1 { 2 } else { 3 }
}

pub spec fn listed_price(block: Block, errors: ErrorCount) -> Int {
  factor = if block.fills(block.bounds()) { rectangle_factor(block.bounds()) } else { 1 }
  (block.stamps.size + [0, 15, 35][errors]) * factor
}

// In dollars.
pub fn price(block: Block, errors: ErrorCount) -> Int {
  claim if has_no_repeats(block.stamps) { result == listed_price(block, errors) } by {
    rectangles_fill_their_bounds(block)
  }

  // Nobody is left with a block that counts for nothing, or against them.
  claim result >= 1

  (block.size() + premium(errors)) * shape(block).factor
}
