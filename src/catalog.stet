// What a block is worth once it's turned over.
//
// Shape multiplies everything, so it pays to tear in straight lines, and most of all to end up with
// a square around the place where you think an error is.
import ./block { Block }

pub type ErrorCount = Int where 0 <= it <= 5

pub table Shape | factor: Int | title: Str {
  single        | 1           | "single stamp"
  ragged        | 1           | "ragged block"
  strip         | 2           | "strip"
  oblong        | 3           | "oblong"
  square        | 4           | "square"
}

// Errors are worth more together than apart.
pub table premium(errors: ErrorCount) -> Int {
  0    => 0
  1    => 15
  2    => 35
  3    => 60
  4    => 90
  else => 125
}

pub fn shape(block: Block) -> Shape {
  bounds = block.bounds()
  if block.size() == 1 { return :single }
  if block.size() < bounds.size() { return :ragged }
  if bounds.height() == 1 or bounds.width() == 1 { return :strip }
  if bounds.height() == bounds.width() { :square } else { :oblong }
}

// In dollars.
pub fn price(block: Block, errors: ErrorCount) -> Int {
  (block.size() + premium(errors)) * shape(block).factor
}
