// Draws the sheet in plain ASCII, with a line wherever it's torn.
import ./market { Market }
import ./sheet { Stamp }

const cell_width = 3

fn block_at(market: Market, row: Int, column: Int) -> Int? {
  market.find_block(try sheet.stamp_at(row, column))
}

fn is_torn_above(market: Market, row: Int, column: Int) -> Bool {
  block_at(market, row - 1, column) != block_at(market, row, column)
}

fn is_torn_at_left(market: Market, row: Int, column: Int) -> Bool {
  block_at(market, row, column - 1) != block_at(market, row, column)
}

// The corner that's above and to the left of a stamp.
fn corner(market: Market, row: Int, column: Int) -> Str {
  across = is_torn_above(market, row, column - 1) or is_torn_above(market, row, column)
  down = is_torn_at_left(market, row - 1, column) or is_torn_at_left(market, row, column)
  match (across, down) {
    (true, true) => "+"
    (true, false) => "-"
    (false, true) => "|"
    (false, false) => " "
  }
}

fn line_above(market: Market, row: Int) -> Text {
  var line = "    "
  for column in 0..=sheet.column_count {
    line.add(corner(market, row, column))
    line.add((if is_torn_above(market, row, column) { "-" } else { " " }).repeat(cell_width))
  }

  line.trim_end()
}

// A label has up to three characters.
pub fn draw(market: Market, label: fn(Stamp) -> Text) -> Text {
  var heading = "   "
  for column in 0..sheet.column_count { heading.add("   {sheet.column_name(column)}") }

  var lines: List<Text> = [heading]
  for row in 0..sheet.row_count {
    var line = "  {row + 1} "
    for column in 0..sheet.column_count {
      line.add(if is_torn_at_left(market, row, column) { "|" } else { " " })
      line.add(label(Stamp { row, column }).pad_start(2).pad_end(cell_width))
    }

    lines.push(line_above(market, row))
    lines.push("{line}|")
  }

  lines.push(line_above(market, sheet.row_count))
  lines.join("\n")
}
