// Puts a game into words. `names` has the name of whoever is in each seat.
import ./board
import ./market { Market }
import ./sheet { Seat }

// Three characters for the board. Names have no digits, so one settles any clash.
fn tag(names: [Text], seat: Seat) -> Text {
  start = names[seat].first_bytes(3)
  is_shared = names.count(name => name.first_bytes(3) == start) > 1
  if is_shared { "{start.first_bytes(2)}{seat + 1}" } else { start }
}

fn purses(market: Market, names: [Text]) -> Text {
  entries = List.filled_by(market.players, seat => {
    short = tag(names, seat)
    name = if names[seat].starts_with(short) { names[seat] } else { "{names[seat]} ({short})" }
    "{name} ${market.cash[seat]}"
  })

  "Cash: {entries.join(", ")}."
}

// The sheet with each stamp's owner, and everyone's cash.
pub fn overview(market: Market, names: [Text]) -> Text {
  drawing = board.draw(market, stamp => tag(names, market.holdings[market.find_block(stamp)].owner))
  "{drawing}\n{purses(market, names)}"
}

// What the table is waiting for, as one seat sees it.
pub fn prompt(market: Market, names: [Text], seat: Seat) -> Text {
  round = "Round {market.round()} of {market.rounds()}."
  if seat != market.seller() {
    return "{round} {names[market.seller()]} is choosing where to tear."
  }

  blocks = market.blocks_of(seat).map(block => block.name())
  "{round} Your turn to tear. You hold {blocks.join(", ")}."
}
