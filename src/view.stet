// Puts a game into words. `names` has the name of whoever is in each seat.
import ./block { Block }
import ./board
import ./catalog
import ./clue { Clue }
import ./game { Reckoning, Score }
import ./hunch { Estimate, Hunch }
import ./market { Auction, Foul, Market, Sale }
import ./plate { max_errors_in_share }
import ./sheet { Seat, Stamp }

// Three characters for the board. Names have no digits, so one settles any clash.
fn tag(names: [Text], seat: Seat) -> Text {
  start = names[seat].first_bytes(3)
  is_shared = names.count(name => name.first_bytes(3) == start) > 1
  if is_shared { "{start.first_bytes(2)}{seat + 1}" } else { start }
}

fn purses(market: Market, names: [Text]) -> Text {
  entries = List.filled_by(market.players, seat => {
    short = tag(names, seat)
    name = if names[seat].starts_with(short) { names[seat] } else { "{names[seat]} ({short})" }
    "{name} ${market.cash[seat]}"
  })

  "Cash: {entries.join(", ")}."
}

fn owner_tag(market: Market, names: [Text], stamp: Stamp) -> Text {
  tag(names, market.holdings[market.find_block(stamp)].owner)
}

// The sheet with each stamp's owner and the lot, and everyone's cash.
fn overview(market: Market, names: [Text]) -> Text {
  drawing = board.draw(market, stamp => {
    if market.lot() is some(lot) and lot.has(stamp) {
      "###"
    } else {
      owner_tag(market, names, stamp)
    }
  })

  "{drawing}\n{purses(market, names)}"
}

fn describe(block: Block) -> Text {
  shape = catalog.shape(block)
  size = if shape is :single { "" } else { " of {block.size()}" }
  "{block.name()} ({shape.title}{size})"
}

fn price_list(block: Block) -> Text {
  var text = "${catalog.price(block, 0)} with no errors"
  for errors in 1..=min(block.size(), max_errors_in_share) {
    text.add(", ${catalog.price(block, errors)} with {errors}")
  }

  text
}

fn tearing_prompt(market: Market, names: [Text], seat: Seat) -> Text {
  round = "Round {market.round()} of {market.rounds()}."
  if seat != market.seller() {
    return "{round} {names[market.seller()]} is choosing where to tear."
  }

  blocks = market.blocks_of(seat).map(block => block.name())
  "{round} Your turn to tear. You hold {blocks.join(", ")}."
}

fn bidding_prompt(market: Market, auction: Auction, names: [Text], seat: Seat) -> Text {
  lot = market.holdings[auction.lot].block
  var text = "For sale by {names[market.seller()]}: {describe(lot)}.\nWorth {price_list(lot)}.\n"
  if auction.high is some(high) { text.add("{names[high.bidder]} leads at ${high.amount}. ") }
  if not auction.passed.is_empty() {
    text.add("Passed: {auction.passed.map(each => names[each]).join(", ")}. ")
  }

  if not market.undecided().has(seat) { return "{text}The others are bidding." }
  "{text}Bid ${auction.least_bid()} to ${market.cash[seat]}, or pass."
}

// What the table is waiting for, as one seat sees it.
pub fn prompt(market: Market, names: [Text], seat: Seat) -> Text {
  match market.phase {
    :tearing => tearing_prompt(market, names, seat)
    :bidding(auction) => bidding_prompt(market, auction, names, seat)
    :over => "The last lot has gone."
  }
}

// All that one player knows.
pub fn briefing(market: Market, names: [Text], seat: Seat, told: Clue) -> Text {
  "{overview(market, names)}\nYour clue: {told.words()}\n{prompt(market, names, seat)}"
}

pub fn odds(market: Market, hunch: Hunch) -> Text {
  chances = hunch.odds()
  drawing = board.draw(market, stamp => {
    percent = chances.percent(stamp)
    if percent == 0 { "." } else { "{percent}" }
  })

  "Each stamp's chance in 100 of being an error, by your clue alone:\n{drawing}"
}

pub fn estimate(block: Block, hunch: Hunch) -> Text {
  Estimate { percent_with_errors: chance, average_price } = hunch.estimate(block)
  lines: List<Text> = [
    "{describe(block)} is worth {price_list(block)}.",
    "By your clue alone: {chance}% to have an error, and ${average_price} on average.",
  ]
  lines.join("\n")
}

pub fn sale(sold: Sale, names: [Text]) -> Text {
  seller = names[sold.seller]
  bid = sold.winner else return "No bids. {seller} keeps {sold.lot.name()}, as a block by itself."
  "Sold! {names[bid.bidder]} pays {seller} ${bid.amount} for {sold.lot.name()}."
}

fn stamp_names(stamps: [Stamp]) -> Text { stamps.map(stamp => stamp.name()).join(" ") }

fn statement(score: Score, names: [Text]) -> Text {
  var lines: List<Text> = [
    "{names[score.seat]} has ${score.total()}, and knew: {score.clue.words()}",
    "  {"${score.cash}".pad_start(5)}  cash",
  ]
  for priced in score.blocks {
    errors = if priced.errors == 0 {
      ""
    } else {
      " with {priced.errors.with_noun("error", "errors")}"
    }

    lines.push("  {"${priced.price}".pad_start(5)}  {describe(priced.block)}{errors}")
  }

  lines.join("\n")
}

// The sheet face up, and what everyone is worth.
pub fn ending(market: Market, reckoning: Reckoning, names: [Text]) -> Text {
  printing = reckoning.printing
  winners = reckoning.winners().map(seat => names[seat])
  var lines: List<Text> = [
    "Everything is turned over. (!) marks an upside-down center.",
    board.draw(market, stamp => {
      if printing.errors().has(stamp) { "(!)" } else { owner_tag(market, names, stamp) }
    }),
    "Crack: {stamp_names(printing.crack)}. Twins: {stamp_names(printing.twins)}.\n",
  ]
  for score in reckoning.scores { lines.push(statement(score, names)) }
  lines.push(
    "\n{winners.join(" and ")} {if winners.size == 1 { "wins" } else { "share the win" }}!"
  )
  lines.join("\n")
}

pub fn foul(what: Foul) -> Text {
  match what {
    :not_your_turn => "It isn't your turn to tear."
    :not_yours => "Some of those stamps aren't yours."
    :not_in_one_piece => "Those stamps don't hold together in one piece."
    :not_from_one_block => "Those stamps are in different blocks, and torn blocks never rejoin."
    :no_auction => "Nothing is for sale yet."
    :own_lot => "It's your own lot."
    :already_passed => "You've passed on this lot."
    :already_leading => "Yours is already the highest bid."
    :too_low(least) => "Bid at least ${least}."
    :too_high(cash) => "You only have ${cash}."
  }
}
