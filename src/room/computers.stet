// When a computer moves. src/computer.stet chooses the move.
part of room

// Tables are looked at once a second, so a computer's move comes up to a second later than this.
const time_to_follow = 1250ms

// Returns none if no computer has a move to make, or if it's too soon for people to follow one.
pub fn Room.computer_to_move(self, now: MonotonicTime) -> Seat? {
  claim if result is some(seat) {
    @members[seat].is_computer()
      and now >= @last_move_at + 1s
      and @game is some(game)
      and game.market.awaits(seat)
      and (game.market.phase is :tearing or now >= @latecomers.until[seat])
  }

  market = (try @game).market
  if now < @last_move_at + time_to_follow { return none }

  seller = market.seller()
  match market.phase {
    :tearing => if @members[seller].is_computer() { seller } else { none }
    :bidding(auction) => {
      ready = market.undecided()
        .filter(seat => @members[seat].is_computer() and not @latecomers.has(now, seat))
      leader = auction.high?.bidder else seller
      ready.min_by(seat => (seat - leader).floor_mod(market.players))
    }
    :over => none
  }
}

pub fn Room.move_computer(edit self, edit news: News, now: MonotonicTime) {
  // A computer moves only for its own seat, and only as it chose.
  claim before Market.tear(_, seat, stamps) {
    last Room.consult(_, whose) returned :tear(chosen) and whose == seat and chosen == stamps
  }

  claim before Market.bid(_, seat, amount) {
    last Room.consult(_, whose) returned :bid(chosen) and whose == seat and chosen == amount
  }

  claim before Market.pass(_, seat) { last Room.consult(_, whose) returned :pass and whose == seat }

  // It sits out its 5 seconds like any other latecomer.
  claim before Market.bid(_, seat, _) { now >= (old @latecomers).until[seat] }
  claim before Market.pass(_, seat) { now >= (old @latecomers).until[seat] }

  // The market never refuses its move, so it can't hold up the table by trying a bad one.
  claim succeeds
  claim if @game is not none { @members == old @members }
  claim reports_any_ending(old self, self, news)

  seat = @computer_to_move(now) else return
  match @consult(seat) {
    :tear(stamps) => @tear(edit news, now, seat, stamps)
    :bid(amount) => @bid(edit news, now, seat, amount)
    :pass => @pass(edit news, now, seat)
  }
}
