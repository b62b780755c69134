// What a table does when time runs short, or it has nobody left to wait for.
part of room

// Why a table has to act without any player's asking.
pub type Alarm = warning | time_up | seller_gone | decided

spec fn Room.is_out_of_time(self, now: MonotonicTime) -> Bool {
  @timer is some(countdown) and now >= countdown.deadline
}

pub fn Room.alarm(self, now: MonotonicTime) -> Alarm? {
  // Whoever has come or gone, a turn or an auction is over at its deadline. Until then, a turn is
  // cut short just when its seller has gone, and with no warning.
  claim (result is some(:time_up | :seller_gone))
    == (@is_out_of_time(now) or @has_lost_its_seller(now))

  // The seller is said to be away just if they had gone by the deadline.
  claim (result == :seller_gone)
    == (@timer is some(countdown) and @has_lost_its_seller(min(now, countdown.deadline)))

  // If both have come about since the table was last looked at, it's told which came first.
  countdown = try @timer
  if @is_seller_gone(min(now, countdown.deadline)) { return :seller_gone }
  if countdown.is_up(now) { return :time_up }
  if @is_decided(now) { return :decided }
  if countdown.owes_warning(now) { :warning } else { none }
}

pub fn Room.sound(edit self, edit news: News, now: MonotonicTime, alarm: Alarm) {
  proved require if alarm is :time_up { @is_out_of_time(now) }
  proved require if alarm is :seller_gone { @has_lost_its_seller(now) }
  claim succeeds
  claim if @game is not none { @members == old @members }
  claim reports_any_ending(old self, self, news)

  // Nobody's turn is cut short unless they've quit or been cut off for 3 minutes.
  claim before Market.tear(_, _, _) {
    (old self).is_out_of_time(now) or (old self).has_lost_its_seller(now)
  }

  // When time is up or the seller has gone, the game moves on with no help from any player.
  claim if alarm is (:time_up | :seller_gone) { has_moved_on(old self, self) }

  market = @playing().market
  seller = @members[market.seller()].name
  match (alarm, market.phase is :tearing) {
    (:warning, true) => @warn(edit news.mail, "{seller} has {timer.warning_time} to tear.")
    (:warning, false) => @warn(edit news.mail, "Going, going... {timer.warning_time} left to bid.")
    (:time_up, true) => @sell_smallest_block(edit news, now, "Time is up")
    (:time_up, false) => @hammer(edit news, now)
    (:seller_gone, _) => @sell_smallest_block(edit news, now, "{seller} is away")
    (:decided, _) => @hammer_if_decided(edit news, now)
  }
}

fn Room.warn(edit self, edit mail: Mail, text: Str) {
  @running_timer().mark_warned()
  @announce(edit mail, text)
}

// Missing the turn would reward stalling, since a sale is compulsory.
fn Room.sell_smallest_block(edit self, edit news: News, now: MonotonicTime, reason: Str) {
  market = @playing().market
  seller = market.seller()
  name = @members[seller].name
  smallest =
    market.blocks_of(seller).min_by(block => block.size()) else panic("a seller has stamps")
  @announce(edit news.mail, "{reason}, so {name}'s smallest block is sold whole.")
  @tear(edit news, now, seller, smallest.stamps)
}
