// A game from the deal to the end: its tears, bids and passes, and the hammer.
part of room

const time_to_tear = 3m
const time_to_bid = 60s
const time_after_bid = 30s

spec fn has_ended(before: Room, after: Room) -> Bool {
  before.game is not none and after.game is none
}

spec fn has_moved_on(before: Room, after: Room) -> Bool {
  if before.game is some(was) and after.game is some(game) {
    game.market.progress() > was.market.progress()
  }
}

// Whether, if a game has ended, the news has an ending for the key of each of its people.
spec fn reports_any_ending(before: Room, after: Room, news: News) -> Bool {
  if has_ended(before, after) {
    news.ending is some(ending) and every member in before.members {
      if member.key() is some(key) { ending.keys.has(key) }
    }
  }
}

fn Room.start(edit self, edit news: News, now: MonotonicTime, edit rng: Rng) {
  @check_between_games()
  players = PlayerCount.of(@members.size)
    else fail Refusal { reason: "A game needs at least 3 collectors." }

  rng.shuffle(edit @members)
  @begin(edit news, now, Game(edit rng, players))
}

fn Room.begin(edit self, edit news: News, now: MonotonicTime, take game: Game) {
  proved require game.market.players == @members.size

  news.dealt_in = @keys()
  @game = game
  @last_move_at = now
  @timer = Timer(now, time_to_tear)
  @announce(
    edit news.mail,
    "\nA sheet is printed, with 5 upside-down centers, and dealt face down.",
  )
  @announce(edit news.mail, "Type odds to see what your clue suggests, or help for the commands.")
  @brief_everyone(edit news.mail)
}

fn Room.tear(edit self, edit news: News, now: MonotonicTime, seat: Seat, stamps: [Stamp]) {
  claim if succeeds { has_moved_on(old self, self) }

  @playing().tear(seat, stamps)
  @last_move_at = now
  @timer = Timer(now, time_to_bid)
  @announce(edit news.mail, "\n{@members[seat].name} puts up a lot, marked ###.")
  @brief_everyone(edit news.mail)
  @hammer_if_decided(edit news, now)
}

fn Room.bid(edit self, edit news: News, now: MonotonicTime, seat: Seat, amount: Int) {
  @playing().bid(seat, amount)
  @last_move_at = now
  @running_timer().extend(now, time_after_bid)
  @announce(edit news.mail, "{@members[seat].name} bids ${amount}.")
  @hammer_if_decided(edit news, now)
}

fn Room.pass(edit self, edit news: News, now: MonotonicTime, seat: Seat) {
  @playing().pass(seat)
  @last_move_at = now
  @announce(edit news.mail, "{@members[seat].name} passes.")
  @hammer_if_decided(edit news, now)
}

fn Room.hammer_if_decided(edit self, edit news: News, now: MonotonicTime) {
  claim has_ended(old self, self) or @members == old @members
  claim if (old @game) is none { @game is none }
  claim reports_any_ending(old self, self, news)

  if @is_decided(now) { @hammer(edit news, now) }
}

fn Room.hammer(edit self, edit news: News, now: MonotonicTime) {
  // An auction ends early only if nobody could be robbed of a bid.
  proved require @is_out_of_time(now) or @owes_no_wait(now)

  claim (old @game) is not none and (@game is none or @members == old @members)
  claim has_moved_on(old self, self)
  claim reports_any_ending(old self, self, news)

  // All who didn't sell the lot, win it or pass on it are late for 5 seconds, and nobody else is.
  claim if (old @game) is some(was) and @game is not none {
    every seat in 0..was.market.players {
      if was.market.has_a_say(seat) {
        @latecomers.until[seat] >= now + 5s
      } else {
        @latecomers.until[seat] == (old @latecomers).until[seat]
      }
    }
  }

  @latecomers.add(now, @playing().market.challengers())
  sale = @playing().hammer()
  @last_move_at = now
  @announce(edit news.mail, "{view.sale(sale, @names())}\n")
  if @playing().turn_over() is some(reckoning) { return @finish(edit news, reckoning) }

  @timer = Timer(now, time_to_tear)

  // Only the next seller needs to see the sheet again.
  market = @playing().market
  for seat in 0..market.players {
    if seat == market.seller() {
      @confide(edit news.mail, seat, :briefing)
    } else {
      @tell(edit news.mail, seat, view.prompt(market, @names(), seat))
    }
  }
}

// The computers and those who are still here stay seated, so that they can play again.
fn Room.finish(edit self, edit news: News, reckoning: Reckoning) {
  text = view.ending(@playing().market, reckoning, @names())
  @announce(edit news.mail, text)
  news.ending = Ending { text, keys: @keys() }
  @game = none
  @timer = none
  @latecomers = Latecomers()
  @members.retain(member => member.is_computer() or member.client() is not none)
  @announce(edit news.mail, @roll_call())
}
