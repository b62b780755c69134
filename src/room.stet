// One table, and the people and computers at it. Nothing here waits, reads the clock or touches a
// socket: what's said to a player goes in `mail`, which the hall delivers.
part room/alarms, room/clues, room/computers, room/presence, room/seating, room/talk

import codec
import random { Rng }
import sha256
import ./block { Block }
import ./chatter { Chatter }
import ./command { Action, Name, Refusal, Speech }
import ./computer { Move }
import ./endings { Ending }
import ./game { Game, Reckoning }
import ./hunch { Hunch }
import ./latecomers { Latecomers }
import ./mail { ClientId, Letter, Mail, News }
import ./market { Foul, Market }
import ./member { Departure, Member }
import ./quote
import ./secrets { Secrets }
import ./sheet { PlayerCount, Seat, Stamp, max_players }
import ./timer { Timer }
import ./traffic { Traffic }
import ./view

const time_to_tear = 3m
const time_to_bid = 60s
const time_after_bid = 30s

// In a game, a member's position is their seat.
pub type Room {
  name: Name,
  members: List<Member> = [],
  game: Game? = none,
  timer: Timer? = none,
  traffic: Traffic = Traffic(),
  chatter: Chatter = Chatter(),
  latecomers: Latecomers = Latecomers(),
  last_move_at: MonotonicTime = MonotonicTime.distant_past(),  // a deal, tear, bid, pass or sale
  last_departure_at: MonotonicTime = MonotonicTime.distant_past(),
}
  // A game is never left without a timer.
  claim (@game is none) == (@timer is none)
  claim if @game is some(game) { game.market.players == @members.size }

  // A table keeps its sheet and its clues from the deal to the end.
  claim every method except [begin, playing, running_timer] {
    if (old @game) is some(was) and @game is some(game) { game.has_secrets_of(was) }
  }

  // Only a move buys time, so nobody can stall by looking, or by leaving and coming back.
  claim every method except [begin, playing, running_timer] {
    if (old @game) is some(was) and @game is some(game) and game.market == was.market {
      @timer?.deadline == (old @timer)?.deadline
    }
  }

  // Nothing but the end of the game cuts a latecomer's time short.
  claim every method except [begin, playing, running_timer] {
    if (old @game) is not none and @game is not none {
      every seat: Seat { @latecomers.until[seat] >= (old @latecomers).until[seat] }
    }
  }

  // Only these four can end a game, and each of them claims `reports_any_ending`.
  claim every pub method except [act, leave, move_computer, sound] {
    if (old @game) is not none { @game is not none }
  }

  // Only someone's leaving restarts the time that a table may go without people.
  claim every method except [leave, playing, running_timer] {
    @last_departure_at == old @last_departure_at
  }

pub fn Room.new(name: Name) -> Room { Room { name } }

fn Room.names(self) -> List<Text> { @members.map(member => member.name) }

fn Room.keys(self) -> List<Text> { @members.filter_map(member => copy (try member.key())) }

spec fn Room.is_at(self, client: ClientId, seat: Int) -> Bool {
  @members.get(seat)?.client() == client
}

spec fn has_ended(before: Room, after: Room) -> Bool {
  before.game is not none and after.game is none
}

// Whether, if a game has ended, the news has an ending for the key of each of its people.
spec fn reports_any_ending(before: Room, after: Room, news: News) -> Bool {
  if has_ended(before, after) {
    news.ending is some(ending) and every member in before.members {
      if member.key() is some(key) { ending.keys.has(key) }
    }
  }
}

spec fn has_moved_on(before: Room, after: Room) -> Bool {
  if before.game is some(was) and after.game is some(game) {
    game.market.progress() > was.market.progress()
  }
}

// Whether all that was added to the mail is this text, once for each member who's connected.
spec fn was_sent_to(members: [Member], text: Str, before: [Letter], after: [Letter]) -> Bool {
  after.size >= before.size
    and after[..before.size] == before
    and after[before.size..].map(letter => letter.to)
      == members.filter_map(member => member.client())
    and every letter in after[before.size..] { letter.text == text }
}

fn Room.seat_of(self, client: ClientId) -> Seat {
  @members.find_where(member => member.client() == client) else panic("they have a seat")
}

fn Room.playing(self) -> edit Game { @game else panic("a game is on") }

fn Room.running_timer(self) -> edit Timer { @timer else panic("a game always has a timer") }

fn Room.tell(self, edit mail: Mail, seat: Seat, text: Str) {
  if @members[seat].client() is some(client) { mail.push(Letter { to: client, text }) }
}

fn tell_each(edit mail: Mail, members: [Member], text: Str) {
  claim was_sent_to(members, text, old mail, mail)

  for member in members {
    if member.client() is some(client) { mail.push(Letter { to: client, text }) }
  }
}

fn Room.announce(self, edit mail: Mail, text: Str) { tell_each(edit mail, @members, text) }

fn Room.look(self, edit mail: Mail, seat: Seat) {
  if @game is none {
    @tell(edit mail, seat, @roll_call())
  } else {
    @confide(edit mail, seat, :briefing)
  }
}

pub fn Room.act(edit self, edit news: News, now: MonotonicTime, client: ClientId, action: Action) {
  // A client moves only for their own seat, and only as they asked.
  claim before Market.tear(_, seat, stamps) {
    (old self).is_at(client, seat) and action is :tear(named) and named == stamps
  }

  claim before Market.bid(_, seat, amount) {
    (old self).is_at(client, seat) and action == :bid(amount)
  }

  claim before Market.pass(_, seat) { (old self).is_at(client, seat) and action is :pass }

  // A latecomer neither bids nor passes.
  claim before Market.bid(_, seat, _) { now >= (old @latecomers).until[seat] }
  claim before Market.pass(_, seat) { now >= (old @latecomers).until[seat] }

  // No move changes who has which seat, until the game ends.
  claim if (old @game) is not none and @game is not none { @members == old @members }
  claim reports_any_ending(old self, self, news)

  if @game is none and action is not (:seat_computer | :dismiss(_) | :start | :look) {
    fail Refusal { reason: "The game hasn't begun. Type start when everyone is here." }
  }

  seat = @seat_of(client)
  if action is (:bid(_) | :pass) and @latecomers.has(now, seat) {
    fail Refusal { reason: "Too late: that lot has gone." }
  }

  @carry_out(edit news, now, client, seat, action) catch Foul(foul) {
    fail Refusal { reason: view.foul(foul) }
  }
}

fn Room.carry_out(
  edit self,
  edit news: News,
  now: MonotonicTime,
  client: ClientId,
  seat: Seat,
  action: Action,
) {
  match action {
    :seat_computer => @seat_computer(edit news.mail, now, client)
    :dismiss(name) => @dismiss(edit news.mail, now, client, name)
    :start => {
      var rng = random.new(Random.bytes(8).load_le64(0))
      @start(edit news, now, edit rng)
    }
    :look => @look(edit news.mail, seat)
    :tear(stamps) => @tear(edit news, now, seat, stamps)
    :bid(amount) => @bid(edit news, now, seat, amount)
    :pass => @pass(edit news, now, seat)
    :odds => @confide(edit news.mail, seat, :odds)
    :value(stamps) => {
      block = Block.of(stamps) else fail Foul.not_in_one_piece
      if not @playing().market.is_in_one_block(block) { fail Foul.not_from_one_block }
      @confide(edit news.mail, seat, :estimate(block))
    }
    :value_lot => {
      lot = @playing().market.lot() else fail Foul.no_auction
      @confide(edit news.mail, seat, :estimate(lot))
    }
  }
}

fn Room.start(edit self, edit news: News, now: MonotonicTime, edit rng: Rng) {
  @check_between_games()
  players = PlayerCount.of(@members.size)
    else fail Refusal { reason: "A game needs at least 3 collectors." }

  rng.shuffle(edit @members)
  @begin(edit news, now, Game(edit rng, players))
}

fn Room.begin(edit self, edit news: News, now: MonotonicTime, take game: Game) {
  proved require game.market.players == @members.size

  @game = game
  news.dealt_in = @keys()
  @last_move_at = now
  @timer = Timer(now, time_to_tear)
  @announce(
    edit news.mail,
    "\nA sheet is printed, with 5 upside-down centers, and dealt face down.",
  )
  @announce(edit news.mail, "Type odds to see what your clue suggests, or help for the commands.")
  @brief_everyone(edit news.mail)
}

fn Room.tear(edit self, edit news: News, now: MonotonicTime, seat: Seat, stamps: [Stamp]) {
  claim if succeeds { has_moved_on(old self, self) }

  @playing().tear(seat, stamps)
  @last_move_at = now
  @timer = Timer(now, time_to_bid)
  @announce(edit news.mail, "\n{@members[seat].name} puts up a lot, marked ###.")
  @brief_everyone(edit news.mail)
  @hammer_if_decided(edit news, now)
}

fn Room.bid(edit self, edit news: News, now: MonotonicTime, seat: Seat, amount: Int) {
  @playing().bid(seat, amount)
  @last_move_at = now
  @running_timer().extend(now, time_after_bid)
  @announce(edit news.mail, "{@members[seat].name} bids ${amount}.")
  @hammer_if_decided(edit news, now)
}

fn Room.pass(edit self, edit news: News, now: MonotonicTime, seat: Seat) {
  @playing().pass(seat)
  @last_move_at = now
  @announce(edit news.mail, "{@members[seat].name} passes.")
  @hammer_if_decided(edit news, now)
}

fn Room.hammer_if_decided(edit self, edit news: News, now: MonotonicTime) {
  claim has_ended(old self, self) or @members == old @members
  claim if (old @game) is none { @game is none }

  if @is_decided(now) { @hammer(edit news, now) }
}

fn Room.hammer(edit self, edit news: News, now: MonotonicTime) {
  // An auction ends early only if nobody could be robbed of a bid.
  proved require @is_out_of_time(now) or @owes_no_wait(now)

  claim (old @game) is not none and (@game is none or @members == old @members)
  claim has_moved_on(old self, self)

  // All who didn't sell the lot, win it or pass on it are late for 5 seconds, and nobody else is.
  claim if (old @game) is some(was) and @game is not none {
    every seat in 0..was.market.players {
      if was.market.has_a_say(seat) {
        @latecomers.until[seat] >= now + 5s
      } else {
        @latecomers.until[seat] == (old @latecomers).until[seat]
      }
    }
  }

  @latecomers.add(now, @playing().market.challengers())
  sale = @playing().hammer()
  @last_move_at = now
  @announce(edit news.mail, "{view.sale(sale, @names())}\n")
  if @playing().turn_over() is some(reckoning) { return @finish(edit news, reckoning) }

  @timer = Timer(now, time_to_tear)

  // Only the next seller needs to see the sheet again.
  market = @playing().market
  for seat in 0..market.players {
    if seat == market.seller() {
      @confide(edit news.mail, seat, :briefing)
    } else {
      @tell(edit news.mail, seat, view.prompt(market, @names(), seat))
    }
  }
}

// The computers and those who are still here stay seated, so that they can play again.
fn Room.finish(edit self, edit news: News, reckoning: Reckoning) {
  text = view.ending(@playing().market, reckoning, @names())
  @announce(edit news.mail, text)
  news.ending = Ending { text, keys: @keys() }
  @game = none
  @timer = none
  @latecomers = Latecomers()
  @members.retain(member => member.is_computer() or member.client() is not none)
  @announce(edit news.mail, @roll_call())
}
