// One table, and the people and computers at it. Nothing here waits, reads the clock or touches a
// socket: what's said to a player goes in the mail, which the hall delivers. This file has the
// state and hands out players' actions, and each part has one subject.
part room/alarms, room/clues, room/computers, room/moves, room/presence, room/seating, room/talk

import codec
import random { Rng }
import sha256
import ./block { Block }
import ./chatter { Chatter }
import ./command { Action, Name, Refusal, Speech }
import ./computer { Move }
import ./endings { Ending }
import ./game { Game, Reckoning }
import ./hunch { Hunch }
import ./latecomers { Latecomers }
import ./mail { ClientId, Letter, Mail, News }
import ./market { Foul, Market }
import ./member { Departure, Member }
import ./quote
import ./secrets { Secrets }
import ./sheet { PlayerCount, Seat, Stamp, max_players }
import ./timer { Timer }
import ./traffic { Traffic }
import ./view

// In a game, a member's position is their seat.
pub type Room {
  name: Name,
  members: List<Member> = [],
  game: Game? = none,
  timer: Timer? = none,
  traffic: Traffic = Traffic(),
  chatter: Chatter = Chatter(),
  latecomers: Latecomers = Latecomers(),
  last_move_at: MonotonicTime = MonotonicTime.distant_past(),  // a deal, tear, bid, pass or sale
  last_departure_at: MonotonicTime = MonotonicTime.distant_past(),
}
  // A game is never left without a timer.
  claim (@game is none) == (@timer is none)
  claim if @game is some(game) { game.market.players == @members.size }

  // A table keeps its sheet and its clues from the deal to the end.
  claim every method except [begin, playing, running_timer] {
    if (old @game) is some(was) and @game is some(game) { game.has_secrets_of(was) }
  }

  // Only a move buys time, so nobody can stall by looking, or by leaving and coming back.
  claim every method except [begin, playing, running_timer] {
    if (old @game) is some(was) and @game is some(game) and game.market == was.market {
      @timer?.deadline == (old @timer)?.deadline
    }
  }

  // Nothing but the end of the game cuts a latecomer's time short.
  claim every method except [begin, playing, running_timer] {
    if (old @game) is not none and @game is not none {
      every seat: Seat { @latecomers.until[seat] >= (old @latecomers).until[seat] }
    }
  }

  // Only these four can end a game, and each of them claims `reports_any_ending`.
  claim every pub method except [act, leave, move_computer, sound] {
    if (old @game) is not none { @game is not none }
  }

  // Only someone's leaving restarts the time that a table may go without people.
  claim every method except [leave, playing, running_timer] {
    @last_departure_at == old @last_departure_at
  }

pub fn Room.new(name: Name) -> Room { Room { name } }

fn Room.names(self) -> List<Text> { @members.map(member => member.name) }

fn Room.keys(self) -> List<Text> { @members.filter_map(member => copy (try member.key())) }

spec fn Room.is_at(self, client: ClientId, seat: Int) -> Bool {
  @members.get(seat)?.client() == client
}

// Whether all that was added to the mail is this text, once for each member who's connected.
spec fn was_sent_to(members: [Member], text: Str, before: [Letter], after: [Letter]) -> Bool {
  after.size >= before.size
    and after[..before.size] == before
    and after[before.size..].map(letter => letter.to)
      == members.filter_map(member => member.client())
    and every letter in after[before.size..] { letter.text == text }
}

fn Room.seat_of(self, client: ClientId) -> Seat {
  @members.find_where(member => member.client() == client) else panic("they have a seat")
}

fn Room.playing(self) -> edit Game { @game else panic("a game is on") }

fn Room.running_timer(self) -> edit Timer { @timer else panic("a game always has a timer") }

fn Room.tell(self, edit mail: Mail, seat: Seat, text: Str) {
  if @members[seat].client() is some(client) { mail.push(Letter { to: client, text }) }
}

fn tell_each(edit mail: Mail, members: [Member], text: Str) {
  claim was_sent_to(members, text, old mail, mail)

  for member in members {
    if member.client() is some(client) { mail.push(Letter { to: client, text }) }
  }
}

fn Room.announce(self, edit mail: Mail, text: Str) { tell_each(edit mail, @members, text) }

fn Room.look(self, edit mail: Mail, seat: Seat) {
  if @game is none {
    @tell(edit mail, seat, @roll_call())
  } else {
    @confide(edit mail, seat, :briefing)
  }
}

pub fn Room.act(edit self, edit news: News, now: MonotonicTime, client: ClientId, action: Action) {
  // A client moves only for their own seat, and only as they asked.
  claim before Market.tear(_, seat, stamps) {
    (old self).is_at(client, seat) and action is :tear(named) and named == stamps
  }

  claim before Market.bid(_, seat, amount) {
    (old self).is_at(client, seat) and action == :bid(amount)
  }

  claim before Market.pass(_, seat) { (old self).is_at(client, seat) and action is :pass }

  // A latecomer neither bids nor passes.
  claim before Market.bid(_, seat, _) { now >= (old @latecomers).until[seat] }
  claim before Market.pass(_, seat) { now >= (old @latecomers).until[seat] }

  // No move changes who has which seat, until the game ends.
  claim if (old @game) is not none and @game is not none { @members == old @members }
  claim reports_any_ending(old self, self, news)

  if @game is none and action is not (:seat_computer | :dismiss(_) | :start | :look) {
    fail Refusal { reason: "The game hasn't begun. Type start when everyone is here." }
  }

  seat = @seat_of(client)
  if action is (:bid(_) | :pass) and @latecomers.has(now, seat) {
    fail Refusal { reason: "Too late: that lot has gone." }
  }

  @carry_out(edit news, now, client, seat, action) catch Foul(foul) {
    fail Refusal { reason: view.foul(foul) }
  }
}

fn Room.carry_out(
  edit self,
  edit news: News,
  now: MonotonicTime,
  client: ClientId,
  seat: Seat,
  action: Action,
) {
  match action {
    :seat_computer => @seat_computer(edit news.mail, now, client)
    :dismiss(name) => @dismiss(edit news.mail, now, client, name)
    :start => {
      var rng = random.new(Random.bytes(8).load_le64(0))
      @start(edit news, now, edit rng)
    }
    :look => @look(edit news.mail, seat)
    :tear(stamps) => @tear(edit news, now, seat, stamps)
    :bid(amount) => @bid(edit news, now, seat, amount)
    :pass => @pass(edit news, now, seat)
    :odds => @confide(edit news.mail, seat, :odds)
    :value(stamps) => {
      block = Block.of(stamps) else fail Foul.not_in_one_piece
      if not @playing().market.is_in_one_block(block) { fail Foul.not_from_one_block }
      @confide(edit news.mail, seat, :estimate(block))
    }
    :value_lot => {
      lot = @playing().market.lot() else fail Foul.no_auction
      @confide(edit news.mail, seat, :estimate(lot))
    }
  }
}
