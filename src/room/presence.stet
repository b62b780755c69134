// Leaving and coming back, and how long a table waits for those who are away.
part of room

const bidders_time_away = 60s
const sellers_time_away = 3m
const time_without_people = 3m

pub fn Room.leave(
  edit self,
  edit news: News,
  now: MonotonicTime,
  client: ClientId,
  departure: Departure,
) {
  claim @last_departure_at == now
  claim reports_any_ending(old self, self, news)

  // In a game, the seat is kept, and nobody else gets it or loses theirs. The time is noted unless
  // they quit.
  claim if @game is not none {
    any seat, was in old @members {
      was.presence is :connected(key, holder)
        and holder == client
        and @members == (old @members).with_item_at(seat, Member {
          ..was,
          presence: if departure is :quit { :quit(key) } else { :cut_off(key, now) },
        })
    }
  }

  seat = @seat_of(client)
  name = @members[seat].name
  @last_departure_at = now
  if @game is none {
    _ = @members.remove(seat)
    _ = @announce_traffic(edit news.mail, now, client, "{name} leaves.")
    return
  }

  @members[seat].disconnect(now, departure)
  _ = @announce_traffic(edit news.mail, now, client, "{name} is away, and may come back.")

  // A game that everyone has quit is dropped, so it mustn't reach its end.
  if not @is_abandoned(now) { @hammer_if_decided(edit news, now) }
}

pub fn Room.seat_with(self, key: Str) -> Seat? {
  // A key always finds its own seat, and never another.
  claim (result is not none) == @members.any(member => member.key() == key)
  claim if result is some(seat) { @members.get(seat)?.key() == key }

  @members.find_where(member => member.key() is some(own) and sha256.constant_time_eq(own, key))
}

// Returns the client that had the seat, since the server may not have noticed that it was cut off.
pub fn Room.rejoin(
  edit self,
  edit mail: Mail,
  now: MonotonicTime,
  client: ClientId,
  seat: Seat,
  key: Str,
) -> ClientId? fails nothing {
  // A seat changes hands only for its own key, and no other seat does.
  proved require @members.get(seat)?.key() == key
  claim result == (old @members)[seat].client()
  claim @members == (old @members).with_item_at(seat, Member {
    ..(old @members)[seat],
    presence: :connected(key, client),
  })

  displaced = @members[seat].client()
  @members[seat].presence = :connected(key, client)
  _ = @announce_traffic(edit mail, now, client, "{@members[seat].name} is back.")
  @look(edit mail, seat)
  displaced
}

spec fn Room.has_no_person_for(self, time: Duration, now: MonotonicTime) -> Bool {
  now - @last_departure_at >= time and every member in @members { member.client() is none }
}

// Whether the table has to close.
pub fn Room.is_abandoned(self, now: MonotonicTime) -> Bool {
  // No table stays open for 3 minutes after the last person has gone, or once they've all quit.
  claim if @has_no_person_for(3m, now) { result }
  claim if every member in @members { member.presence is (:quit(_) | :computer) } { result }

  // Nobody loses a table that they're at, or a game to an outage of less than 3 minutes.
  claim if result {
    every member in @members {
      member.client() is none
        and if @game is not none and member.presence is :cut_off(_, _) {
          @has_no_person_for(3m, now)
        }
    }
  }

  if @members.any(member => member.client() is not none) { return false }
  if @game is none { return true }

  have_all_quit = @members.all(member => member.presence is (:quit(_) | :computer))
  have_all_quit or now - @last_departure_at >= time_without_people
}

// Whether this is a person who has quit, or was cut off at least this long ago.
spec fn has_been_gone_for(member: Member, time: Duration, now: MonotonicTime) -> Bool {
  member.presence is :quit(_) or (member.presence is :cut_off(_, since) and now - since >= time)
}

// Whether all who could raise the bid are people who are away, and none of them was cut off in the
// last minute.
spec fn Room.owes_no_wait(self, now: MonotonicTime) -> Bool {
  @game is some(game) and every seat, member in @members {
    if game.market.may_bid(seat, game.market.cash[seat]) { has_been_gone_for(member, 60s, now) }
  }
}

// Whether there's an auction with nobody left to wait for.
fn Room.is_decided(self, now: MonotonicTime) -> Bool {
  @game is some(game)
    and game.market.phase is :bidding(_)
    and not game.market.undecided().any(seat => @members[seat].is_awaited(now, bidders_time_away))
}

// Whether it's the turn to tear of a person who has quit, or was cut off at least 3 minutes ago.
spec fn Room.has_lost_its_seller(self, now: MonotonicTime) -> Bool {
  @game is some(game)
    and game.market.phase is :tearing
    and @members.get(game.market.turn % game.market.players) is some(seller)
    and has_been_gone_for(seller, 3m, now)
}

fn Room.is_seller_gone(self, now: MonotonicTime) -> Bool {
  @game is some(game)
    and game.market.phase is :tearing
    and not @members[game.market.seller()].is_awaited(now, sellers_time_away)
}
