// The two functions that may read a clue during a game. main.stet claims that no other does.
part of room

type Confidence = briefing | odds | estimate(Block)

// This is the only code that may read a person's clue during a game. It can't change the room,
// refuse or log, so a letter is the only way out for what it reads.
fn Room.confide(self, edit mail: Mail, seat: Seat, confidence: Confidence) fails nothing
    uses nothing {
  // Only a piece that somebody could own is priced.
  proved require if confidence is :estimate(block) and @game is some(game) {
    any holding in game.market.holdings { block.is_within(holding.block) }
  }

  // It reads just this seat's clue, and not the sheet's face.
  claim before Secrets.read_clue(_, whose) { whose == seat }
  claim never uses Secrets.read_face

  // It writes one letter, to whoever has that seat, or none if they're away.
  claim if @members.get(seat)?.client() is some(client) {
    mail.last() is some(letter) and letter.to == client and mail == old mail + [letter]
  } else {
    mail == old mail
  }

  market = @playing().market
  told = @playing().clue(seat)
  text = match confidence {
    :briefing => view.briefing(market, @names(), seat, told)
    :odds => view.odds(market, Hunch(market.players, told))
    :estimate(block) => view.estimate(block, Hunch(market.players, told))
  }

  @tell(edit mail, seat, text)
}

// Like confide, this reads a clue, and can't change the room, refuse or log. The move is the only
// way out for what it reads.
fn Room.consult(self, seat: Seat) -> Move fails nothing uses nothing {
  proved require @game is some(game) and game.market.awaits(seat) and @members[seat].is_computer()

  // The move follows from the market and this seat's clue, and from nothing else.
  claim @game is some(game) and result == computer.choose(game.market, seat, game.clue(seat))
  claim before Secrets.read_clue(_, whose) { whose == seat }
  claim never uses Secrets.read_face

  computer.choose(@playing().market, seat, @playing().clue(seat))
}

fn Room.brief_everyone(self, edit mail: Mail) {
  for seat in 0..@members.size { @confide(edit mail, seat, :briefing) }
}
