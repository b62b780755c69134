// Sitting down between games, and what the table hears of those who come and go.
part of room

const computer_names: List<Name> = ["ada", "bea", "cal", "dot", "eli", "fay"]

fn Room.has_name(self, name: Name) -> Bool { @members.any(member => member.name == name) }

fn Room.check_between_games(self) {
  if @game is not none { fail Refusal { reason: "The game has already begun." } }
}

pub fn Room.join(edit self, edit mail: Mail, now: MonotonicTime, client: ClientId, name: Name) {
  claim if (old @game) is not none { fails and identical(self, old self) }

  if @game is not none {
    fail Refusal { reason: "That table is in a game. Name another." }
  }

  people = @members.filter(member => not member.is_computer()).map(member => member.name)
  if people.size >= max_players { fail Refusal { reason: "That table is full. Name another." } }

  if @has_name(name) {
    fail Refusal { reason: "Someone at that table already has that name." }
  }

  @chatter.admit(now, name, people)
  key = codec.hex(Random.bytes(16))
  @members.push(Member { name, presence: :connected(key, client) })
  mail.push(Letter { to: client, text: "If you're cut off in a game, type: rejoin {@name} {key}" })
  if @members.size > max_players { @dismiss(edit mail, now, client, @last_computer()) }
  @announce_newcomer(edit mail, now, client)
  if @members.size == 1 {
    @tell(edit mail, 0, "To fill a seat with a computer, type computer.")
  }
}

// The name of the computer that's last in the alphabet.
fn Room.last_computer(self) -> Text {
  computers = @members.filter(member => member.is_computer())
  computers.map(member => member.name).max() else panic("a computer is seated")
}

fn Room.seat_computer(edit self, edit mail: Mail, now: MonotonicTime, client: ClientId) {
  @check_between_games()
  if @members.size >= max_players { fail Refusal { reason: "This table is full." } }

  name = computer_names.first_where(each => not @has_name(each)) else panic("each seat has a name")
  @members.push(Member { name, presence: :computer })
  @announce_newcomer(edit mail, now, client)
}

fn Room.dismiss(edit self, edit mail: Mail, now: MonotonicTime, client: ClientId, name: Str) {
  @check_between_games()
  seat = @members.find_where(member => member.is_computer() and member.name == name)
    else fail Refusal { reason: "No computer here has that name." }

  dismissed = @members.remove(seat)
  _ = @announce_traffic(edit mail, now, client, "{dismissed.title()} leaves.")
}

// The newcomer is the last of the members.
fn Room.announce_newcomer(edit self, edit mail: Mail, now: MonotonicTime, mover: ClientId) {
  seat = @members.size - 1
  text = "{@members[seat].title()} sits down. {@roll_call()}"
  @members[seat].is_announced = @announce_traffic(edit mail, now, mover, text)
}

// Says that someone has come or gone, and returns whether the whole table was told. If there's too
// much of that, only `mover`, who caused it, is told.
fn Room.announce_traffic(
  edit self,
  edit mail: Mail,
  now: MonotonicTime,
  mover: ClientId,
  text: Str,
) -> Bool {
  level = @traffic.add(now)
  for seat, member in @members {
    if level is :usual or member.client() == mover {
      @tell(edit mail, seat, text)
    } else if level is :just_too_busy {
      @tell(edit mail, seat, "So many are coming and going that you won't be told for a while.")
    }
  }

  level is :usual
}

fn Room.roll_call(self) -> Text {
  hint = if @members.size < 3 {
    "A game needs 3 to 6."
  } else {
    "Type start when everyone is here."
  }

  "At table {@name}: {@members.map(member => member.title()).join(", ")}. {hint}"
}
