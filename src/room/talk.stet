// What people say to their table.
part of room

// Whether all that was added to the mail is this talk, for each member who's connected, and before
// it a notice for the others if the speaker hadn't been announced.
spec fn was_said(
  members: [Member],
  speaker: Member,
  talk: Str,
  before: [Letter],
  after: [Letter],
) -> Bool {
  if speaker.is_announced { return was_sent_to(members, talk, before, after) }

  others = members.filter(member => member.client() != speaker.client())
  any at in 0..=after.size {
    was_sent_to(others, "{speaker.name} sat down unannounced.", before, after[..at])
      and was_sent_to(members, talk, after[..at], after)
  }
}

// Talk isn't a move, so it doesn't go through `act`.
pub fn Room.say(edit self, edit mail: Mail, now: MonotonicTime, client: ClientId, speech: Speech) {
  // Talk changes nothing but the speaker's allowance and whether they've been announced, and a
  // refusal not even those.
  claim identical(self, Room { ..old self, chatter: @chatter, members: @members })
  claim if fails { identical(self, old self) and mail == old mail }
  claim if succeeds {
    any seat, was in old @members {
      was.client() == client
        and @members == (old @members).with_item_at(seat, Member { ..was, is_announced: true })
    }
  }

  // The same lines go to each person who's connected at this table, under the speaker's name.
  claim if succeeds {
    any speaker in old @members {
      speaker.client() == client
        and was_said(
          old @members,
          speaker,
          quote.lines(speaker.name, speech).join("\n"),
          old mail,
          mail,
        )
    }
  }

  seat = @seat_of(client)
  Member { name, is_announced, .. } = @members[seat]
  lines = quote.lines(name, speech)
  cost = lines.size + Int(not is_announced)
  if cost > chatter.max_lines { fail Refusal { reason: "That line is too long." } }
  if not @chatter.spend(now, name, cost) {
    fail Refusal { reason: "You're talking too fast. Wait a little." }
  }

  if not is_announced {
    others = @members.filter(member => member.client() != client)
    tell_each(edit mail, others, "{name} sat down unannounced.")
  }

  @announce(edit mail, lines.join("\n"))
  @members[seat].is_announced = true
}
