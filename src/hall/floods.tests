// What the others at a table can do to a player, by talking and by coming and going.
import random { Rng }
import shared_state { Tx }
import tasks
import ../command { Name, Refusal }
import ../hall { Hall, empty_hall, is_connected, outbox_limit, present_at, random_action, seats_at }
import ../mail { ClientId }
import ../member { Departure }

test "a rival who keeps coming and going can't get a slow reader disconnected" {
  var hall = empty_hall(), tx = Tx.for_test()
  (ann, bob) = (hall.connect(), hall.connect())
  var rival = hall.connect()
  hall.join(edit tx, rival, "mallory", "attic")
  (_, key) = seats_at(hall, "attic")[0]
  hall.join(edit tx, ann, "ann", "attic")
  hall.join(edit tx, bob, "bob", "attic")
  hall.act(edit tx, ann, :start)
  for _ in 0..2000 {
    hall.disconnect(edit tx, rival, :cut_off)
    rival = hall.connect()
    hall.rejoin(edit tx, rival, "attic", key)
  }

  expect not hall.take_outbox(ann).is_last
}

// Does anything that a client can do at this table without `victim`'s key.
fn Hall.pester(edit self, edit rng: Rng, client: ClientId, victim: ClientId, may_start: Bool) {
  var tx = Tx.for_test()
  match rng.below(5) {
    0 => @disconnect(edit tx, client, Departure.all[rng.below(2)])
    1 => @join(edit tx, client, "{Char(u8(97 + rng.below(8)))}".repeat(16), "attic")
    2 => {
      seats = seats_at(self, "attic").filter(((holder, _)) => holder != victim)
      (_, key) = rng.choice(seats) else return
      @rejoin(edit tx, client, "attic", key)
    }
    3 => @say(edit tx, client, "x".repeat([1, 57, 508][rng.below(3)]))
    else => {
      action = random_action(self, edit rng, "attic")
      if may_start or action is not :start { @act(edit tx, client, action) }
    }
  }
}

// Seats ann, who reads nothing while six others take 3,000 steps, with this pause after each.
fn pester_ann(edit hall: Hall, seed: Int, may_start: Bool, pause: Duration) -> ClientId {
  var rng = random.new(seed), tx = Tx.for_test()
  ann = hall.connect()
  hall.join(edit tx, ann, "ann", "attic")
  var others = List.filled_by(6, _ => hall.connect())
  for _ in 0..3000 {
    edit client = others[rng.below(others.size)]
    if not is_connected(hall, client) { client = hall.connect() }
    hall.pester(edit rng, client, ann, may_start) catch Refusal(_) {}
    _ = tasks.sleep(pause)
  }

  ann
}

test "whatever the others do in a moment, it fills only a little of a player's outbox" (
  seed: u32,
  may_start: Bool,
) {
  var hall = empty_hall()
  ann = pester_ann(edit hall, seed, may_start, pause: 0s)
  expect hall.take_outbox(ann).text.size < outbox_limit / 4
}

// A client that accepts no output for a minute is disconnected in any case.
test "a minute of the others' talk and traffic fills under half of a player's outbox" (seed: u32) {
  var hall = empty_hall(), tx = Tx.for_test()
  ann = pester_ann(edit hall, seed, may_start: false, pause: 20ms)
  heard = hall.take_outbox(ann).text
  expect heard.contains(" says: ") and heard.size < outbox_limit / 2

  // She has lost none of her own allowance.
  for _ in 0..20 { hall.say(edit tx, ann, "Hush") }
}

// ann sits first and never leaves, so she should learn of each connection before it talks.
test "however busy a table is, nobody is heard before they're announced, or announced twice" (
  seed: u32,
) {
  var rng = random.new(seed), hall = empty_hall(), tx = Tx.for_test()
  ann = hall.connect()
  hall.join(edit tx, ann, "ann", "attic")
  var others = List.filled_by(6, _ => hall.connect()), known = Set<ClientId>()
  for _ in 0..1000 {
    at = rng.below(others.size)
    client = others[at]
    name: Name = "{Char(u8(97 + at))}"
    for each in others + [ann] { _ = hall.take_outbox(each) }
    match rng.below(7) {
      0 | 1 => {
        hall.disconnect(edit tx, client, Departure.all[rng.below(2)])
        others[at] = hall.connect()
      }
      2 | 3 => {
        hall.join(edit tx, client, name, "attic") catch Refusal(_) { continue }
        if hall.take_outbox(ann).text.contains("{name} sits down.") { known.add(client) }
      }
      4 => hall.act(edit tx, client, :seat_computer) catch Refusal(_) {}
      5 => _ = tasks.sleep(1s)
      else => {
        hall.say(edit tx, client, "Hi") catch Refusal(_) { continue }
        is_stranger = known.add(client)
        for listener in present_at(hall, "attic") {
          notice: Text = if is_stranger and listener != client {
            "{name} sat down unannounced.\n"
          } else {
            ""
          }

          expect hall.take_outbox(listener).text == "{notice}{name} says: Hi\n"
        }
      }
    }
  }
}
