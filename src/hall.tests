import random { Rng }

test "an outbox stops growing when its client falls too far behind" {
  var hall = Hall {}, tx = Tx.for_test()
  client = hall.connect()
  for _ in 0..1000 { hall.tell(edit tx, client, "x".repeat(99)) }

  outbox = hall.take_outbox(client)
  expect outbox.is_last
  expect outbox.text == "{"x".repeat(99)}\n".repeat(655) + "! You fell too far behind.\n"
}

test "nothing is kept once everyone has left a table, even if a cleanup runs twice" {
  var hall = Hall {}, tx = Tx.for_test()
  client = hall.connect()
  hall.join(edit tx, client, "ann", "attic")
  for _ in 0..2 { hall.disconnect(edit tx, client, :cut_off) }
  expect hall.rooms.is_empty() and hall.clients.is_empty()
}

// A connection may have read a line before it finds its last outbox.
test "a connection that has lost its seat can't take it back on its way out" {
  var hall = Hall {}, tx = Tx.for_test()
  (phone, laptop) = (hall.connect(), hall.connect())
  hall.join(edit tx, phone, "ann", "attic")
  (_, key) = seats_at(hall, "attic")[0]
  hall.rejoin(edit tx, laptop, "attic", key)
  hall.rejoin(edit tx, phone, "attic", key) catch Refusal(_) {}

  expect hall.take_outbox(phone).is_last
  expect not hall.take_outbox(laptop).is_last
  expect present_at(hall, "attic") == [laptop]
}

const tables: List<Name> = ["attic", "cellar"]

pub fn random_action(hall: Hall, edit rng: Rng, table_name: Name) -> Action {
  market = room.market_of(hall.rooms.get(table_name) else return :look) else {
    return match rng.below(6) {
      0 | 1 => :seat_computer
      2 => :dismiss("ada")
      else => :start
    }
  }

  match rng.below(3) {
    0 => :tear(market.blocks_of(market.seller())[0].stamps)
    1 => :bid(rng.below(60))
    else => :pass
  }
}

// Does something at this table, for a client who is either there or at no table.
fn Hall.step_at_random(edit self, edit rng: Rng, client: ClientId, table_name: Name) {
  var tx = Tx.for_test()
  match rng.below(11) {
    0 | 1 => @disconnect(edit tx, client, Departure.all[rng.below(2)])
    2 | 3 => @join(edit tx, client, "{Char(u8(97 + rng.below(8)))}", table_name)
    4 | 5 => {
      (_, key) = rng.choice(seats_at(self, table_name)) else return
      @rejoin(edit tx, client, table_name, key)
    }
    6 => {
      _ = tasks.sleep(20s)
      @sound_alarm(edit tx, table_name, Clock.monotonic())
    }
    7 => @say(edit tx, client, "Hello")
    else => @act(edit tx, client, random_action(self, edit rng, table_name))
  }
}

// Those who have been told to go, and whose connections haven't noticed yet.
fn Hall.departing(self) -> List<ClientId> {
  @clients.keys_where((_, client) => client.outbox.is_last)
}

fn Hall.expect_order(self, clients: [ClientId]) {
  for table_name in tables {
    seated = clients.filter(client => @clients.at(client).table_name == table_name)
    present = present_at(self, table_name)
    expect present.size == seated.size and seated.all(client => present.has(client))

    // Nobody reads slowly here, so a seat is never left with a connection that's about to end.
    expect not @departing().any(client => present.has(client))

    // An auction is never kept open just for those who quit or were cut off a minute ago, unless
    // the next tick will end it.
    each = @rooms.get(table_name) else continue
    if room.market_of(each) is some(market) and market.phase is :bidding(_) {
      now = Clock.monotonic()
      expect market.undecided().any(seat => room.is_awaited(each, seat, now))
        or each.alarm(now) is some(:decided | :time_up)
    }
  }
}

test "however clients come and go, each has one seat at most, and hears only its table" (
  seed: u32,
) {
  var rng = random.new(seed), hall = Hall {}, tx = Tx.for_test()
  var clients = List.filled_by(8, _ => hall.connect())
  for _ in 0..600 {
    client = clients[rng.below(clients.size)]
    table_name = hall.clients.at(client).table_name else tables[rng.below(tables.size)]
    audience = present_at(hall, table_name) + [client]
    goodbyes = hall.departing().map(each => (each, hall.clients.at(each).outbox))
    hall.step_at_random(edit rng, client, table_name) catch Refusal(_) {}

    for edit each in clients {
      // A connection can take a while to notice that it has been told to go.
      if hall.departing().has(each) and rng.below(10) > 0 { continue }
      if hall.clients.has(each) {
        outbox = hall.take_outbox(each)
        expect outbox.text == "" or audience.has(each) or goodbyes.has((each, outbox))
        if not outbox.is_last { continue }
        hall.disconnect(edit tx, each, :cut_off)
      }

      each = hall.connect()
    }

    hall.expect_order(clients)
  }

  // Nothing is kept once everyone has gone, and the timers have run out.
  for client in clients { hall.disconnect(edit tx, client, :cut_off) }
  for table_name in tables {
    hall.sound_alarm(edit tx, table_name, Clock.monotonic() + 3m)
  }

  expect hall.rooms.is_empty() and hall.clients.is_empty()
}
