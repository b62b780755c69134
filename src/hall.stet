// The state that all connections share: the tables, how their games ended, and what each client has
// yet to be sent. A change runs on a draft, so one that's refused or panics leaves everything as it
// was.
import shared_state { SharedState, Table, Tx, Visitor }
import tasks
import ./command { Action, Name, Refusal, Speech }
import ./endings { Endings }
import ./mail { ClientId, News }
import ./member { Departure }
import ./room { Room }

const max_outbox_size = 64 << 10  // A client that falls further behind than this is disconnected.
const mail_arrived = tasks.Notify.new()

pub shared port Shared = SharedState<Hall>

// What a client has yet to be sent. If `is_last` is set, its connection ends after that.
pub data Outbox { text: Text = "", is_last: Bool = false }

data Client { outbox: Outbox = Outbox {}, table_name: Name? = none }

pub type Hall {
  clients: Table<ClientId, Client> = Table(),
  rooms: Table<Name, Room> = Table(),
  endings: Endings = Endings(),
  connection_count: Int = 0,
}

fn Hall.visit_tables(edit self, edit visitor: Visitor) {
  @clients.visit(edit visitor)
  @rooms.visit(edit visitor)
  @endings.visit_tables(edit visitor)
}

pub fn new() -> SharedState<Hall> { shared_state.new(Hall {}, Hall.visit_tables) }

// Is woken when there's something in the client's outbox.
pub fn doorbell(client: ClientId) -> tasks.Notify { mail_arrived.derive(Int(client)) }

pub fn Hall.tell(edit self, edit tx: Tx, client: ClientId, text: Str) {
  edit outbox = @clients.at_to_edit(client).outbox
  if outbox.is_last { return }
  outbox.is_last = outbox.text.size + text.size > max_outbox_size
  outbox.text.add(if outbox.is_last { "! You fell too far behind." } else { text })
  outbox.text.add("\n")
  tx.wake_all(doorbell(client))
}

pub fn Hall.has_mail(self, client: ClientId) -> Bool { @clients.at(client).outbox.text != "" }

pub fn Hall.take_outbox(edit self, client: ClientId) -> Outbox {
  replace(edit @clients.at_to_edit(client).outbox, Outbox {})
}

pub fn Hall.is_seated(self, client: ClientId) -> Bool { @clients.at(client).table_name is not none }

pub fn Hall.connect(edit self) -> ClientId {
  @connection_count += 1
  client = ClientId(@connection_count)
  @clients.put(client, Client {})
  client
}

spec fn Hall.has_abandoned(self, table_name: Name, now: MonotonicTime) -> Bool {
  @rooms.get(table_name) is some(each) and each.is_abandoned(now)
}

// Whoever comes to a table calls this first, so that none outlasts its time until the next tick.
fn Hall.close_if_abandoned(edit self, table_name: Name, now: MonotonicTime) {
  if @rooms.get(table_name) is some(each) and each.is_abandoned(now) { @rooms.remove(table_name) }
}

// Every change at a table goes through here, so that all of its news is acted on.
fn Hall.change_room<E>(
  edit self,
  edit tx: Tx,
  table_name: Name,
  now: MonotonicTime,
  change: fn(edit Room, edit News) fails E,
) {
  var news = News {}
  change(edit @rooms.at_to_edit(table_name), edit news)

  // A key that's been in a newer game shows only that game.
  @endings.forget(table_name, news.dealt_in)
  if news.ending is some(ending) { @endings.add(now, table_name, ending) }

  // The last person may have left, or a game may have ended with everyone away.
  @close_if_abandoned(table_name, now)
  for letter in news.mail { @tell(edit tx, letter.to, letter.text) }
}

pub fn Hall.disconnect(edit self, edit tx: Tx, client: ClientId, departure: Departure) {
  // The client is gone already if they quit, or if an interrupted cleanup is running again.
  table_name = (@clients.get(client) else return).table_name
  @clients.remove(client)
  name = table_name else return

  now = Clock.monotonic()
  @change_room(edit tx, name, now, (room, news) => room.leave(edit news, now, client, departure))
}

fn Hall.check_may_sit(self, client: ClientId) {
  if @is_seated(client) { fail Refusal { reason: "You already have a seat." } }

  // A connection may read another line before it finds its last outbox.
  if @clients.at(client).outbox.is_last { fail Refusal { reason: "This connection is ending." } }
}

pub fn Hall.join(edit self, edit tx: Tx, client: ClientId, name: Name, table_name: Name) {
  @check_may_sit(client)
  now = Clock.monotonic()
  @close_if_abandoned(table_name, now)
  if not @rooms.has(table_name) { @rooms.put(table_name, Room(table_name)) }
  @change_room(
    edit tx,
    table_name,
    now,
    (room, news) => room.join(edit news.mail, now, client, name),
  )
  @clients.at_to_edit(client).table_name = table_name
}

pub fn Hall.rejoin(edit self, edit tx: Tx, client: ClientId, table_name: Name, key: Str) {
  @check_may_sit(client)
  now = Clock.monotonic()
  @close_if_abandoned(table_name, now)
  ending = @endings.find(now, table_name, key)
  if ending is some(text) { @tell(edit tx, client, text) }
  seat = @rooms.get(table_name)?.seat_with(key) else {
    if ending is none {
      fail Refusal { reason: "No seat has that key. Its game may be over." }
    }

    return @tell(edit tx, client, "That game is over. Type join and your name to sit down.")
  }

  var displaced: ClientId? = none
  @change_room(edit tx, table_name, now, (room, news) => {
    displaced = room.rejoin(edit news.mail, now, client, seat, key)
  })

  @clients.at_to_edit(client).table_name = table_name
  if displaced is some(old_client) { @unseat(edit tx, old_client) }
}

// Ends a connection whose seat has been taken.
fn Hall.unseat(edit self, edit tx: Tx, client: ClientId) {
  @tell(edit tx, client, "! Your seat was taken over by another connection.")
  edit unseated = @clients.at_to_edit(client)
  unseated.table_name = none
  unseated.outbox.is_last = true
}

fn Hall.table_of(self, client: ClientId) -> Name {
  @clients.at(client).table_name
    else fail Refusal { reason: "Sit down first, with join and your name." }
}

pub fn Hall.act(edit self, edit tx: Tx, client: ClientId, action: Action) {
  table_name = @table_of(client)
  now = Clock.monotonic()
  @change_room(edit tx, table_name, now, (room, news) => room.act(edit news, now, client, action))
}

pub fn Hall.say(edit self, edit tx: Tx, client: ClientId, speech: Speech) {
  table_name = @table_of(client)
  now = Clock.monotonic()
  @change_room(
    edit tx,
    table_name,
    now,
    (room, news) => room.say(edit news.mail, now, client, speech),
  )
}

pub fn Hall.tables_with_alarms(self, now: MonotonicTime) -> List<Name> {
  @rooms.keys_where((_, each) => {
    each.is_abandoned(now) or each.alarm(now) is not none or each.computer_to_move(now) is not none
  })
}

// Players may have acted since the table was listed, so its timer is read again.
pub fn Hall.sound_alarm(edit self, edit tx: Tx, table_name: Name, now: MonotonicTime) {
  // Nothing moves at a table that has to close.
  claim before Room.move_computer(_, _, _) { not (old self).has_abandoned(table_name, now) }
  claim before Room.sound(_, _, _, _) { not (old self).has_abandoned(table_name, now) }
  claim not @has_abandoned(table_name, now)

  @close_if_abandoned(table_name, now)
  alarm = (@rooms.get(table_name) else return).alarm(now)
  @change_room(edit tx, table_name, now, (room, news) => {
    if alarm is some(due) {
      room.sound(edit news, now, due)
    } else {
      room.move_computer(edit news, now)
    }
  })
}

// Runs every table's timer and its computers, for as long as the server does.
pub fn keep_time() {
  while tasks.sleep(1s) is :woke {
    now = Clock.monotonic()
    shared_state.change(Shared, (hall, _) => hall.endings.forget_expired(now))
    for table_name in shared_state.read(Shared, hall => hall.tables_with_alarms(now)) {
      // The computers at earlier tables take time to think, so the clock is read again.
      tasks.isolated(() => {
        shared_state.change(
          Shared,
          (hall, tx) => hall.sound_alarm(edit tx, table_name, Clock.monotonic()),
        )
      }) catch e {
        Log.line("a table's timer failed: {e}")
      }
    }
  }
}
