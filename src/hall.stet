// The state that all connections share: the tables, how their games ended, and what each client has
// yet to be sent. A change runs on a draft, so one that's refused or panics leaves everything as it
// was.
import shared_state { SharedState, Table, Tx, Visitor }
import tasks
import ./command { Action, Name, Refusal, Speech }
import ./endings { Endings }
import ./mail { ClientId, Mail }
import ./member { Departure }
import ./room { Room }

const max_outbox_size = 64 << 10  // A client that falls further behind than this is disconnected.
const mail_arrived = tasks.Notify.new()

pub shared port Shared = SharedState<Hall>

// What a client has yet to be sent. If `is_last` is set, its connection ends after that.
pub data Outbox { text: Text = "", is_last: Bool = false }

data Client { outbox: Outbox = Outbox {}, table_name: Name? = none }

pub type Hall {
  clients: Table<ClientId, Client> = Table(),
  rooms: Table<Name, Room> = Table(),
  endings: Endings = Endings(),
  connection_count: Int = 0,
}

fn Hall.visit_tables(edit self, edit visitor: Visitor) {
  @clients.visit(edit visitor)
  @rooms.visit(edit visitor)
  @endings.visit_tables(edit visitor)
}

pub fn new() -> SharedState<Hall> { shared_state.new(Hall {}, Hall.visit_tables) }

// Is woken when there's something in the client's outbox.
pub fn doorbell(client: ClientId) -> tasks.Notify { mail_arrived.derive(Int(client)) }

pub fn Hall.tell(edit self, edit tx: Tx, client: ClientId, text: Str) {
  edit outbox = @clients.at_to_edit(client).outbox
  if outbox.is_last { return }
  outbox.is_last = outbox.text.size + text.size > max_outbox_size
  outbox.text.add(if outbox.is_last { "! You fell too far behind." } else { text })
  outbox.text.add("\n")
  tx.wake_all(doorbell(client))
}

fn Hall.deliver(edit self, edit tx: Tx, mail: Mail) {
  for letter in mail { @tell(edit tx, letter.to, letter.text) }
}

pub fn Hall.has_mail(self, client: ClientId) -> Bool { @clients.at(client).outbox.text != "" }

pub fn Hall.take_outbox(edit self, client: ClientId) -> Outbox {
  replace(edit @clients.at_to_edit(client).outbox, Outbox {})
}

pub fn Hall.is_seated(self, client: ClientId) -> Bool { @clients.at(client).table_name is not none }

pub fn Hall.connect(edit self) -> ClientId {
  @connection_count += 1
  client = ClientId(@connection_count)
  @clients.put(client, Client {})
  client
}

spec fn Hall.has_abandoned(self, table_name: Name, now: MonotonicTime) -> Bool {
  @rooms.get(table_name) is some(each) and each.is_abandoned(now)
}

// Whoever comes to a table calls this first, so that none outlasts its time until the next tick.
fn Hall.close_if_abandoned(edit self, table_name: Name, now: MonotonicTime) {
  if @rooms.get(table_name) is some(each) and each.is_abandoned(now) { @rooms.remove(table_name) }
}

// Follows anything that may end a game. If everyone was away, its table then has to close.
fn Hall.wind_up(edit self, table_name: Name, now: MonotonicTime) {
  if @rooms.at_to_edit(table_name).take_ending() is some(ending) {
    @endings.add(now, table_name, ending)
  }

  @close_if_abandoned(table_name, now)
}

pub fn Hall.disconnect(edit self, edit tx: Tx, client: ClientId, departure: Departure) {
  // The client is gone already if they quit, or if an interrupted cleanup is running again.
  table_name = (@clients.get(client) else return).table_name
  @clients.remove(client)
  name = table_name else return

  now = Clock.monotonic()
  var mail: Mail = []
  @rooms.at_to_edit(name).leave(edit mail, now, client, departure)
  @wind_up(name, now)
  @deliver(edit tx, mail)
}

fn Hall.check_may_sit(self, client: ClientId) {
  if @is_seated(client) { fail Refusal { reason: "You already have a seat." } }

  // A connection may read another line before it finds its last outbox.
  if @clients.at(client).outbox.is_last { fail Refusal { reason: "This connection is ending." } }
}

pub fn Hall.join(edit self, edit tx: Tx, client: ClientId, name: Name, table_name: Name) {
  @check_may_sit(client)
  now = Clock.monotonic()
  @close_if_abandoned(table_name, now)

  var mail: Mail = []
  @rooms.get_or_insert(table_name, Room(table_name)).join(edit mail, now, client, name)
  @clients.at_to_edit(client).table_name = table_name
  @deliver(edit tx, mail)
}

pub fn Hall.rejoin(edit self, edit tx: Tx, client: ClientId, table_name: Name, key: Str) {
  @check_may_sit(client)
  now = Clock.monotonic()
  @close_if_abandoned(table_name, now)
  ending = @endings.find(now, table_name, key)
  if ending is some(text) { @tell(edit tx, client, text) }
  if @rooms.get(table_name)?.has_key(key) != true {
    if ending is none { fail room.unknown_seat }
    return @tell(edit tx, client, "That game is over. Type join and your name to sit down.")
  }

  var mail: Mail = []
  if @rooms.at_to_edit(table_name).rejoin(edit mail, now, client, key) is some(displaced) {
    @tell(edit tx, displaced, "! Your seat was taken over by another connection.")
    edit old_client = @clients.at_to_edit(displaced)
    old_client.table_name = none
    old_client.outbox.is_last = true
  }

  @clients.at_to_edit(client).table_name = table_name
  @deliver(edit tx, mail)
}

fn Hall.table_of(self, client: ClientId) -> Name {
  @clients.at(client).table_name
    else fail Refusal { reason: "Sit down first, with join and your name." }
}

pub fn Hall.act(edit self, edit tx: Tx, client: ClientId, action: Action) {
  table_name = @table_of(client)
  now = Clock.monotonic()
  var mail: Mail = []
  @rooms.at_to_edit(table_name).act(edit mail, now, client, action)

  // A key that's been in a newer game shows only that game.
  if action is :start { @endings.forget(table_name, @rooms.at(table_name).keys()) }
  @wind_up(table_name, now)
  @deliver(edit tx, mail)
}

pub fn Hall.say(edit self, edit tx: Tx, client: ClientId, speech: Speech) {
  table_name = @table_of(client)
  var mail: Mail = []
  @rooms.at_to_edit(table_name).say(edit mail, Clock.monotonic(), client, speech)
  @deliver(edit tx, mail)
}

pub fn Hall.tables_with_alarms(self, now: MonotonicTime) -> List<Name> {
  @rooms.keys_where((_, each) => {
    each.is_abandoned(now) or each.alarm(now) is not none or each.computer_to_move(now) is not none
  })
}

// Players may have acted since the table was listed, so its timer is read again.
pub fn Hall.sound_alarm(edit self, edit tx: Tx, table_name: Name, now: MonotonicTime) {
  // Nothing moves at a table that has to close.
  claim before Room.move_computer(_, _, _) { not (old self).has_abandoned(table_name, now) }
  claim before Room.sound(_, _, _, _) { not (old self).has_abandoned(table_name, now) }
  claim not @has_abandoned(table_name, now)

  @close_if_abandoned(table_name, now)
  alarm = (@rooms.get(table_name) else return).alarm(now)

  var mail: Mail = []
  if alarm is some(due) {
    @rooms.at_to_edit(table_name).sound(edit mail, now, due)
  } else {
    @rooms.at_to_edit(table_name).move_computer(edit mail, now)
  }

  @wind_up(table_name, now)
  @deliver(edit tx, mail)
}

// Runs every table's timer and its computers, for as long as the server does.
pub fn keep_time() {
  while tasks.sleep(1s) is :woke {
    now = Clock.monotonic()
    shared_state.change(Shared, (hall, _) => hall.endings.forget_expired(now))
    for table_name in shared_state.read(Shared, hall => hall.tables_with_alarms(now)) {
      // The computers at earlier tables take time to think, so the clock is read again.
      tasks.isolated(() => {
        shared_state.change(
          Shared,
          (hall, tx) => hall.sound_alarm(edit tx, table_name, Clock.monotonic()),
        )
      }) catch e {
        Log.line("a table's timer failed: {e}")
      }
    }
  }
}
