// Handles one connection: it carries out each line, and sends what's put in the client's outbox.
import net
import shared_state
import tasks
import server/config
import server/listener
import ./command { Refusal }
import ./hall { Shared }
import ./mail { ClientId }
import ./member { Departure }

const max_input_size = 512  // A line has room to name every stamp on the sheet.
const lobby_timeout = 10m   // how long a client without a seat may be silent

const welcome: Str = """
  THE UPSIDE-DOWN STAMP, an auction game for 3 to 6 collectors.
  Type rules to learn it, join and your name to sit down, or help for more.
  """

const rules: Str = embed "rules.txt"

pub const options: listener.Options = listener.Options {
  shutdown_timeout: 4s,
  files_per_connection: 0,
  memory_per_connection: 128 << 10,  // for a full outbox, and one that's being sent
  limits: tasks.Limits { cpu: :per_slice(10s), memory: 8 << 20 },
}

// However the connection ends, even in a panic, its Visit is dropped, and that runs the cleanup.
unique type Visit { client: ClientId } cleanup disconnect(client, :cut_off)

fn disconnect(client: ClientId, departure: Departure) {
  shared_state.change(Shared, (state, tx) => state.disconnect(edit tx, client, departure))
}

fn tell(client: ClientId, text: Str) {
  shared_state.change(Shared, (state, tx) => state.tell(edit tx, client, text))
}

pub fn handle(edit connection: listener.Connection) {
  visit = Visit { client: shared_state.change(Shared, (state, _) => state.connect()) }
  tell(visit.client, welcome)
  var is_in_long_line = false
  loop {
    outbox = shared_state.change(Shared, (state, _) => state.take_outbox(visit.client))
    connection.send(outbox.text)
    if outbox.is_last { return }

    line = next_line(edit connection, edit is_in_long_line, visit.client) else continue
    if line.trim().is_empty() { continue }
    next = carry_out(visit.client, line) catch Refusal(refusal) {
      tell(visit.client, "! {refusal.reason}")
      continue
    }

    if next is :hang_up { return connection.send("Goodbye.\n") }
  }
}

// Returns none if there may be something to send first. A line that's too long is dropped a piece
// at a time, so that the client still gets its mail while the rest is awaited.
fn next_line(
  edit connection: listener.Connection,
  edit is_in_long_line: Bool,
  client: ClientId,
) -> List<u8>? {
  // A player may wait a long time for friends. TCP keepalive drops one whose machine has gone.
  is_seated = shared_state.read(Shared, state => state.is_seated(client))
  connection.idle_timeout = if is_seated { forever } else { lobby_timeout }
  connection.mark_idle()
  line = connection.read_line_or(
    max_input_size,
    hall.doorbell(client),
    () => shared_state.read(Shared, state => state.has_mail(client)),
  ) catch :too_long {
    connection.skip(max_input_size)
    is_in_long_line = true
    none
  }

  if line is none or not is_in_long_line { return line }
  is_in_long_line = false
  tell(client, "! That line is too long.")
  none
}

type Next = carry_on | hang_up

fn carry_out(client: ClientId, line: [u8]) -> Next {
  match command.parse(line) {
    :join(name, table_name) => {
      // A deserted game outlives its connections, so the listener's limit doesn't bound the tables.
      if not config.has_memory_for_growth() { fail Refusal { reason: "The server is full." } }
      shared_state.change(Shared, (state, tx) => state.join(edit tx, client, name, table_name))
    }
    :rejoin(table_name, key) =>
      shared_state.change(Shared, (state, tx) => state.rejoin(edit tx, client, table_name, key))
    :act(action) => shared_state.change(Shared, (state, tx) => state.act(edit tx, client, action))
    :say(speech) => shared_state.change(Shared, (state, tx) => state.say(edit tx, client, speech))
    :rules => tell(client, rules.trim_end())
    :help => tell(client, command.help)
    :quit => {
      disconnect(client, :quit)
      return :hang_up
    }
  }

  :carry_on
}

// The listener calls this whenever a connection ends, unless `handle` returned normally.
pub fn send_goodbye(socket: net.Conn, reason: listener.EndReason) {
  match reason {
    :full => _ = Net.write(socket, "! The server is full. Try again later.\n")
    :draining => _ = Net.write(socket, "! The server is shutting down.\n")
    :idle => _ = Net.write(socket, "! You didn't sit down, so goodbye.\n")
    :too_long | :stopped(_) | :closed | :aborted => {}
  }
}
