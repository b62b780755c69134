// What the scripts here and in slow/ need to run the built server, and to talk to it.
import exec
import net
import settings
import unix
import server/listener { Connection }

// Starts the server that PROGRAM names on PORT, and stops it once `play` has returned.
pub fn with_server<E>(play: fn(net.Port) fails E) {
  program = Env.get("PROGRAM") else panic("PROGRAM isn't set")
  port = settings.port("PORT") else panic("PORT isn't set")
  command = exec.any_program(program, ["--listen", "127.0.0.1:{port}"])
  :started(server) = exec.start(command, exec.Start { output: :pipe, error: :inherit })
    else panic("the server didn't start")
  if Exec.stream(server, :output)?.next() is none { panic("the server didn't start") }

  play(port)

  // On Windows, :term is a kill.
  stopped = exec.stop(server, :term, 10s)
  if stopped is not :exited(0) and Process.system() is not :windows {
    panic("the server didn't stop cleanly")
  }
}

// Names have no digits, so tables are numbered aa, ab and so on.
pub fn table_name(number: Int) -> Text {
  "{Char(u8(97 + number / 26))}{Char(u8(97 + number % 26))}"
}

pub fn send_line(edit connection: Connection, line: Str) {
  connection.send("{line}\n")
  connection.flush()
}

pub fn read_line(edit connection: Connection) -> Text { connection.read_line(1000).utf8_lossy() }
