// upside_down_stamp --listen HOST:PORT
//
// Serves games of The Upside-Down Stamp to plain line-by-line clients, such as nc.

import cli
import net
import tasks
import server/listener
import ./chatter { Chatter }
import ./connection
import ./game { Game }
import ./hall { Shared }
import ./market { Market }
import ./room { Room }
import ./secrets { Secrets }

// The sheet's face is read only to turn it over, which gives nothing until the game ends. Apart
// from that, a clue is read only to tell its owner, or to choose the move of the computer that owns
// it. So no refusal, warning or other move can look at either.
claim never uses Secrets.read_face except [Game.turn_over]
claim never uses Secrets.read_clue except [Game.turn_over, Room.confide, Room.consult]

// Only a person's own command, or a computer's own choice, bids or passes for them. An alarm may
// put up their lot.
claim never uses Market.bid except [Room.act, Room.move_computer]
claim never uses Market.pass except [Room.act, Room.move_computer]
claim never uses Market.tear except [Room.act, Room.move_computer, Room.sound]

// Every auction ends in Room.hammer, so its claims cover them all.
claim never uses Market.hammer except [Room.hammer]

// An allowance of talk is all that talk changes, and it limits nothing else.
claim never uses Chatter.spend except [Room.say]

data Options is cli.Cli {
  listen: net.Address,  // where players connect
}

// The exit code is 2 for a bad option, and 1 for any other failure.
fn main() {
  Options { listen: address } = cli.read<Options>("upside_down_stamp")
  with Shared = hall.new() {
    has_listened = listener.serve(
      address.host,
      address.port,
      connection.options,
      port => Console.line("listening on {address.line_with_port(port)}"),
      accepted => connection.handle(edit accepted),
      connection.send_goodbye,
      background: hall.keep_time,
    )
    if not has_listened { tasks.quit(1) }
  }
}
