// Reads the lines that players type.
import unicode
import ./sheet { Stamp }

// Everyone at a table sees its names, so one mustn't be able to pass for a message.
pub type Name = Text where 1 <= it.size <= 16 and it.bytes.all(byte => byte is 'a'..='z')

// Words for other players' terminals. With a carriage return, a backspace or an escape in them, a
// speaker could put another's name in place of their own.
pub type Speech = Text where it.chars.all(char => not char.is_unsafe_to_print())

// What a player can do at a table.
pub type Action =
  | seat_computer
  | dismiss(Text)
  | start
  | look
  | tear(List<Stamp>)
  | bid(Int)
  | pass
  | odds
  | value(List<Stamp>)
  | value_lot

pub type Command =
  | join(name: Name, table_name: Name)
  | rejoin(table_name: Name, key: Text)
  | act(Action)
  | say(Speech)
  | rules
  | help
  | quit

// Why a line wasn't carried out, in words for the player who sent it.
pub data Refusal { reason: Text }

pub const help: Str = """
  Commands:
    join NAME [TABLE]  sit down at a table, which is "main" unless you name another
    rejoin TABLE KEY   take your seat back after losing the connection
    computer           seat a computer at your table, between games
    dismiss NAME       send a computer away, between games
    start              begin the game, once 3 to 6 have sat down
    look               show the sheet, everyone's cash and your clue
    odds               show how likely each stamp is to be an error, by your clue
    value [STAMPS]     estimate the lot's price by your clue, or that of any part of a block
    tear STAMPS        on your turn, auction part or all of a block, as in: tear A1-B2 C1
    bid DOLLARS        raise the bid
    pass               drop out of this auction
    say WORDS          talk to everyone at your table
    rules              explain the game
    help               show this list
    quit               leave
  """

fn parse_name(word: Str) -> Name {
  Name.of(word) else fail Refusal { reason: "A name is 1 to 16 letters from a to z." }
}

// A stamp that's named twice counts once.
fn parse_stamps(words: [Str]) -> List<Stamp> {
  var stamps = List<Stamp>()
  for word in words {
    area = sheet.parse_area(word)
      else fail Refusal { reason: "Name stamps from A1 to J6, or rectangles such as A1-B2." }
    for stamp in area.stamps() { _ = stamps.push_unique(stamp) }
  }

  stamps
}

fn parse_dollars(word: Str) -> Int {
  word.trim_prefix("$").to_int() else fail Refusal { reason: "Bid whole dollars, as in: bid 25" }
}

fn parse_speech(typed: Str) -> Speech {
  var printable = ""
  for char in typed.chars {
    printable.push_char(if char.is_unsafe_to_print() { ' ' } else { char })
  }

  speech = unicode.trim(printable)
  if speech.is_empty() { fail Refusal { reason: "Say something, as in: say hello" } }
  speech
}

pub fn parse(line: [u8]) -> Command {
  typed = line.utf8_lossy()
  text = typed.lower_ascii()
  words = text.words().list()
  match words {
    ["join", name] => :join(parse_name(name), "main")
    ["join", name, table_name] => :join(parse_name(name), parse_name(table_name))
    ["rejoin", table_name, key] => :rejoin(parse_name(table_name), key)
    ["computer"] => :act(:seat_computer)
    ["dismiss", name] => :act(:dismiss(name))
    ["start"] => :act(:start)
    ["look"] => :act(:look)
    ["tear", _, ..] => :act(:tear(parse_stamps(words[1..])))
    ["bid", amount] => :act(:bid(parse_dollars(amount)))
    ["pass"] => :act(:pass)
    ["odds"] => :act(:odds)
    ["value"] => :act(:value_lot)
    ["value", ..] => :act(:value(parse_stamps(words[1..])))
    ["say", ..] => :say(parse_speech(typed.trim_start()["say".size..]))
    ["rules"] => :rules
    ["help"] => :help
    ["quit"] => :quit
    else => fail Refusal { reason: "I don't understand that. Type help for the commands." }
  }
}
