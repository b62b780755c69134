// Reads the lines that players type.

// Everyone at a table sees its names, so one mustn't be able to pass for a message.
pub type Name = Text where 1 <= it.size <= 16 and it.bytes.all(byte => byte is 'a'..='z')

// What a player can do at a table.
pub type Action = start | look

pub type Command = join(name: Name, table_name: Name) | act(Action) | help | quit

// Why a line wasn't carried out, in words for the player who sent it.
pub data Refusal { reason: Text }

pub const help: Str = """
  Commands:
    join NAME [TABLE]  sit down at a table, which is "main" unless you name another
    start              begin the game, once 3 to 6 have sat down
    look               show the sheet, everyone's cash and your clue
    help               show this list
    quit               leave
  """

fn parse_name(word: Str) -> Name {
  Name.of(word) else fail Refusal { reason: "A name is 1 to 16 letters from a to z." }
}

pub fn parse(line: [u8]) -> Command {
  text = line.utf8_lossy().lower_ascii()
  match text.words().list() {
    ["join", name] => :join(parse_name(name), "main")
    ["join", name, table_name] => :join(parse_name(name), parse_name(table_name))
    ["start"] => :act(:start)
    ["look"] => :act(:look)
    ["help"] => :help
    ["quit"] => :quit
    else => fail Refusal { reason: "I don't understand that. Type help for the commands." }
  }
}
