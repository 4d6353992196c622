// What a player can type, and why the server may refuse it.

const max_name_size = 16

// Other players see these, so they can't hold anything that would pass for the server's own words.
pub type Name = Text
  where 1 <= it.size <= max_name_size and it.bytes.all(byte => byte is 'a'..='z' | '0'..='9')

pub type Command = games | join(game: Name, name: Name) | map | quit | move(Move)

// The commands that need a seat in a game.
pub type Move = bot | leave

pub type Refusal = unknown_command | bad_name | not_seated | already_seated | name_taken | game_full

pub fn Refusal.explanation(self) -> Text {
  match self {
    :unknown_command => "that isn't a command. Try `help`."
    :bad_name => "a name is 1 to {max_name_size} letters or digits."
    :not_seated => "you aren't in a game. Try `join GAME NAME`."
    :already_seated => "you're in a game already. `leave` it first."
    :name_taken => "someone in that game has that name."
    :game_full => "that game is full."
  }
}

pub fn parse(line: [u8]) -> Command {
  text = line.utf8_lossy().lower_ascii()
  match text.words().list() {
    ["games"] => :games
    ["join", game, name] => :join(parse_name(game), parse_name(name))
    ["map"] => :map
    ["quit"] => :quit
    ["bot"] => :move(:bot)
    ["leave"] => :move(:leave)
    else => fail Refusal.unknown_command
  }
}

fn parse_name(word: Str) -> Name { Name.of(word) else fail Refusal.bad_name }
