// What a player can type, and why the server may refuse it.
import ./orders { BadOrder, Order }
import ./plan { cell_cost }

pub const max_line_size = 1024
const max_name_size = 16
const max_remark_size = 200

// Other players see these, so they can't hold anything that would pass for the server's own words.
pub type Name = Text
  where 1 <= it.size <= max_name_size and it.bytes.all(byte => byte is 'a'..='z' | '0'..='9')

// What a player says. With a control character, it could pass for a line of someone else's.
pub type Remark = Text
  where 1 <= it.size <= max_remark_size and it.bytes.all(byte => byte is ' '..='~')

pub type Command =
  | help
  | rules
  | games
  | join(game: Name, name: Name)
  | resume(game: Name, key: Text)
  | map
  | preview(trial: List<Order>)
  | say(Remark)
  | quit
  | move(Move)

// The commands that a player makes from their seat, any of which may end a decade that's due.
pub type Move = bot | start | plan | grow(List<Order>) | auto | clear | done | rest | leave

pub type Refusal =
  | line_too_long
  | unknown_command
  | unreadable_join
  | unreadable_resume
  | takes_no_words(command: Text)
  | bad_name
  | bad_remark
  | too_talkative
  | listener_behind
  | not_seated
  | already_seated
  | name_taken
  | game_full
  | no_such_seat
  | too_few_players
  | not_started
  | already_started
  | too_late
  | nothing_planned
  | unreadable_order
  | bad_order(BadOrder)

pub fn Refusal.explanation(self) -> Text {
  match self {
    :line_too_long => "that line is too long."
    :unknown_command => "that isn't a command. Try `help`."
    :unreadable_join => "give a game and a name, one word each: `join tor ann`."
    :unreadable_resume => "give a game and your key: `resume GAME KEY`."
    :takes_no_words(command) => "`{command}` takes no other words."
    :bad_name => "a name is 1 to {max_name_size} letters or digits."
    :bad_remark => "say 1 to {max_remark_size} plain characters: `say good luck`."
    :too_talkative => "you're talking too fast. Wait a few seconds, and say it again."
    :listener_behind => "someone in your game is too far behind to hear more. Try again later."
    :not_seated => "you aren't in a game. Try `join GAME NAME`."
    :already_seated => "you're in a game already. `leave` it first."
    :name_taken => "someone in that game has that name."
    :game_full => "that game is full."
    :no_such_seat => "that key fits no seat. The game may be over."
    :too_few_players => "a game takes two. Wait for someone, or add a `bot`."
    :not_started => "the game hasn't begun. `start` begins it."
    :already_started => "that game has begun."
    :too_late => "time ran out, and a new decade has just begun. Look, and try again."
    :nothing_planned => "you have planned nothing this decade. To save it all, `rest`."
    :unreadable_order => "give stretches by number, with or without amounts: `grow 1 3=14`."
    :bad_order(:named_twice(number)) => "stretch {number} is named twice."
    :bad_order(:no_such_stretch(number)) => "you have no stretch {number}."
    :bad_order(:bad_amount(number, :too_little)) =>
      "stretch {number} needs at least {cell_cost} to grow."
    :bad_order(:bad_amount(number, :too_much(left))) =>
      "stretch {number}'s colony has only {left} for it."
  }
}

// Whether the line gets no answer at all.
pub fn is_ignored(line: [u8]) -> Bool { line.size <= max_line_size and line.trim().is_empty() }

// The `line` may be cut short, so long as it's still too long.
pub fn parse(line: [u8]) -> Command {
  claim if line.size > max_line_size { fails }

  if line.size > max_line_size {
    if line[.."say ".size].equals_no_case_ascii("say ") { fail Refusal.bad_remark }
    fail Refusal.line_too_long
  }

  text = line.utf8_lossy().lower_ascii()
  words = text.words().list()
  match words {
    ["join", game, name] => :join(parse_name(game), parse_name(name))
    ["join", ..] => fail Refusal.unreadable_join
    ["resume", game, key] => :resume(parse_name(game), key)
    ["resume", ..] => fail Refusal.unreadable_resume
    ["preview"] => :preview([])
    ["preview", ..] => :preview(parse_orders(words[1..]))
    ["say", ..] => :say(parse_remark(line.trim_start()["say".size..]))
    ["grow", ..] => :move(:grow(parse_orders(words[1..])))
    [word, ..] if one_word_command(word) is some(command) => {
      if words.size > 1 { fail Refusal.takes_no_words(word) }
      command
    }
    else => fail Refusal.unknown_command
  }
}

table one_word_command(word: Str) -> Command? {
  "help"  => :help
  "rules" => :rules
  "games" => :games
  "map"   => :map
  "quit"  => :quit
  "bot"   => :move(:bot)
  "start" => :move(:start)
  "plan"  => :move(:plan)
  "auto"  => :move(:auto)
  "clear" => :move(:clear)
  "done"  => :move(:done)
  "rest"  => :move(:rest)
  "leave" => :move(:leave)
  else    => none
}

fn parse_name(word: Str) -> Name { Name.of(word) else fail Refusal.bad_name }

fn parse_remark(typed: [u8]) -> Remark {
  text = typed.utf8_lossy()
  words = text.split(' ').filter(word => not word.is_empty())
  Remark.of(words.join(" ")) else fail Refusal.bad_remark
}

fn parse_orders(words: [Str]) -> List<Order> {
  if words.is_empty() { fail Refusal.unreadable_order }
  words.map(word => parse_order(word) else fail Refusal.unreadable_order)
}

fn parse_order(word: Str) -> Order? {
  (number, amount) = word.cut('=')
  stretch = try number.to_int()
  digits = amount else return Order { stretch }
  Order { stretch, growth: try Size.of(try digits.to_int()) }
}
