// The results of finished games, which their players can ask for by key.
import shared_state { Table, Visitor }
import ./command { Name }
import ./crowding
import ./room { Ending }

// A name is free once its game ends, so several results may have the same one.
data Result { game: Name, ending: Ending }

pub type Results {
  limit: Size,
  kept: Table<Int, Result> = Table(),  // numbered in the order that their games ended
  games_ended: Int = 0,
}

pub fn Results.new(limit: Size) -> Results { Results { limit } }

pub fn Results.visit_tables(edit self, edit visitor: Visitor) { @kept.visit(edit visitor) }

pub fn Results.add(edit self, game: Name, take ending: Ending) {
  if @number_to_drop() is some(dropped) { @kept.remove(dropped) }
  @games_ended += 1
  @kept.put(@games_ended, Result { game, ending })
}

fn Results.number_to_drop(self) -> Int? {
  if @kept.size() < @limit { return none }
  numbers = @kept.keys()
  numbers[try crowding.first_to_go(numbers.map(number => (@kept.at(number).ending.maker, number)))]
}

pub fn Results.find(self, game: Name, key: Str) -> Text? {
  found = @kept.keys_where((_, each) => each.game == game and each.ending.is_shown_by(key))
  @kept.at(try found.first()).ending.text
}
