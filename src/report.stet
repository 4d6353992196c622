// Puts a game into words and pictures. `names` always has the players' names, in seat order.
import ./boulder { Cell }
import ./colony { Colony, Player, is_within_reach, rival_cover }
import ./decade { Forces }
import ./decay
import ./game { Game }
import ./plan { Plan, Stretch }
import ./unfolded

const entries_per_line = 3
const entry_width = 25

pub fn letter(player: Player) -> Text { "ABCD"[player..player + 1] }

// ## What anyone may see

pub fn map(game: Game, names: [Text]) -> Text {
  unfolded.draw(cell => mark(game, cell)) + "\n" + areas(game, names)
}

fn mark(game: Game, cell: Cell) -> Text {
  for plan in game.plans {
    age = plan.colony.crust.get(cell) else continue
    capital = letter(plan.colony.owner)
    return if decay.is_old(cell, age) { capital.lower_ascii() } else { capital }
  }

  unfolded.bare_mark(cell)
}

fn areas(game: Game, names: [Text]) -> Text {
  each =
    List.filled_by(names.size, player => "{names[player]} ({letter(player)}) {game.area(player)}")
  "Area: {each.join(", ")}"
}

pub fn summary(before: Game, after: Game, pushed: Map<Cell, Forces>, names: [Text]) -> Text {
  var lines: List<Text> = ["Ten years pass."]
  for player, name in names {
    grown = pushed.count((_, forces) => decade.winner(forces) == player)
    crumbled = before.area(player) + grown - after.area(player)
    colonies = after.plans_of(player).size.with_noun("colony", "colonies")
    lines.push("  {name}: {grown} grown, {crumbled} crumbled, now {colonies}")
  }

  contested = pushed.filter_map((cell, forces) => contest(cell, forces))
  if not contested.is_empty() { lines.append(["Contested cells:"] + in_columns(contested)) }
  lines.join("\n")
}

// Ranks the pushes into a cell, as in "h8: B9 > A6 = C6", if more than one player pushed.
fn contest(cell: Cell, forces: Forces) -> Text? {
  pushers = List.filled_by(forces.size, player => player).filter(player => forces[player] > 0)
  if pushers.size < 2 { return none }

  ranked = pushers.sorted_by(player => -forces[player])
  var text = "{unfolded.name(cell)}:"
  for place, player in ranked {
    if place > 0 {
      text.add(if forces[ranked[place - 1]] == forces[player] { " =" } else { " >" })
    }

    text.add(" {letter(player)}{forces[player]}")
  }

  text
}

pub fn verdict(game: Game, names: [Text]) -> Text {
  players = List.filled_by(names.size, player => player)
  best = players.map(player => game.area(player)).max() else panic("a game has players")
  winners = players.filter(player => game.area(player) == best).map(player => names[player])
  verb = if winners.size == 1 { "wins" } else { "tie" }
  "The century is over. {winners.join(" and ")} {verb} with {best.with_noun("cell", "cells")}."
}

// ## What only one player may see

pub fn briefing(game: Game, player: Player, names: [Text]) -> Text {
  rim_map(game, player, names) + "\n" + plans(game, player)
}

// The map, with the player's stretches on it. A cell that's in several shows the lowest number.
fn rim_map(game: Game, player: Player, names: [Text]) -> Text {
  stretches = game.plans_of(player).flat_map(plan => plan.stretches)
  picture = unfolded.draw(cell => {
    index = stretches.find_where(stretch => stretch.cells.has(cell)) else return mark(game, cell)
    "{index + 1}"
  })

  picture + "\n" + areas(game, names)
}

pub fn plans(game: Game, player: Player) -> Text {
  rivals = rival_cover(game.colonies(), player)
  var lines = List<Text>(), first = 1
  for plan in game.plans_of(player) {
    entries = List.filled_by(
      plan.stretches.size,
      index => entry(first + index, plan.stretches[index], rivals),
    )
    lines.append([heading(plan)] + in_columns(entries))
    first += entries.size
  }

  lines.join("\n")
}

fn heading(plan: Plan) -> Text {
  home = plan.colony.cells().min_by(cell => cell.index()) else panic("a colony has cells")
  size = plan.colony.crust.size.with_noun("cell", "cells")
  budget = "{plan.colony.saved} saved + {plan.allowance} earned - {plan.spent()} planned"
  "Colony at {unfolded.name(home)}, {size}: {budget} = {plan.unspent()} left"
}

fn entry(number: Int, stretch: Stretch, rivals: Set<Cell>) -> Text {
  sign = if is_within_reach(stretch.cells, rivals) { "!" } else { ":" }
  growth = if stretch.growth > 0 { " ={stretch.growth}" } else { "" }
  "{number}".pad_start(2) + "{sign} {stretch.cells.map(unfolded.name).join(" ")}{growth}"
}

fn in_columns(entries: [Text]) -> List<Text> {
  entries.chunks(entries_per_line).map(row => {
    "  " + row.map(entry => entry.pad_end(entry_width)).join(" ").trim_end()
  })
}
