// Puts a game into words and pictures. `names` always has the players' names, in seat order.
// Nothing here is given a whole Game, so it can't show a player anyone else's plan.
import ./boulder { Cell }
import ./colony { Colony, Player, area, is_within_reach, rival_cover }
import ./decade { Forces }
import ./decay
import ./game { View }
import ./numbering { Numbering, numbered_stretches }
import ./plan { Plan, Stretch }
import ./preview { Fate, Preview, Worth }
import ./unfolded

const entries_per_line = 3
const entry_width = 25
const worths_per_line = 8

pub fn letter(player: Player) -> Text { "ABCD"[player..player + 1] }

// ## What anyone may see

pub fn map(colonies: [Colony], names: [Text]) -> Text {
  unfolded.draw(cell => mark(colonies, cell)) + "\n" + areas(colonies, names)
}

fn mark(colonies: [Colony], cell: Cell) -> Text {
  for colony in colonies {
    age = colony.crust.get(cell) else continue
    capital = letter(colony.owner)
    return if decay.is_old(cell, age) { capital.lower_ascii() } else { capital }
  }

  unfolded.bare_mark(cell)
}

fn areas(colonies: [Colony], names: [Text]) -> Text {
  each = List.filled_by(
    names.size,
    player => "{names[player]} ({letter(player)}) {area(colonies, player)}",
  )
  "Area: {each.join(", ")}"
}

pub fn summary(
  before: [Colony],
  after: [Colony],
  pushed: Map<Cell, Forces>,
  names: [Text],
) -> Text {
  var lines: List<Text> = ["Ten years pass."]
  for player, name in names {
    grown = pushed.count((_, forces) => decade.winner(forces) == player)
    crumbled = area(before, player) + grown - area(after, player)
    colonies = after.count(colony => colony.owner == player).with_noun("colony", "colonies")
    lines.push("  {name}: {grown} grown, {crumbled} crumbled, now {colonies}")
  }

  contested = pushed.filter_map((cell, forces) => contest(cell, forces))
  if not contested.is_empty() { lines.append(["Contested cells:"] + in_columns(contested)) }
  lines.join("\n")
}

// Ranks the pushes into a cell, as in "h8: B9 > A6 = C6", if more than one player pushed.
fn contest(cell: Cell, forces: Forces) -> Text? {
  pushers = List.filled_by(forces.size, player => player).filter(player => forces[player] > 0)
  if pushers.size < 2 { return none }

  ranked = pushers.sorted_by(player => -forces[player])
  var text = "{unfolded.name(cell)}:"
  for place, player in ranked {
    if place > 0 {
      text.add(if forces[ranked[place - 1]] == forces[player] { " =" } else { " >" })
    }

    text.add(" {letter(player)}{forces[player]}")
  }

  text
}

pub fn ending(colonies: [Colony], names: [Text]) -> Text {
  map(colonies, names) + "\n" + verdict(colonies, names)
}

fn verdict(colonies: [Colony], names: [Text]) -> Text {
  players = List.filled_by(names.size, player => player)
  best = players.map(player => area(colonies, player)).max() else panic("a game has players")
  winners = players.filter(player => area(colonies, player) == best).map(player => names[player])
  verb = if winners.size == 1 { "wins" } else { "tie" }
  "The century is over. {winners.join(" and ")} {verb} with {best.with_noun("cell", "cells")}."
}

// ## What only one player may see

pub fn briefing(view: View, names: [Text]) -> Text { rim_map(view, names) + "\n" + plans(view) }

// The map, with the player's stretches on it. A cell that's in several shows the lowest number.
fn rim_map(view: View, names: [Text]) -> Text {
  stretches = numbered_stretches(view.plans)
  picture = unfolded.draw(cell => {
    lowest = stretches.first_where(each => each.stretch.cells.has(cell))
      else return mark(view.colonies, cell)
    "{lowest.number}"
  })

  picture + "\n" + areas(view.colonies, names)
}

pub fn plans(view: View) -> Text {
  rivals = rival_cover(view.colonies, view.player)
  numbering = Numbering(view.plans)
  var lines = List<Text>()
  for plan_index, plan in view.plans {
    entries = List.filled_by(
      plan.stretches.size,
      index => entry(numbering.number(plan_index, index), plan.stretches[index], rivals),
    )
    lines.append([heading(plan)] + in_columns(entries))
  }

  lines.join("\n")
}

fn heading(plan: Plan) -> Text {
  "{holdings(plan)} - {plan.spent()} planned = {plan.unspent()} left"
}

fn holdings(plan: Plan) -> Text {
  home = plan.colony.cells().min_by(cell => cell.index()) else panic("a colony has cells")
  size = plan.colony.crust.size.with_noun("cell", "cells")
  "Colony at {unfolded.name(home)}, {size}: {plan.colony.saved} saved + {plan.allowance} earned"
}

fn entry(number: Int, stretch: Stretch, rivals: Set<Cell>) -> Text {
  sign = if is_within_reach(stretch.cells, rivals) { "!" } else { ":" }
  growth = if stretch.growth > 0 { " ={stretch.growth}" } else { "" }
  "{number}".pad_start(2) + "{sign} {stretch.cells.map(unfolded.name).join(" ")}{growth}"
}

fn in_columns(entries: [Text]) -> List<Text> {
  entries.chunks(entries_per_line).map(row => {
    "  " + row.map(entry => entry.pad_end(entry_width)).join(" ").trim_end()
  })
}

// ## A player's preview

const preview_key = "+ new, ! contestable, * crumbles, ? may crumble, - a rival's crumbles"

table fate_mark(fate: Fate) -> Str? {
  :grows          => "+"
  :contestable    => "!"
  :stays          => none
  :may_crumble    => "?"
  :crumbles       => "*"
  :rival_crumbles => "-"
}

pub fn preview(outlook: Preview, names: [Text], is_trial: Bool) -> Text {
  colonies = outlook.next.colonies
  picture = unfolded.draw(cell => {
    if outlook.fates.get(cell) is some(fate) and fate_mark(fate) is some(shown) { return shown }
    mark(colonies, cell)
  })

  var lines: List<Text> = [picture, areas(colonies, names), preview_key, tally(outlook.fates)]
  if not outlook.ends_the_century { lines.append(outlook.next.plans.map(holdings)) }
  for row in outlook.worths.chunks(worths_per_line) {
    lines.push("Worth: " + row.map(worth_entry).join(" "))
  }

  if is_trial { lines.push("That was only a trial. Your plan is unchanged.") }
  lines.join("\n")
}

fn tally(fates: Map<Cell, Fate>) -> Text {
  grown = fates.count((_, fate) => fate is :grows | :contestable)
  crumbled = fates.count((_, fate) => fate is :crumbles)
  sure = fates.count((_, fate) => fate.is_sure()).with_noun("cell", "cells")
  "If the others rest: {grown} grown, {crumbled} crumbled. You're sure of {sure}."
}

fn worth_entry(worth: Worth) -> Text {
  sign = if worth.area > 0 { "+" } else { "" }
  "{worth.stretch}:{sign}{worth.area}"
}
