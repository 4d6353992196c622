// Previews on boulders that are set up by hand.
import ./command
import ./helpers { cell_named, marks_on, patch }
import ./unfolded
import ./fusion

const ann = ClientId(1)
const bob = ClientId(2)

fn room_with(colonies: [Colony]) -> Room {
  now = Clock.monotonic()
  var room = Room(1m, Address(1), 0, now)
  room.join(ann, "ann", "ann's key", now) catch _ { panic("the room is empty") }
  room.join(bob, "bob", "bob's key", now) catch _ { panic("the room has space") }
  room.begin_decade(Game(colonies), now)
  _ = room.take_mail()
  room
}

// Returns what the client is told.
fn Room.send(edit self, client: ClientId, line: Str) -> Text {
  {
    match command.parse(line) {
      :preview(trial) => return @preview(client, trial)
      :move(move) => @play(client, move, Clock.monotonic())
      else => panic("that isn't for a room")
    }
  } catch refusal {
    return "Sorry, {refusal.explanation()}"
  }

  @take_mail().filter(letter => letter.to == client).map(letter => letter.text).join("\n")
}

// The numbers of the client's stretches that are just this cell.
fn Room.stretches_at(self, client: ClientId, name: Str) -> List<Int> {
  game = @game else panic("the game has begun")
  stretches = game.plans_of(@player(client)).flat_map(plan => plan.stretches)
  List
    .filled_by(stretches.size, index => index + 1)
    .filter(number => stretches[number - 1].cells == [cell_named(name)])
}

// The cells that have one of these marks on a printed map.
fn marked(marks: Str, printed: Str) -> Text {
  helpers.names_of(marks_on(printed)
    .filter_map((cell, mark) => if marks.has(mark) { cell } else { none }))
}

// What's under the map, apart from the key.
fn under_map(printed: Str) -> Text {
  var lines = printed.lines()
  expect lines.remove(24) == "+ new, ! contestable, * crumbles, ? may crumble, - a rival's crumbles"
  lines[23..].join("\n")
}

fn spores_with_a_plan() -> Room {
  var room = room_with(
    "i6 i13 v10".words().map(name => patch(name))
      + "c8 s8 n12".words().map(name => patch(name, owner: 1))
  )
  _ = room.send(ann, "grow 1 4 5")
  room
}

test "a preview shows new cells, and the colonies that they'd make" {
  var room = spores_with_a_plan()
  shown = room.send(ann, "preview")
  expect marked("+", shown) == "i5 i7 i12"
  expect (marked("A", shown), marked("B", shown)) == ("i6 v10 i13", "c8 n12 s8")
  expect marked(".~", shown).words().count() == 216 - 9
  expect under_map(shown) == """
    Area: ann (A) 6, bob (B) 3
    If the others rest: 3 grown, 0 crumbled. You're sure of 6 cells.
    Colony at i5, 3 cells: 0 saved + 24 earned
    Colony at i12, 2 cells: 2 saved + 15 earned
    Colony at v10, 1 cell: 8 saved + 8 earned
    Worth: 1:+1 4:+1 5:+1
    """
}

test "a trial shows what `grow` would lead to, and leaves the plan alone" {
  var room = spores_with_a_plan()
  plan = room.send(ann, "plan")
  shown = room.send(ann, "preview 2 4=0")
  expect marked("+", shown) == "i5 h6 i12" and marked(".", shown).words().has("i7")
  expect under_map(shown) == """
    Area: ann (A) 6, bob (B) 3
    If the others rest: 3 grown, 0 crumbled. You're sure of 6 cells.
    Colony at i5, 3 cells: 0 saved + 24 earned
    Colony at i12, 2 cells: 2 saved + 15 earned
    Colony at v10, 1 cell: 8 saved + 8 earned
    Worth: 1:+1 2:+1 5:+1
    That was only a trial. Your plan is unchanged.
    """

  expect room.send(ann, "preview 2") == "Sorry, stretch 2's colony has only 0 for it."
  for orders in ["1 1", "99", "1=5", "auto"] {
    refused = room.send(ann, "preview {orders}")
    expect refused.starts_with("Sorry, ") and refused == room.send(ann, "grow {orders}")
  }

  expect room.send(ann, "plan") == plan
}

// A patch in which i6 and i8, if it has them, are old.
fn ring(names: Str, owner: Player = 0) -> Colony {
  var colony = patch(names, owner)
  for cell, edit age in colony.crust {
    if unfolded.name(cell) is "i6" | "i8" { age = 3 }
  }

  colony
}

test "a preview shows what a player's own growth would close in" {
  var room = room_with([ring("i5 h6 i6 j6 g7 h7 j7 k7 h8 i8 j8 i9"), patch("v10", owner: 1)])
  idle = room.send(ann, "preview")
  expect marked("a", idle) == "i6 i8"
  expect under_map(idle) == """
    Area: ann (A) 12, bob (B) 1
    If the others rest: 0 grown, 0 crumbled. You're sure of 12 cells.
    Colony at i5, 12 cells: 72 saved + 72 earned
    """

  stretch = room.stretches_at(ann, "i7")[0]
  _ = room.send(ann, "grow {stretch}=6")
  shown = room.send(ann, "preview")
  expect (marked("+", shown), marked("*", shown)) == ("i7", "i6 i8")
  expect under_map(shown) == """
    Area: ann (A) 11, bob (B) 1
    If the others rest: 1 grown, 2 crumbled. You're sure of 11 cells.
    Colony at h6, 9 cells: 54 saved + 60 earned
    Colony at i5, 1 cell: 6 saved + 12 earned
    Colony at i9, 1 cell: 6 saved + 12 earned
    Worth: {stretch}:-1
    """

  _ = room.send(bob, "rest")
  expect colony_lines(room.send(ann, "done")) == colony_lines(shown)
}

// Each colony's line, up to what it has planned.
fn colony_lines(printed: Str) -> List<Text> {
  printed.lines().filter(line => line.starts_with("Colony at ")).map(line => line.cut_text(" - ").0)
}

fn shared_ring() -> Room {
  room_with([ring("h6 j6 g7 h7 j7 k7 h8 i8 j8 i9"), ring("i5 i6", owner: 1)])
}

test "a preview shows what a rival could contest or close in, and what they'd lose" {
  var room = shared_ring()
  idle = room.send(ann, "preview")
  expect (marked("?", idle), marked("b", idle)) == ("i8", "i6")
  expect under_map(idle).starts_with("""
    Area: ann (A) 10, bob (B) 2
    If the others rest: 0 grown, 0 crumbled. You're sure of 9 cells.
    """)

  stretch = room.stretches_at(ann, "i7")[0]
  _ = room.send(ann, "grow {stretch}=6")
  shown = room.send(ann, "preview")
  expect (marked("!", shown), marked("*", shown), marked("-", shown)) == ("i7", "i8", "i6")
  expect under_map(shown) == """
    Area: ann (A) 10, bob (B) 1
    If the others rest: 1 grown, 1 crumbled. You're sure of 9 cells.
    Colony at h6, 9 cells: 49 saved + 60 earned
    Colony at i9, 1 cell: 5 saved + 12 earned
    Worth: {stretch}:0
    """
}

test "a rival's plan doesn't show in a preview, and takes no cell that was sure" {
  (force, kept) = each((7, "h6 j6 g7 h7 j7 k7 h8 j8 i9"), (6, "h6 j6 g7 h7 j7 k7 h8 i8 j8 i9"))
  var room = shared_ring()
  _ = room.send(ann, "grow {room.stretches_at(ann, "i7")[0]}=6")
  shown = room.send(ann, "preview")
  expect marked("+Aa", shown) == "h6 j6 g7 h7 j7 k7 h8 j8 i9"

  expect room.send(bob, "grow {room.stretches_at(bob, "i7")[0]}={force}")
    .contains(" {force} planned")
  expect room.send(ann, "preview") == shown
  expect room.send(bob, "done") == "bob is done."
  expect room.send(ann, "preview") == shown
  _ = room.send(ann, "done")
  expect marked("Aa", room.map() else panic("the game has begun")) == kept
}

test "a preview fuses colonies across an edge, and spares a lone cell that's closed in" {
  var room = room_with(
    [patch("x9"), patch("b9"), patch("i3", age: 3)]
      + "i2 h3 j3 i4".words().map(name => patch(name, owner: 1))
  )
  stretches = room.stretches_at(ann, "a9")
  _ = room.send(ann, "grow {stretches[0]}=6 {stretches[1]}=6")
  shown = room.send(ann, "preview")
  expect (marked("+", shown), marked("a", shown)) == ("a9", "i3")
  expect under_map(shown) == """
    Area: ann (A) 4, bob (B) 4
    If the others rest: 1 grown, 0 crumbled. You're sure of 4 cells.
    Colony at a9, 3 cells: 8 saved + 21 earned
    Colony at i3, 1 cell: 0 saved + 0 earned
    Worth: {stretches[0]}:0 {stretches[1]}:0
    """
}

test "a preview ages lichen as the decade would" {
  var room = room_with([patch("i9", age: 2), patch("u9", owner: 1, age: 4)])
  shown = room.send(ann, "preview")
  expect marked("ab", shown) == "i9 u9" and shown.contains("You're sure of 1 cell.\n")
}

test "the last decade's preview lists no colonies, and worths go eight to a line" {
  var room = spores_with_a_plan()
  for _ in 1..10 {
    expect colony_lines(room.send(ann, "preview")).size == 3
    _ = room.send(ann, "rest") + room.send(bob, "rest")
  }

  _ = room.send(ann, "grow 1 2 3 4 5 6 7 9 10")  // The first four close i6 in.
  expect under_map(room.send(ann, "preview")) == """
    Area: ann (A) 11, bob (B) 3
    If the others rest: 9 grown, 1 crumbled. You're sure of 11 cells.
    Worth: 1:0 2:0 3:0 4:0 5:+1 6:+1 7:+1 9:+1
    Worth: 10:+1
    """
}

test "a preview of hundreds of stretches keeps its lines under 80 columns" {
  specks = boulder.cells
    .filter(cell => (cell.row + cell.column) % 2 == 0)
    .map(cell => Colony { ..Colony.of_one_cell(0, cell, 5), saved: 100 })
  var room = room_with(fusion.fuse(specks))
  _ = room.send(ann, "auto")
  lines = room.send(ann, "preview").lines()
  expect lines.filter(line => line.starts_with("Worth: ")).sum(line => line.count(":") - 1) > 300
  expect lines.all(line => line.size < 80)
}
