// Lays the boulder out flat as a cross, and names each cell by its place there, such as h8.
import ./boulder { Cell, Face, Offset, side }

const cell_width = 3
const face_width = side * cell_width
const faces_across = 4
const faces_down = 3

// How many faces lie above this one on the map, and how many to its left.
table place(face: Face) -> (Int, Int) {
  :top   => (0, 1)
  :west  => (1, 0)
  :south => (1, 1)
  :east  => (1, 2)
  :north => (1, 3)
  :under => (2, 1)
}

fn face_at(down: Int, across: Int) -> Face? {
  Face.all.first_where(face => place(face) == (down, across))
}

fn column_letter(column: Int) -> Char { Char(u8('a') + u8(column)) }

pub fn name(cell: Cell) -> Text {
  (down, across) = place(cell.face)
  "{column_letter(across * side + cell.column)}{down * side + cell.row + 1}"
}

pub fn bare_mark(cell: Cell) -> Text {
  match cell.face.climate {
    :sunny => "."
    :damp => "~"
  }
}

// Draws the whole boulder in under 80 columns. A mark has up to three characters.
pub fn draw(mark: fn(Cell) -> Text) -> Text {
  letters = List.filled_by(faces_across, across => {
    List.filled_by(side, column => centered("{column_letter(across * side + column)}")).join("")
  })

  var lines: List<Text> = ["   " + letters.join(" ")]
  for down in 0..faces_down {
    lines.push(border_above(down))
    for row in 0..side { lines.push(draw_row(down, row, mark)) }
  }

  lines.push(border_above(faces_down))
  lines.map(line => line.trim_end()).join("\n")
}

fn centered(mark: Str) -> Text { mark.pad_start(cell_width - 1).pad_end(cell_width) }

fn draw_row(down: Int, row: Offset, mark: fn(Cell) -> Text) -> Text {
  panels = List.filled_by(faces_across, across => {
    face_at(down, across).map(face => {
      List.filled_by(side, column => centered(mark(Cell { face, row, column }))).join("")
    })
  })

  "{down * side + row + 1}".pad_start(2) + frame(panels, "|")
}

fn border_above(down: Int) -> Text {
  "  " + frame(List.filled_by(faces_across, across => border_panel(down, across)), "+")
}

fn border_panel(down: Int, across: Int) -> Text? {
  if face_at(down, across) is some(face) {
    return "- {face.name}, {face.climate.name} ".pad_end(face_width, '-')
  }

  face_at(down - 1, across).map(_ => "-".repeat(face_width))
}

// Sets panels side by side with a post at both ends of each, and leaves a gap for a missing one.
fn frame(panels: [Text?], post: Str) -> Text {
  var line = "", follows_panel = false
  for panel in panels {
    line.add(if follows_panel or panel is not none { post } else { " " })
    line.add(panel else " ".repeat(face_width))
    follows_panel = panel is not none
  }

  if follows_panel { line.add(post) }
  line
}
