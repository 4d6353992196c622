// Cuts what a client sends into lines, however it arrives.
import ./command { max_line_size }

// This is enough to show that a line is too long, even once a CR has been taken off its end.
const max_kept = max_line_size + 2

pub type Lines { unfinished: List<u8> = [] } where unfinished.size <= max_kept

pub fn Lines.new() -> Lines { Lines {} }

// Returns the lines that the input completes, without their LF or CR LF. One that's too long may be
// cut short.
pub fn Lines.add(edit self, input: [u8]) -> List<List<u8>> {
  var whole = List<List<u8>>(), rest = input
  loop {
    (piece, after) = rest.cut('\n')
    @unfinished.extend(piece.first_items(max_kept - @unfinished.size))
    rest = after else return whole
    whole.push(@unfinished.strip_suffix("\r") else @unfinished[..])
    @unfinished.clear()
  }
}
