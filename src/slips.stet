// Points to where a line was miscopied.
import ./lines { Line, Typed, group_size }

// Returns the positions in `right` to look at. If a character was dropped or added, all that
// follows it is out of step, so only the stretch between the matching start and the matching end
// counts.
fn differences(right: Line, typed: Typed) -> List<Int> {
  (wanted, got) = (right.symbols, typed.marks)
  if wanted.size == got.size {
    return List.filled_by(wanted.size, at => at).filter(at => got[at] != wanted[at])
  }

  shared = min(wanted.size, got.size)
  var start = 0, tail = 0
  while start < shared and got[start] == wanted[start] { start += 1 }
  while start + tail < shared and got[got.size - 1 - tail] == wanted[wanted.size - 1 - tail] {
    tail += 1
  }

  // An added character has no position of its own, so its neighbor stands for it.
  if start + tail == wanted.size { return [min(start, wanted.size - 1)] }
  List.filled_by(wanted.size - tail - start, at => start + at)
}

// Returns the right line, and below it a row of pointers to where `typed` differs.
pub fn point_out(right: Line, typed: Typed) -> Text {
  var pointers = ""
  margin = "{right.number}: ".size
  for position in differences(right, typed) {
    pointers = pointers.pad_end(margin + position + position / group_size) + "^"
  }

  "  {right}\n  {pointers}"
}
