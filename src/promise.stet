// The program's three promises, each followed by its own helpers:
// - `restore`: any backup, with the lines that follow it, gives back every quantity.
// - `restore_from_any`: no restore ends on a line that differs from the notebook's last.
// - `record_and_undo`: taking movements back leaves the stock as it was before them.
//
// A claim can't make calls that edit, so each is acted out here, on the real Rebuild or Storeroom.
// The program never runs this. It's here to be proved.
import ./inputs { Input }
import ./lines { Line, Typed }
import ./rebuild { Rebuild, Waivers }
import ./stock { Movement }
import ./storeroom { Storeroom }

// Restores `original`, the storeroom whose files are gone, from a backup of it and its lines. She
// first types `first_tries`, which may be any lines in any order, with any slips that the check
// catches, and any spare lines or marks of lost lines. Then she types all the lines that haven't
// been accepted.
pub fn restore(backup: Storeroom, original: Storeroom, first_tries: [Input]) -> Storeroom? {
  proved require original.follows(backup)
  claim result is some(restored)
    and restored.lines == original.lines
    and restored.closing == original.closing
    and restored.stock
      == if original.lines == backup.lines { backup.stock } else { original.closing.stock }

  // Once the day is closed, no backup brings back a movement that was canceled out or taken back.
  claim if original.accounts_for(backup) and not original.needs_entry() {
    result?.stock == original.stock
  }

  // She only has to give up lines if she miscopies a label, so that it goes past her last line.
  may_give_up = first_tries.any(input => overshoots(input, original))

  var rebuild = Rebuild(backup)
  for input in first_tries {
    // No mistake takes the restore off its course.
    invariant is_under_way(rebuild, backup, original)
    invariant may_give_up or has_labels_within(rebuild, original)

    if input is :ordinary(typed) and escapes_check(typed, rebuild, original) { continue }
    type_in(edit rebuild, input, backup, original)
  }

  for number in rebuild.next_to_confirm_or_accept()..original.lines.size + 1 {
    invariant is_under_way(rebuild, backup, original)
    invariant may_give_up or has_labels_within(rebuild, original)
    invariant number <= rebuild.next_to_accept()

    type_in(edit rebuild, :ordinary(original.lines[number - 1].as_typed()), backup, original)
  }

  // If the backup already had every line, she's asked for the last of them.
  if rebuild.last_typed < original.lines.size {
    type_in(
      edit rebuild,
      :ordinary(original.lines[original.lines.size - 1].as_typed()),
      backup,
      original,
    )
  }

  rebuild.finish(original.lines.size, Waivers { give_up: may_give_up }) catch _ { return none }
}

// Whether this is a spare line whose label goes past the notebook's last line.
fn overshoots(input: Input, original: Storeroom) -> Bool {
  input is :spare(typed) and typed.label.last > original.lines.size
}

spec fn has_labels_within(rebuild: Rebuild, original: Storeroom) -> Bool {
  every label, _ in rebuild.spares { label.last <= original.lines.size }
}

// Whether this passes its check, though it isn't a line of the notebook.
fn escapes_check(typed: Typed, rebuild: Rebuild, original: Storeroom) -> Bool {
  typed.line() is some(line)
    and line.passes(rebuild.storeroom.closing.chain)
    and not original.lines.has(line)
}

// The restore has some of the notebook's entries, and perhaps the start of the next one.
spec fn is_under_way(rebuild: Rebuild, backup: Storeroom, original: Storeroom) -> Bool {
  room = rebuild.storeroom
  original.follows(room)
    and rebuild.known_lines().is_prefix_of(original.lines)
    and rebuild.is_within_entry()
    and room.lines.size >= backup.lines.size
    and 0 <= rebuild.last_typed <= room.lines.size
    and not room.waiting.any(waiting => waiting == rebuild.last_typed)
    and room.stock
      == if room.lines.size == backup.lines.size { backup.stock } else { room.closing.stock }
}

// This is `Rebuild.replay`, except that it stops short of a held or rebuilt line that escapes its
// check.
fn type_in(edit rebuild: Rebuild, input: Input, backup: Storeroom, original: Storeroom) {
  proved require is_under_way(rebuild, backup, original)
  proved require if input is :ordinary(typed) { not escapes_check(typed, rebuild, original) }
  claim is_under_way(rebuild, backup, original)
  claim if has_labels_within(old rebuild, original) and not overshoots(input, original) {
    has_labels_within(rebuild, original)
  }

  claim rebuild.next_to_accept() >= (old rebuild).next_to_accept()
  claim if input is :ordinary(typed)
      and typed.number <= (old rebuild).next_to_accept()
      and typed.line() is some(line)
      and original.lines.has(line) {
    typed.number < rebuild.next_to_accept()
      and not rebuild.storeroom.waiting.has(typed.number)
      and (typed.number > rebuild.storeroom.lines.size or typed.number <= rebuild.last_typed)
  }

  _ = rebuild.enter(input) catch _ { return }
  spec entered = rebuild
  while rebuild.next_in_turn() is some(line)
      and not escapes_check(line.as_typed(), rebuild, original) {
    invariant is_under_way(rebuild, backup, original) and has_gone_on(rebuild, entered)

    take_turn(edit rebuild, line, backup, original)
  }
}

// The restore has kept its spare lines, and all that she had typed or confirmed still counts.
spec fn has_gone_on(rebuild: Rebuild, before: Rebuild) -> Bool {
  rebuild.next_to_accept() >= before.next_to_accept()
    and identical(rebuild.spares, before.spares)
    and rebuild.last_typed >= before.last_typed
    and (rebuild.storeroom.lines.size == before.storeroom.lines.size
      or rebuild.last_typed == rebuild.storeroom.lines.size)
    and every number in rebuild.storeroom.waiting { before.storeroom.waiting.has(number) }
}

fn take_turn(edit rebuild: Rebuild, line: Line, backup: Storeroom, original: Storeroom) {
  proved require is_under_way(rebuild, backup, original) and line.number == rebuild.next_to_accept()
  proved require not escapes_check(line.as_typed(), rebuild, original)
  claim is_under_way(rebuild, backup, original) and has_gone_on(rebuild, old rebuild)

  _ = rebuild.check_in_turn(line)
}

// Restores from any backup at all, even one that doesn't belong with this notebook. She types any
// of the notebook's lines, or none of them, and then gives the number of its last one.
pub fn restore_from_any(backup: Storeroom, notebook: [Line], picked: [Int]) -> Storeroom? {
  proved require every at, line in notebook { line.number == at + 1 }

  // She never carries on with a storeroom whose line of that number is a different one.
  claim if result is some(restored) and notebook.last() is some(last) { restored.lines.has(last) }

  var rebuild = Rebuild(backup)
  for at in picked {
    invariant if rebuild.last_typed > 0 {
      notebook.get(rebuild.last_typed - 1) == rebuild.storeroom.lines[rebuild.last_typed - 1]
    }

    line = notebook.get(at) else continue
    _ = rebuild.accept(line.as_typed()) catch _ { continue }
  }

  rebuild.finish(notebook.size) catch _ { return none }
}

// She records any movements, and then takes back those that weren't refused.
pub fn record_and_undo(before: Storeroom, movements: [Movement]) -> Storeroom {
  proved require before.adds_up()
  claim result.stock == before.stock and result.movements == before.movements
  claim never panics

  var room = before
  for movement in movements {
    room.record(movement) catch _ { continue }
  }

  while room.movements.size > before.movements.size {
    invariant has_only_moved_on(room, before)

    _ = room.undo()
  }

  room
}

spec fn has_only_moved_on(room: Storeroom, before: Storeroom) -> Bool {
  room.adds_up() and room.movements.starts_with(before.movements) and room.closing == before.closing
}
