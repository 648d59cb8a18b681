// The program's promise: any backup, with the lines that follow it, gives back every quantity.
//
// A claim can't make calls that edit, so the restore is acted out here, on the real Rebuild. The
// program never runs this. It's here to be proved.
import ./inputs { Input }
import ./lines { Line, Typed }
import ./rebuild { Rebuild, Waivers }
import ./stock { Movement }
import ./storeroom { Storeroom }

// Restores the storeroom that was `lost`. She first types `first_tries`, which may be any lines in
// any order, with any slips that the check catches, and any spare lines or marks of lost lines.
// Then she types all the lines that haven't been accepted.
pub fn restore(backup: Storeroom, lost: Storeroom, first_tries: [Input]) -> Storeroom? {
  proved require lost.follows(backup)
  claim result is some(restored)
    and restored.lines == lost.lines
    and restored.closing == lost.closing
    and restored.stock == if lost.lines == backup.lines { backup.stock } else { lost.closing.stock }

  // Once the day is closed, no backup brings back a movement that was canceled out or taken back.
  claim if lost.accounts_for(backup) and not lost.needs_entry() { result?.stock == lost.stock }

  // She only has to give up lines if she miscopies a label, so that it goes past her last line.
  may_give_up = first_tries.any(input => overshoots(input, lost))

  var rebuild = Rebuild(backup)
  for input in first_tries {
    // No mistake takes the restore off its course.
    invariant is_under_way(rebuild, backup, lost)
    invariant may_give_up or has_labels_within(rebuild, lost)

    if input is :ordinary(typed) and escapes_check(typed, rebuild, lost) { continue }
    type_in(edit rebuild, input, backup, lost)
  }

  for number in rebuild.next_to_confirm_or_accept()..lost.lines.size + 1 {
    invariant is_under_way(rebuild, backup, lost)
    invariant may_give_up or has_labels_within(rebuild, lost)
    invariant number <= rebuild.next_to_accept()

    type_in(edit rebuild, :ordinary(lost.lines[number - 1].as_typed()), backup, lost)
  }

  // If the backup already had every line, she's asked for the last of them.
  if rebuild.last_typed < lost.lines.size {
    type_in(edit rebuild, :ordinary(lost.lines[lost.lines.size - 1].as_typed()), backup, lost)
  }

  rebuild.finish(lost.lines.size, Waivers { give_up: may_give_up }) catch _ { return none }
}

fn overshoots(input: Input, lost: Storeroom) -> Bool {
  input is :spare(typed) and typed.label.last > lost.lines.size
}

spec fn has_labels_within(rebuild: Rebuild, lost: Storeroom) -> Bool {
  every label, _ in rebuild.spares { label.last <= lost.lines.size }
}

// Restores from any backup at all, even one that doesn't belong with this notebook. She types any
// of the notebook's lines, or none of them, and then gives the number of its last one.
pub fn restore_from_any(backup: Storeroom, notebook: [Line], picked: [Int]) -> Storeroom? {
  proved require every at, line in notebook { line.number == at + 1 }

  // She never carries on with a storeroom whose line of that number is a different one.
  claim if result is some(restored) and notebook.last() is some(last) { restored.lines.has(last) }

  var rebuild = Rebuild(backup)
  for at in picked {
    invariant if rebuild.last_typed > 0 {
      notebook.get(rebuild.last_typed - 1) == rebuild.storeroom.lines[rebuild.last_typed - 1]
    }

    line = notebook.get(at) else continue
    _ = rebuild.accept(line.as_typed()) catch _ { continue }
  }

  rebuild.finish(notebook.size) catch _ { return none }
}

// She records any movements, and then takes back those that weren't refused.
pub fn record_and_undo(before: Storeroom, movements: [Movement]) -> Storeroom {
  proved require before.adds_up()
  claim result.stock == before.stock and result.movements == before.movements
  claim never panics

  var room = before
  for movement in movements {
    room.record(movement) catch _ { continue }
  }

  while room.movements.size > before.movements.size {
    invariant has_only_moved_on(room, before)

    _ = room.undo()
  }

  room
}

spec fn has_only_moved_on(room: Storeroom, before: Storeroom) -> Bool {
  room.adds_up() and room.movements.starts_with(before.movements) and room.closing == before.closing
}

// Whether this passes its check, though it isn't a line of the notebook.
fn escapes_check(typed: Typed, rebuild: Rebuild, lost: Storeroom) -> Bool {
  typed.line() is some(line)
    and line.passes(rebuild.storeroom.closing.chain)
    and not lost.lines.has(line)
}

// The restore has some of the notebook's entries, and perhaps the start of the next one.
spec fn is_under_way(rebuild: Rebuild, backup: Storeroom, lost: Storeroom) -> Bool {
  room = rebuild.storeroom
  lost.follows(room)
    and rebuild.known_lines().is_prefix_of(lost.lines)
    and rebuild.is_within_entry()
    and room.lines.size >= backup.lines.size
    and 0 <= rebuild.last_typed <= room.lines.size
    and not room.waiting.any(waiting => waiting == rebuild.last_typed)
    and room.stock
      == if room.lines.size == backup.lines.size { backup.stock } else { room.closing.stock }
}

// This is `Rebuild.replay`, except that it stops short of a held or rebuilt line that escapes its
// check.
fn type_in(edit rebuild: Rebuild, input: Input, backup: Storeroom, lost: Storeroom) {
  proved require is_under_way(rebuild, backup, lost)
  proved require if input is :ordinary(typed) { not escapes_check(typed, rebuild, lost) }
  claim is_under_way(rebuild, backup, lost)
  claim if has_labels_within(old rebuild, lost) and not overshoots(input, lost) {
    has_labels_within(rebuild, lost)
  }

  claim rebuild.next_to_accept() >= (old rebuild).next_to_accept()
  claim if input is :ordinary(typed)
      and typed.number <= (old rebuild).next_to_accept()
      and typed.line() is some(line)
      and lost.lines.has(line) {
    typed.number < rebuild.next_to_accept()
      and not rebuild.storeroom.waiting.has(typed.number)
      and (typed.number > rebuild.storeroom.lines.size or typed.number <= rebuild.last_typed)
  }

  _ = rebuild.enter(input) catch _ { return }
  spec entered = rebuild
  while rebuild.next_in_turn() is some(line) and not escapes_check(line.as_typed(), rebuild, lost) {
    invariant is_under_way(rebuild, backup, lost) and has_gone_on(rebuild, entered)

    take_turn(edit rebuild, line, backup, lost)
  }
}

spec fn has_gone_on(rebuild: Rebuild, before: Rebuild) -> Bool {
  rebuild.next_to_accept() >= before.next_to_accept()
    and identical(rebuild.spares, before.spares)
    and rebuild.last_typed >= before.last_typed
    and (rebuild.storeroom.lines.size == before.storeroom.lines.size
      or rebuild.last_typed == rebuild.storeroom.lines.size)
    and every number in rebuild.storeroom.waiting { before.storeroom.waiting.has(number) }
}

fn take_turn(edit rebuild: Rebuild, line: Line, backup: Storeroom, lost: Storeroom) {
  proved require is_under_way(rebuild, backup, lost) and line.number == rebuild.next_to_accept()
  proved require not escapes_check(line.as_typed(), rebuild, lost)
  claim is_under_way(rebuild, backup, lost) and has_gone_on(rebuild, old rebuild)

  _ = rebuild.check_in_turn(line)
}
