// The program's promise: any backup, with the lines that follow it, gives back every quantity.
//
// A claim can't make calls that edit, so the restore is acted out here, on the real Rebuild. The
// program never runs this. It's here to be proved.
import ./entries
import ./lines { Line, Typed }
import ./rebuild { Rebuild }
import ./storeroom { Storeroom }

// Restores the storeroom that was `lost`. She first types `first_tries`, which may be any lines in
// any order, with any slips that the check catches. Then she types the rest as she's asked to.
pub fn restore(backup: Storeroom, lost: Storeroom, first_tries: [Typed]) -> Storeroom? {
  proved require lost.follows(backup)
  claim result is some(restored)
    and restored.lines == lost.lines
    and restored.closing == lost.closing
    and restored.stock == if lost.lines == backup.lines { backup.stock } else { lost.closing.stock }

  var rebuild = Rebuild(backup)
  for typed in first_tries {
    // No mistake takes the restore off its course.
    invariant is_under_way(rebuild, backup, lost)

    if not escapes_check(typed, rebuild, lost) { type_in(edit rebuild, typed, backup, lost) }
  }

  for number in rebuild.first_unchecked()..lost.lines.size + 1 {
    invariant is_under_way(rebuild, backup, lost)
    invariant number <= rebuild.next_number()
    invariant not rebuild.storeroom.waiting.any(waiting => waiting == number - 1)

    type_in(edit rebuild, lost.lines[number - 1].as_typed(), backup, lost)
  }

  // If the backup already had every line, she's asked for the last of them.
  if rebuild.last_typed < lost.lines.size {
    type_in(edit rebuild, lost.lines[lost.lines.size - 1].as_typed(), backup, lost)
  }

  rebuild.finish(lost.lines.size)
}

// Restores from any backup at all, even one that doesn't belong with this notebook. She types any
// of the notebook's lines, or none of them, and then gives the number of its last one.
pub fn restore_from_any(backup: Storeroom, notebook: [Line], picked: [Int]) -> Storeroom? {
  proved require every at, line in notebook { line.number == at + 1 }

  // She never carries on with a storeroom whose line of that number is a different one.
  claim if result is some(restored) and notebook.last() is some(last) { restored.lines.has(last) }

  var rebuild = Rebuild(backup)
  for at in picked {
    invariant if rebuild.last_typed > 0 {
      notebook.get(rebuild.last_typed - 1) == rebuild.storeroom.lines[rebuild.last_typed - 1]
    }

    line = notebook.get(at) else continue
    _ = rebuild.accept(line.as_typed()) catch _ { continue }
  }

  rebuild.finish(notebook.size)
}

// Whether this passes its check, though it isn't a line of the notebook.
fn escapes_check(typed: Typed, rebuild: Rebuild, lost: Storeroom) -> Bool {
  typed.line() is some(line)
    and line.passes(rebuild.storeroom.closing.chain)
    and not lost.lines.has(line)
}

// The restore has some of the notebook's entries, and perhaps the start of the next one.
spec fn is_under_way(rebuild: Rebuild, backup: Storeroom, lost: Storeroom) -> Bool {
  room = rebuild.storeroom
  lost.follows(room)
    and rebuild.known_lines().is_prefix_of(lost.lines)
    and (rebuild.unfinished.is_empty()
      or (entries.line_count(rebuild.unfinished[0]) is some(count)
        and rebuild.unfinished.size < count))
    and room.lines.size >= backup.lines.size
    and 0 <= rebuild.last_typed <= room.lines.size
    and room.stock
      == if room.lines.size == backup.lines.size { backup.stock } else { room.closing.stock }
}

fn type_in(edit rebuild: Rebuild, typed: Typed, backup: Storeroom, lost: Storeroom) {
  proved require is_under_way(rebuild, backup, lost) and not escapes_check(typed, rebuild, lost)
  claim is_under_way(rebuild, backup, lost)
  claim rebuild.next_number() >= (old rebuild).next_number()
  claim if typed.number <= (old rebuild).next_number()
      and typed.line() is some(line)
      and lost.lines.has(line) {
    typed.number < rebuild.next_number()
      and not rebuild.storeroom.waiting.has(typed.number)
      and (typed.number > rebuild.storeroom.lines.size or typed.number <= rebuild.last_typed)
  }

  _ = rebuild.accept(typed) catch _ { return }
}
