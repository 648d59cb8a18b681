// The command that takes the notebook's lines into a restore.
import io
import ./advice
import ./disk
import ./inputs { Input }
import ./keyboard
import ./lines { LineNumber, Typed }
import ./rebuild { Event, Fault, Rebuild }
import ./slips

// Each line is saved before it's answered, so this can be stopped at any moment and run again.
pub fn replay(folder: Path) {
  claim before announce(_, _) { last disk.change_rebuild returned _ }

  var rebuild = disk.load_rebuild(folder), input = io.stdin()
  if keyboard.is_person() {
    keyboard.say(
      "Type each line with its number, and ? where you can't read it. An empty line stops.\n"
        + "If a line is gone, type its number and `lost`. Spare lines may come at any time."
    )
  }

  // Marking one of the backup's lines as lost changes nothing, but she can't be kept at its prompt.
  var past_torn = 1

  // Piped lines may have a correction further on, for a line that can't be rebuilt or for a slip
  // that an earlier run held. So those only stop them once they end.
  var put_off: Text? = none, last_failed: LineNumber? = none, given = Set<LineNumber>()
  while keyboard.next_line(edit input, "{max(rebuild.number_to_ask_for(), past_torn)}")
      is some(entered) {
    var events = List<Event>()
    rebuild = disk.change_rebuild(
      folder,
      (edit saved) => events = saved.replay(entered),
    ) catch Fault(fault) {
      keyboard.flag(explain(fault, entered, disk.load_rebuild(folder)))
      continue
    }

    for event in events { announce(event, rebuild) }
    if entered is :lost(typed) and typed.number <= rebuild.storeroom.lines.size {
      past_torn = max(past_torn, typed.number + 1)
    }

    if entered is :ordinary(typed) | :lost(typed) { given.add(typed.number) }
    if events.last() is some(:failed(_, held)) {
      if given.has(held.number) { keyboard.stop_if_piped() }
      last_failed = held.number
    }

    put_off = why_not_rebuilt(rebuild)
    if keyboard.is_person() and put_off.take() is some(why) { keyboard.say(why) }
  }

  if put_off is some(why) { keyboard.flag(why) }
  if last_failed is some(number) and not given.has(number) { keyboard.stop_if_piped() }
  keyboard.say(advice.next_steps(rebuild))
}

// `rebuild` is as the last event left it. Only that one can be a failure or a dropped entry.
fn announce(event: Event, rebuild: Rebuild) {
  match event {
    :checked(number, :already_known, _) =>
      keyboard.say("Line {number} is already here, and isn't counted again.")
    :checked(number, :entry_goes_on, _) =>
      keyboard.say("Line {number} is right. Its entry goes on.")
    :checked(number, :entry_applied, date) =>
      keyboard.say("Line {number} is right. The stock is back to the closing on {date}.")
    :checked(number, :entry_dropped, _) => keyboard.flag(
      "Line {number} doesn't agree with the rest of its entry, so none of that is counted. "
        + "Type it again from line {rebuild.next_number()}."
    )
    :marked_lost(number) => keyboard.say("Line {number} is lost.")
    :held(entered) => keyboard.say("{entered.title()} is held.")
    :rebuilt(line) =>
      keyboard.say("Line {line.number} is rebuilt. Write it in the notebook:\n  {line}")
    :failed(fault, typed) => keyboard.say(explain(fault, :ordinary(typed), rebuild))
  }
}

// Any spare line that's still usable has been tried, and gave a line that fails its check.
fn why_not_rebuilt(rebuild: Rebuild) -> Text? {
  lost = rebuild.next_number()
  complaints = rebuild.usable_spares().map(spare => {
    held = spare.label.numbers().filter(number => number > lost).map(number => "{number}, ")
    "Line {lost} can't be rebuilt. Check these: {held.join("")}{spare.label}"
  })

  if complaints.is_empty() { none } else { complaints.join("\n") }
}

fn explain(fault: Fault, entered: Input, rebuild: Rebuild) -> Text {
  if entered is :ordinary(typed) and likely_slip(typed, rebuild) is some(likely) {
    return "Line {typed.number} fails its check. Most likely {likely.slip.description}.\n"
      + "If this could be what was meant, correct the notebook and type it in:\n"
      + slips.point_out(likely.line, typed)
  }

  match fault {
    :skips_ahead =>
      "Line {rebuild.first_missing()} is missing: that was {entered.title().lower_ascii()}."
    :differs_from(line) => {
      :ordinary(typed) = entered else panic("only an ordinary line is compared")
      "There is already a different line {line.number}. If it's only a slip, correct the notebook "
        + "and type it in:\n{slips.point_out(line, typed)}\n"
        + "Otherwise the backup is from another notebook, or has a line that was later given up. "
        + "In that last case, begin again with `{advice.restore_up_to(line.number - 1)}`."
    }
    :fails_check => {
      complaint =
        "{entered.title()} fails its check, and no single slip explains it. Compare every "
          + "character, and make sure that it's the right line of the right notebook."

      // Every new line fails its check if the backup has lines that aren't the notebook's.
      last = rebuild.storeroom.lines.size
      if rebuild.last_typed == last { return complaint }
      "{complaint}\n{advice.how_to_check_backup(last, :after_failed_check)}"
    }
    :unreadable => "{entered.title()} can't be held with a character that can't be read."
    :wrong_size => "{entered.title()} can't be held: it has too many characters, or too few."
  }
}

fn likely_slip(typed: Typed, rebuild: Rebuild) -> slips.Guess? {
  // She may mean the next line, or be repeating one of its entry.
  chain = rebuild.storeroom.closing.chain
  is_repeat = rebuild.unfinished.any(line => line.number == typed.number)
  slips.guess(typed, rebuild.next_number(), chain)
    else if is_repeat { slips.guess(typed, typed.number, chain) } else { none }
}
