// The command that takes the notebook's lines into a restore.
import io
import ./advice
import ./disk
import ./inputs { Input, Unlabelled }
import ./keyboard
import ./lines { LineNumber, Typed }
import ./rebuild { Event, Fault, Rebuild }
import ./slips

// Each line is saved before it's answered, so this can be stopped at any moment and run again.
pub fn replay(folder: Path) {
  claim before announce(_, _) { last disk.change_rebuild returned _ }

  before = disk.load_rebuild(folder)
  after = if keyboard.is_person() {
    ask_for_lines(folder, before)
  } else {
    read_piped_lines(folder) else before
  }

  keyboard.say(advice.next_steps(after))
}

// A person can try a line again, so no mistake stops her. Returns the restore as she leaves it.
fn ask_for_lines(folder: Path, take before: Rebuild) -> Rebuild {
  keyboard.say(
    "Type each line with its number, and ? where you can't read it. An empty line stops.\n"
      + "If a line is gone, type its number and `lost`. Spare lines may come at any time."
  )

  var rebuild = before, input = io.stdin(), lowest_prompt = 1
  while keyboard.next_line(edit input, "{max(rebuild.next_to_ask_for(), lowest_prompt)}")
      is some(text) {
    taken = take_line(folder, text) else continue
    rebuild = take taken.rebuild
    if why_not_rebuilt(rebuild) is some(why) { keyboard.say(why) }

    // Marking a backup's line as lost changes nothing, but she can't be kept at its prompt.
    if taken.entered is :lost(typed) and typed.number <= rebuild.storeroom.lines.size {
      lowest_prompt = max(lowest_prompt, typed.number + 1)
    }
  }

  rebuild
}

// This alone decides when piped lines stop. A mistake in them does so at once. But they may have a
// correction further on for a slip that an earlier run held, or for a line that can't be rebuilt,
// so those wait until the end. Returns the restore as they leave it, or none if there are no lines.
fn read_piped_lines(folder: Path) -> Rebuild? {
  var latest: Rebuild? = none, input = io.stdin()
  var given = Set<LineNumber>(), earlier_slip: LineNumber? = none
  while keyboard.next_line(edit input) is some(text) {
    taken = take_line(folder, text) else fail keyboard.stopped()
    if taken.entered is :ordinary(typed) | :lost(typed) { given.add(typed.number) }
    match taken.last_event {
      :checked(_, :entry_dropped, _) => fail keyboard.stopped()
      :failed(_, held) if given.has(held.number) => fail keyboard.stopped()
      :failed(_, held) => earlier_slip = held.number
      else => {}
    }

    latest = take taken.rebuild
  }

  rebuild = try latest
  if why_not_rebuilt(rebuild) is some(why) {
    keyboard.say(why)
    fail keyboard.stopped()
  }

  if earlier_slip is some(number) and not given.has(number) { fail keyboard.stopped() }
  rebuild
}

// A line that the restore took, the last thing that came of it, and the restore as it was saved.
type Taken { entered: Input, last_event: Event, rebuild: Rebuild }

// Gives one line to the restore, and answers it. Returns none if it's refused.
fn take_line(folder: Path, text: Str) -> Taken? {
  entered = inputs.parse(text) catch Unlabelled(mistake) {
    keyboard.say(mistake.advice)
    return none
  }

  var events = List<Event>()
  rebuild = disk.change_rebuild(
    folder,
    (edit saved) => events = saved.replay(entered),
  ) catch Fault(fault) {
    keyboard.say(explain(fault, entered, disk.load_rebuild(folder)))
    return none
  }

  for event in events { announce(event, rebuild) }
  last_event = events.pop() else panic("a line that's taken has an event of its own")
  Taken { entered, last_event, rebuild }
}

// `rebuild` is as the last event left it. Only that one can be a failure or a dropped entry.
fn announce(event: Event, rebuild: Rebuild) {
  match event {
    :checked(number, :already_known, _) =>
      keyboard.say("Line {number} is already here, and isn't counted again.")
    :checked(number, :entry_goes_on, _) =>
      keyboard.say("Line {number} is right. Its entry goes on.")
    :checked(number, :entry_applied, date) =>
      keyboard.say("Line {number} is right. The stock is back to the closing on {date}.")
    :checked(number, :entry_dropped, _) => keyboard.say(
      "Line {number} doesn't agree with the rest of its entry, so none of that is counted. "
        + "Type it again from line {rebuild.next_to_accept()}."
    )
    :marked_lost(number) => keyboard.say("Line {number} is lost.")
    :held(entered) => keyboard.say("{entered.title()} is held.")
    :rebuilt(line) =>
      keyboard.say("Line {line.number} is rebuilt. Write it in the notebook:\n  {line}")
    :failed(fault, typed) => keyboard.say(explain(fault, :ordinary(typed), rebuild))
  }
}

// Any spare line that's still usable has been tried, and gave a line that fails its check.
fn why_not_rebuilt(rebuild: Rebuild) -> Text? {
  lost = rebuild.next_to_accept()
  complaints = rebuild.usable_spares().map(spare => {
    held = spare.label.numbers().filter(number => number > lost).map(number => "{number}, ")
    "Line {lost} can't be rebuilt. Check these: {held.join("")}{spare.label}"
  })

  if complaints.is_empty() { none } else { complaints.join("\n") }
}

fn explain(fault: Fault, entered: Input, rebuild: Rebuild) -> Text {
  if entered is :ordinary(typed) and likely_slip(typed, rebuild) is some(likely) {
    return "Line {typed.number} fails its check. Most likely {likely.slip.description}.\n"
      + "If this could be what was meant, correct the notebook and type it in:\n"
      + slips.point_out(:number(likely.line.number), likely.line.symbols, entered)
  }

  match fault {
    :skips_ahead =>
      "Line {rebuild.next_to_account_for()} is missing: that was {entered.title().lower_ascii()}."
    :differs_from(line) =>
      "There is already a different line {line.number}. If it's only a slip, correct the notebook "
        + "and type it in:\n{slips.point_out(:number(line.number), line.symbols, entered)}\n"
        + "Otherwise the backup is from another notebook, or has a line that was later given up. "
        + "In that last case, begin again with `{advice.restore_up_to(line.number - 1)}`."
    :fails_check => {
      complaint =
        "{entered.title()} fails its check, and no single slip explains it. Compare every "
          + "character, and make sure that it's the right line of the right notebook."

      // Every new line fails its check if the backup has lines that aren't the notebook's.
      last = rebuild.storeroom.lines.size
      if rebuild.last_typed == last { return complaint }
      "{complaint}\n{advice.how_to_check_backup(last, :after_failed_check)}"
    }
    :unreadable => "{entered.title()} can't be held with a character that can't be read."
    :wrong_size => "{entered.title()} can't be held: it has too many characters, or too few."
  }
}

fn likely_slip(typed: Typed, rebuild: Rebuild) -> slips.Guess? {
  // She may mean the next line, or be repeating one of its entry.
  chain = rebuild.storeroom.closing.chain
  is_repeat = rebuild.unfinished.any(line => line.number == typed.number)
  slips.guess(typed, rebuild.next_to_accept(), chain)
    else if is_repeat { slips.guess(typed, typed.number, chain) } else { none }
}
