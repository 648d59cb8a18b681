// A restore that's under way: a backup that's being brought up to date, a line at a time.
part holding

import bytes { Bytes }
import cli
import time { Date }
import ./entries
import ./inputs { Input }
import ./lines { Line, LineNumber, Typed }
import ./spares { Label, Spare, spare_size }
import ./storeroom { Mismatch, Storeroom }
import ./symbols { Symbol }

pub type Rebuild {
  pub readonly storeroom: Storeroom,
  pub readonly unfinished: List<Line>,  // the start of an entry, which hasn't touched the stock yet
  pub readonly last_typed: Int = 0,  // the last of the storeroom's lines that she has typed
  pub readonly ahead: Map<LineNumber, Slot> = Map(),  // the lines that are lost or held
  pub readonly spares: Map<Label, Spare> = Map(),
}
  claim every at, line in @unfinished {
    line.number == @storeroom.lines.size + 1 + at and line.passes(@storeroom.closing.chain)
  }

pub Rebuild is Bytes

pub type Progress =
  | already_known
  | entry_goes_on
  | entry_applied
  | entry_dropped  // Its lines pass their own checks, but don't agree with each other.

pub type Fault = skips_ahead | differs_from(Line) | fails_check | unreadable | wrong_size

pub fn Rebuild.new(take backup: Storeroom) -> Rebuild {
  claim result.storeroom == backup and result.unfinished.is_empty() and result.last_typed == 0

  Rebuild { storeroom: backup, unfinished: [] }
}

// The backup's lines, and those that have been accepted since.
pub spec fn Rebuild.known_lines(self) -> [Line] { @storeroom.lines + @unfinished }

// The line whose turn it is. It's the only new one that can be checked, or change the stock.
pub fn Rebuild.next_to_accept(self) -> LineNumber { @storeroom.lines.size + @unfinished.size + 1 }

// The first line that isn't accepted, held or lost. She would skip it by going on to a new one.
pub fn Rebuild.next_to_account_for(self) -> LineNumber {
  claim result >= @next_to_accept() and not @ahead.has(result)
  claim every number in @next_to_accept()..result { @ahead.has(number) }

  var number = @next_to_accept()
  while @ahead.has(number) { number += 1 }
  number
}

// The first line that the restore still lacks from the notebook, even if it's held or lost. If the
// backup ends in lines that she hadn't confirmed, those come first, until she goes past them.
pub fn Rebuild.next_to_confirm_or_accept(self) -> LineNumber {
  // She's never asked to skip a line, or to repeat one that she has already typed.
  claim result == @next_to_accept() or @storeroom.waiting.has(result)
  claim if @storeroom.waiting.is_empty() { result == @next_to_accept() }

  is_past_backup = not @unfinished.is_empty() or not @ahead.is_empty()
  if is_past_backup { @next_to_accept() } else { @storeroom.last_confirmed() + 1 }
}

// The line that she's told to type: the next to confirm or accept, passing over any held or lost.
pub fn Rebuild.next_to_ask_for(self) -> LineNumber {
  // She's never asked to skip a line, or for one that's accepted, held or lost.
  claim result == @next_to_account_for() or @storeroom.waiting.has(result)
  claim if @storeroom.waiting.is_empty() { result == @next_to_account_for() }

  if @ahead.is_empty() { @next_to_confirm_or_accept() } else { @next_to_account_for() }
}

pub fn Rebuild.accept(edit self, typed: Typed) -> Progress {
  // A line that comes after a missing one is flagged, and a line that's flagged changes nothing.
  claim if typed.number > (old self).next_to_accept() { fails }
  claim if fails { identical(self, old self) }

  // The next line is accepted if it passes its check, and is flagged if it doesn't.
  claim if typed.number == (old self).next_to_accept() {
    succeeds == (typed.line() is some(line) and line.passes(old @storeroom.closing.chain))
  }

  // Only the next line can change the stock, so a repeated one can't. It has to complete an entry,
  // and the stock is then just what that entry says.
  claim if succeeds and result is :entry_applied {
    typed.number == (old self).next_to_accept()
      and typed.line() is some(line)
      and (old @storeroom.closing).read_entry(old @unfinished + [line]) is some(closing)
      and @storeroom.stock == closing.stock
  } else {
    @storeroom.stock == old @storeroom.stock
  }

  // A line that's accepted is kept, with all those before it.
  claim if succeeds {
    match result {
      :already_known => @known_lines() == (old self).known_lines()
      :entry_goes_on | :entry_applied =>
        typed.line() is some(line) and @known_lines() == (old self).known_lines() + [line]
      :entry_dropped => @known_lines() == old @storeroom.lines
    }
  }

  // An entry is read once it has all its lines. It's applied if it's sound, and dropped if it
  // isn't.
  claim if succeeds and typed.number == (old self).next_to_accept() and typed.line() is some(line) {
    entry = old @unfinished + [line]
    if entries.line_count(entry[0]) is some(count) and entry.size < count {
      result is :entry_goes_on and @storeroom == old @storeroom
    } else if (old @storeroom.closing).read_entry(entry) is some(closing) {
      result is :entry_applied
        and @storeroom.closing == closing
        and @storeroom.movements.is_empty()
        and @unfinished.is_empty()
    } else {
      result is :entry_dropped and @storeroom == old @storeroom
    }
  }

  // A line that she has typed is in the notebook, so it no longer waits to be copied.
  claim if succeeds {
    every number: LineNumber {
      @storeroom.waiting.has(number)
        == (number != typed.number and (old @storeroom.waiting).has(number))
    }
  }

  // Only typing one of the storeroom's lines, exactly, counts as having typed it.
  claim if succeeds and typed.number <= @storeroom.lines.size {
    typed.line() == @storeroom.lines[typed.number - 1]
      and @last_typed == max(old @last_typed, typed.number)
  } else {
    @last_typed == old @last_typed
  }

  // Nothing else changes until an entry is applied.
  claim (succeeds and result is :entry_applied)
    or (@storeroom.lines == old @storeroom.lines
      and @storeroom.closing == old @storeroom.closing
      and @storeroom.movements == old @storeroom.movements)

  // A line that fails its check can't drop an entry, and nor can one from an earlier entry.
  claim if succeeds and result is :entry_dropped {
    typed.number > (old @storeroom.lines).size
      and typed.line() is some(line)
      and line.passes(old @storeroom.closing.chain)
  }

  // So the storeroom only moves on by whole, sound entries.
  claim if (old self).is_within_entry() {
    @is_within_entry() and @has_caught_up_from(old @storeroom)
  }

  // No other line stops being lost or held.
  claim identical(@spares, old @spares)
  claim every number: LineNumber {
    number == typed.number or @ahead.get(number) == (old @ahead).get(number)
  }

  // An exact repeat is reported as one, and nothing else is.
  claim (succeeds and result is :already_known)
    == (typed.line() is some(line) and (old self).known_lines().has(line))

  if typed.number > @next_to_accept() { fail Fault.skips_ahead }
  if typed.number <= @storeroom.lines.size {
    @storeroom.confirm(typed) catch Mismatch(mismatch) {
      :differs_from(right) = mismatch else panic("the storeroom has that line")
      fail Fault.differs_from(Line { number: typed.number, symbols: right })
    }

    @last_typed = max(@last_typed, typed.number)
    return :already_known
  }

  line = typed.line() else fail Fault.fails_check
  if not line.passes(@storeroom.closing.chain) { fail Fault.fails_check }
  if line.number < @next_to_accept() {
    if @unfinished.has(line) { return :already_known }
    @unfinished.clear()
    return :entry_dropped
  }

  @ahead.swap_remove(line.number)
  @unfinished.push(line)
  if entries.line_count(@unfinished[0]) is some(count) and @unfinished.size < count {
    return :entry_goes_on
  }

  entry = replace(edit @unfinished, [])
  if not @storeroom.catch_up(entry) { return :entry_dropped }
  @last_typed = max(@last_typed, typed.number)
  :entry_applied
}

// The checks that she has chosen to finish without.
pub data Waivers {
  without_notebook: Bool = false,  // trust the backup unchecked, as its last line can't be typed
  give_up: Bool = false,           // finish, though the spare lines show lines that weren't typed
}

// They are the options of the `finish` command, and the comments beside them are its help.
pub Waivers is cli.Cli

// Why a restore can't end at the line that she gave.
pub type Obstacle =
  | not_reached  // The storeroom doesn't have that line yet.
  | backup_goes_on(to: Int)  // It has later lines, and she has typed neither that line nor those.
  | notebook_goes_on(to: Int)  // It has later lines, and she has typed that line or one of those.
  | not_typed  // It can end there, but she hasn't shown that the notebook has the same line.
  | overlooked(LineNumber)  // A spare line covers this line, which she hasn't accounted for.

pub data CannotFinish { obstacles: List<Obstacle> } where obstacles.size > 0

// Only a spare line can show that a last entry is missing, so she has to say where the notebook
// ends. This fails unless that's where the rebuilt storeroom ends too. Numbers are used again
// after lines are given up, so she has to have typed that line as well, if she can.
pub fn Rebuild.finish(self, last_in_notebook: Int, waivers: Waivers = Waivers {}) -> Storeroom {
  claim succeeds
    == ((last_in_notebook == @storeroom.last_confirmed()
        or (last_in_notebook == @storeroom.lines.size and waivers.without_notebook))
      and (last_in_notebook == @last_typed or waivers.without_notebook)
      and (waivers.give_up or @last_overlooked() is none))

  claim if succeeds {
    result == @storeroom and last_in_notebook <= result.lines.size
  }

  // Unless she says so, a restore never ends while her spare lines show a line that she hasn't
  // accounted for.
  claim if succeeds and not waivers.give_up {
    every number: LineNumber { not @is_overlooked(number) }
  }

  obstacles = @obstacles_to_finishing(last_in_notebook, waivers)
  if not obstacles.is_empty() { fail CannotFinish { obstacles } }
  @storeroom
}

fn Rebuild.obstacles_to_finishing(self, last: Int, waivers: Waivers) -> List<Obstacle> {
  (confirmed, end) = (@storeroom.last_confirmed(), @storeroom.lines.size)
  if last > end { return [:not_reached] }
  if last != confirmed and last != end {
    if last <= @last_typed { return [:notebook_goes_on(confirmed)] }
    return [:backup_goes_on(if last < confirmed { confirmed } else { end })]
  }

  // The restore can end at that line, so she's told of all that's left to do.
  var obstacles = List<Obstacle>()
  is_typed = last == confirmed and last == @last_typed
  if not is_typed and not waivers.without_notebook { obstacles.push(:not_typed) }
  if not waivers.give_up and @last_overlooked() is some(number) {
    obstacles.push(:overlooked(number))
  }

  obstacles
}
