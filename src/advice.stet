// What she's told to do next in a restore. Each piece of advice is in whole sentences, and names
// all that she has to do for it.
import ./lines { LineNumber }
import ./rebuild { Obstacle, Rebuild }

pub fn next_steps(rebuild: Rebuild) -> Text {
  steps = "Use `replay` to type in the notebook from line {rebuild.next_to_ask_for()}.\n"
    + "When it has no more lines, use `finish` with the number of its last one."
  overlooked = rebuild.last_overlooked() else return steps
  "{what_spares_show(overlooked)}\n{steps}"
}

fn what_spares_show(overlooked: LineNumber) -> Text {
  "The spare lines show that the notebook goes on to line {overlooked}. "
    + "Type each line up to there, or mark it lost."
}

// Says what keeps the restore from ending at line `last`, and how to get past that.
pub fn how_to_get_past(obstacle: Obstacle, last: Int, rebuild: Rebuild) -> Text {
  match obstacle {
    :not_reached =>
      "Line {rebuild.next_to_confirm_or_accept()} is missing. {how_to_give_up(rebuild)}"
    :backup_goes_on(to) =>
      "The backup goes on to line {to}. {how_to_check_backup(last, :to_finish)}"
    :notebook_goes_on(to) => "The notebook should go on to line {to}, at least. "
      + "If the backup has lines after {last} that an earlier restore gave up, "
      + "begin again without them by `{restore_up_to(last)}`."
    :not_typed => "{how_to_check_backup(last, :to_finish)} {how_to_trust}"
    :overlooked(number) => "{what_spares_show(number)} If a label is miscopied, add --give-up."
  }
}

// `finish` keeps every line of the storeroom, confirmed or not, so only later ones can be given up.
fn how_to_give_up(rebuild: Rebuild) -> Text {
  end = rebuild.storeroom.lines.size
  offer = match rebuild.last_overlooked() {
    none => "Use `replay`, or give up all after {end} by `finish {end}`."
    some(overlooked) => "{what_spares_show(overlooked)} "
      + "If a label is miscopied, give up all after {end} by `finish {end} --give-up`."
  }

  if rebuild.last_typed == end { return offer }
  "{offer} {how_to_check_backup(end, :before_giving_up)} {how_to_trust}"
}

// When she's asked to check the backup against a line.
pub type Occasion = to_finish | before_giving_up | after_failed_check

pub fn how_to_check_backup(number: Int, occasion: Occasion) -> Text {
  request = match occasion {
    :to_finish => "Type line {number} into `replay`"
    :before_giving_up => "Before that, type line {number} into `replay`"
    :after_failed_check => "If it is, type line {number}"
  }

  // She may be unable to type the line, and then nothing shows whether the backup's is right.
  "{request}, to check the backup against it. "
    + "If an earlier restore may have given that line up, or a spare line can rebuild it, "
    + "begin again without it by `{restore_up_to(number - 1)}`."
}

const how_to_trust = "If it's lost, add --without-notebook, which trusts the backup unchecked."

// The command that begins again, without the backup's lines after `last`.
pub fn restore_up_to(last: Int) -> Text { "restore BACKUP --replace --up-to {last}" }
