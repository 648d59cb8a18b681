// Follows the advice that a restore gives, to see where it leads.
import server/scenarios { run_command }
import ./shop {
  back_up, close_day, copy_day, notebook_lines, offered, on_new_computer, refusal, replay, run,
  run_all, start_again_with, try_replay,
}

// Line 1 has 20 rice. The backup also has a line 2 that adds 100, which was then given up.
fn with_line_2_given_up(scene: fn(Str, Text)) {
  on_new_computer(() => {
    var notebook = List<Text>()
    run_all(["start", "new rice", "in 20 rice"])
    copy_day(edit notebook)
    run_all(["in 100 rice"])
    copy_day(edit notebook)
    backup = back_up()
    expect start_again_with(notebook[..1]) == notebook[..1]
    scene(backup, notebook[0])
  })
}

fn checking_against(number: Int) -> Text {
  "line {number} into `replay`, to check the backup against it. {leaving_out(number)}"
}

fn leaving_out(number: Int) -> Text {
  "If an earlier restore may have given that line up, or a spare line can rebuild it, "
    + "begin again without it by `restore BACKUP --replace --up-to {number - 1}`."
}

const trusting = "If it's lost, add --without-notebook, which trusts the backup unchecked."

test "she's led to --up-to when the line that replaced the backup's is lost" with scenarios {
  with_line_2_given_up((backup, first_line) => {
    var later = List<Text>()
    for sale in ["out 5 rice", "out 2 rice"] {
      run_all([sale])
      copy_day(edit later)
    }

    torn = [first_line, "2: lost", later[1]] + notebook_lines(run("spare 1"))
    run_all(["restore {backup} --replace"])
    expect try_replay(torn).stdout
      .ends_with("type line 2, to check the backup against it. {leaving_out(2)}\n")
    expect run_command("finish 2") == refusal("Type {checking_against(2)} {trusting}")

    run_all(["restore {backup} --replace --up-to 1"])
    _ = replay(torn)
    run_all(["finish 3"])
    expect run("stock") == "rice  13\n"
  })
}

test "she's led to --up-to when the notebook ends before the backup does" with scenarios {
  with_line_2_given_up((backup, first_line) => {
    run_all(["restore {backup} --replace"])
    expect run_command("finish 1")
      == refusal("The backup goes on to line 2. Type {checking_against(1)}")

    _ = replay([first_line])
    expect run_command("finish 1 {each("", "--without-notebook")}") == refusal(
      "The notebook should go on to line 2, at least. If the backup has lines after 1 that an "
        + "earlier restore gave up, begin again without them by `restore BACKUP --replace --up-to 1`."
    )

    run_all(["restore {backup} --replace --up-to 1"])
    _ = replay([first_line])
    run_all(["finish 1"])
    expect run("stock") == "rice  20\n"
  })
}

test "the help says what each of finish's options is for" with scenarios {
  on_new_computer(() => {
    expect run("finish --help").contains(
      "  --without-notebook  trust the backup unchecked, as its last line can't be typed\n"
        + "  --give-up           finish, though the spare lines show lines that weren't typed\n"
    )
  })
}

// She types all that the notebook has, and begins again whenever `replay` or `finish` tells her how
// to. That may take many tries, but never the same one twice.
fn follow_advice_to_the_end(backup: Str, typed: [Text], last: Int) {
  var tried: List<Text> = ["restore BACKUP --replace"]
  loop {
    run_all([tried[tried.size - 1].replace("BACKUP", backup)])
    replayed = try_replay(typed)
    finished = run_command("finish {last}")
    if finished.exit_code == 0 { return }

    said = replayed.stdout + finished.stderr
    expect said.contains("`restore BACKUP")
    next = offered(said, "restore BACKUP") else panic("it has just been found")
    expect not tried.has(Text(next))
    tried.push(next)
  }
}

type DayCount = Int where 0 <= it <= 2

// A day that's copied in full, after which a restore may give up the last few days.
data CopiedDay { has_new_item: Bool, days_given_up: DayCount }
type CopiedDays = List<CopiedDay> where 1 <= it.size <= 4
type LinesFromEnd = Int where 0 <= it <= 3

test "whatever was given up or torn, the advice leads every backup to the notebook's stock" (
  days: CopiedDays,
  torn: LinesFromEnd?,
) with scenarios {
  on_new_computer(() => {
    var notebook = List<Text>(), backups = List<Text>()
    run_all(["start", "new rice", "in 20 rice"])
    copy_day(edit notebook)
    var day_ends: List<Int> = [notebook.size]
    for at, day in days {
      run_all([if day.has_new_item { "new tomato paste {at}" } else { "out {at + 1} rice" }])
      copy_day(edit notebook)
      day_ends.push(notebook.size)
      backups.push(back_up())
      if day.days_given_up > 0 {
        day_ends.truncate(max(day_ends.size - day.days_given_up, 1))
        notebook.truncate(day_ends[day_ends.size - 1])
        expect start_again_with(notebook) == notebook
      }
    }

    on_paper = run("stock")
    var typed = notebook + notebook_lines(run("spare 1"))
    if torn is some(from_end) {
      number = max(notebook.size - from_end, 1)
      typed[number - 1] = "{number}: lost"
    }

    for backup in backups {
      follow_advice_to_the_end(backup, typed, notebook.size)
      expect run("stock") == on_paper
    }
  })
}

test "a backup from between closing and confirming is trusted, and isn't offered as giving up"
    with scenarios {
  on_new_computer(() => {
    var notebook = List<Text>()
    run_all(["start", "new rice", "in 20 rice"])
    copy_day(edit notebook)
    run_all(["in 100 rice"])
    unconfirmed = close_day()
    run_all(["restore {back_up()} --replace"])
    _ = replay([notebook[0], "2: lost"])

    finish = each("finish 2 --without-notebook", "finish 1")
    if each(false, true) {
      expect run_command("finish 2") == refusal("Type {checking_against(2)} {trusting}")
      expect run_command("finish 3") == refusal(
        "Line 2 is missing. Use `replay`, or give up all after 2 by `finish 2`. "
          + "Before that, type {checking_against(2)} {trusting}"
      )
    }

    run_all([finish])
    expect run("stock") == "rice  120\n" and close_day() == unconfirmed
  })
}

type Count = Int where 0 <= it <= 5
type Number = Int where 1 <= it <= 5
type Typing = line(Number) | lost(Number) | spare(Number)
type Typings = List<Typing> where it.size <= 4

// The backup has the first few of five lines, and hasn't seen them all confirmed.
fn with_restore_begun(days_in_backup: Int, confirmed: Int, scene: fn([Text])) {
  on_new_computer(() => {
    run_all(["start", "new rice", "new palm oil", "in 20 rice", "in 8 palm oil"])
    var backups: List<Text> = [back_up()], notebook = List<Text>()
    for day in 0..4 {
      if day > 0 { run_all(["out {day} rice"]) }
      for line in close_day() { notebook.push_unique(line) }
      _ = run_command("confirm", input: notebook.first_items(confirmed).join("\n"))
      backups.push(back_up())
    }

    expect notebook.size == 5
    run_all(["restore {backups[min(days_in_backup, 4)]} --replace"])
    scene(notebook)
  })
}

fn number_after(words: Str, said: Str) -> Int? {
  rest = try said.cut_text(words).1
  rest[..rest.skip(0, ascii_set("0123456789"))].to_int()
}

// Runs the command, which has to succeed, and then puts the working file back as it was.
fn tried_out(command: Str) -> Text {
  before = scenarios.read_file_bytes(shop.working_file) else panic("a restore is under way")
  said = run(command)
  scenarios.write_file(shop.working_file, before)
  said
}

test "wherever a restore has got to, each thing that finish offers does what it says" (
  days_in_backup: Count,
  confirmed: Count,
  typed_in_order: Count,
  typings: Typings,
  last: Count,
  is_trusted: Bool,
) with scenarios {
  with_restore_begun(days_in_backup, confirmed, notebook => {
    _ = replay(notebook[..typed_in_order])
    for typing in typings {
      text = match typing {
        :line(number) => notebook[number - 1]
        :lost(number) => "{number}: lost"
        :spare(number) => "{number}-{number}/1: {"0000".repeat(6)}"
      }

      _ = try_replay([text])
    }

    command = "finish {last} {if is_trusted { "--without-notebook" } else { "" }}"
    said = run_command(command).stderr
    way_out = offered(said, "finish") else command
    finish = "{way_out} {if said.contains("add --give-up") { "--give-up" } else { "" }}"
    ending = number_after("give up all after ", said)
      .map(kept => "If the notebook has any lines after {kept}, cross them out.")
    if said.contains("add --without-notebook") {
      expect tried_out("{finish} --without-notebook").contains(ending else "Restored.")
    }

    if number_after("ype line ", said) is some(number) {
      // It may go on to say that a later line can't be rebuilt.
      expect try_replay([notebook[number - 1]]).stdout.starts_with("Line {number} is already here")
    }

    if ending is not none or said.contains("--give-up") or said.contains("--without-notebook") {
      expect run(finish).contains(ending else "Restored.")
    }
  })
}
