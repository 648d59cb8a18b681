import server/scenarios {
  check_all_or_nothing, check_concurrent, remove_file, run_command, start_command,
}
import ./shop {
  back_up, close_day, copy_day, in_stocked_shop, miscopied, monday_stock, offered, refusal, replay,
  run, run_all, start_again_with, try_replay, type_line, working_file,
}

const wednesday_stock = "palm oil   7\nrice      12\nẹ̀wà       30\n"

// Monday is lines 1 and 2, Tuesday is 3 and 4, and Wednesday is 5. The backup is from Tuesday noon,
// and the working file has since been lost.
fn after_the_loss(scene: fn(Str, [Text])) {
  in_stocked_shop(() => {
    var notebook = List<Text>()
    copy_day(edit notebook)
    run_all(["out 3 rice"])
    backup = back_up()
    run_all(["out 5 rice", "new ẹ̀wà", "in 30 ẹ̀wà"])
    copy_day(edit notebook)
    run_all(["count 7 palm oil"])
    copy_day(edit notebook)

    expect notebook.size == 5 and run("stock") == wednesday_stock
    remove_file(working_file)
    scene(backup, notebook)
  })
}

test "a backup and the notebook restore the stock, and the notebook carries on" with scenarios {
  after_the_loss((backup, notebook) => {
    expect run("restore {backup}").contains("from line 3.")
    _ = replay(notebook[each(0, 2)..])
    run_all(["finish 5"])
    expect run("stock") == wednesday_stock

    run_all(["out 1 rice"])
    expect close_day() is [thursday] and thursday.starts_with("6: ")
  })
}

test "the whole notebook needs no backup" with scenarios {
  after_the_loss((_, notebook) => {
    run_all(["restore"])
    _ = replay(notebook)
    run_all(["finish 5"])
    expect run("stock") == wednesday_stock
  })
}

test "a mistake is flagged, and the backup's stock is untouched" with scenarios {
  after_the_loss((backup, notebook) => {
    run_all(["restore {backup}"])
    cases: [(List<Text>, Text)] = [
      ([notebook[3]], "Line 3 is missing: that was line 4."),
      ([notebook[2], notebook[4]], "Line 4 is missing: that was line 5."),
      ([notebook[2], miscopied(notebook[3], 9)], "Line 4 fails its check."),
      (["{notebook[2][..3]}?{notebook[2][4..]}"], "Most likely part of it can't be read."),
      (["{notebook[2][..3]}???{notebook[2][6..]}"], "no single slip explains it"),
      ([miscopied(notebook[1], 9)], "There is already a different line 2."),
    ]
    (typed, complaint) = cases[each(0..cases.size)]
    outcome = try_replay(typed)
    expect outcome.exit_code == 1 and outcome.stdout.contains(complaint)

    _ = replay([notebook[1]])
    expect run("finish 2").contains("the backup's later movements")
    expect run("stock") == "palm oil   8\nrice      17\n"
  })
}

test "an entry whose lines disagree is flagged, and can be typed again" with scenarios {
  after_the_loss((_, notebook) => {
    run_all(["start", "new yams", "new palm oil", "in 20 yams", "in 8 palm oil"])
    other_notebook = close_day()
    run_all(["restore --replace"])

    outcome = try_replay([notebook[0], other_notebook[1], notebook[0]])
    expect outcome.exit_code == 1 and outcome.stdout.ends_with("Type it again from line 1.\n")
    expect not outcome.stderr.contains("are saved")

    _ = replay(notebook[..2])
    run_all(["finish 2"])
    expect run("stock") == monday_stock
  })
}

test "a repeated line is flagged, and counts once" with scenarios {
  after_the_loss((backup, notebook) => {
    run_all(["restore {backup}"])
    said = replay([2, 2, 3, 3, 4, 4].map(at => notebook[at]))
    expect said.count("is already here, and isn't counted again.") == 3
    run_all(["finish 5"])
    expect run("stock") == wednesday_stock
  })
}

test "missing last lines are flagged, and trading waits for the restore" with scenarios {
  after_the_loss((backup, notebook) => {
    run_all(["restore {backup}"])
    _ = replay(notebook[2..4])
    expect run_command("finish 5").stderr.contains("Line 5 is missing")
    expect run_command("finish 3") == refusal(
      "The notebook should go on to line 4, at least. If the backup has lines after 3 that an "
        + "earlier restore gave up, begin again without them by `restore BACKUP --replace --up-to 3`."
    )
    for command in ["stock", "in 1 rice", "undo", "close", "confirm", "backup stick"] {
      expect run_command(command).stderr.contains("A restore is under way.")
    }
  })
}

test "a movement that was taken back after a backup doesn't come back with the notebook"
    with scenarios {
  in_stocked_shop(() => {
    var notebook = List<Text>()
    copy_day(edit notebook)
    run_all([each("in 200 rice", "new ryce")])
    backup = back_up()
    run_all(["undo"])

    // A later backup remembers that the day needs a line.
    if each(true, false) {
      run_all(["restore {back_up()} --replace", "finish 2 --without-notebook"])
    }

    copy_day(edit notebook)

    restore_in_two_tries(backup, notebook)
    expect run("stock") == monday_stock and run_command("undo").exit_code == 1
  })
}

test "a backup's movement can be taken back once the restore is finished" with scenarios {
  after_the_loss((backup, _) => {
    run_all(["restore {backup}", "finish 2 --without-notebook"])
    expect run("undo") == "Took back: out 3 rice\nSaved. rice: 20\n"
  })
}

test "lines that a backup hadn't seen confirmed are asked for, or stay to be copied"
    with scenarios {
  in_stocked_shop(() => {
    monday = close_day()
    expect run("restore {back_up()} --replace").contains("from line 1.")
    expect run_command("finish 2").exit_code == 1

    copied = each(0..=2)
    _ = replay(monday[..copied])
    said = run("finish {copied}")
    expect said.contains("never confirmed") == (copied < 2)
    expect said.ends_with(
      "If the notebook has any lines after 2, cross them out.\n"
        + "Cross out any spare line that covers them, too.\n"
    )
    expect run("stock") == monday_stock and close_day() == monday[copied..]
  })
}

test "a restore carries on from its last line after a power cut" with scenarios {
  after_the_loss((backup, notebook) => {
    run_all(["restore {backup}"])
    type_line(start_command("replay", has_terminal: true), notebook[2], "Line 3 is right.")
    scenarios.power_loss()

    expect run("status").contains("from line 4.")
    _ = replay(notebook[3..])
    run_all(["finish 5"])
    expect run("stock") == wednesday_stock
  })
}

// The computer is lost while she copies Tuesday's lines 3 and 4, just after a backup. She restores
// without that backup, and crosses out line 3. Wednesday is the new line 3, and then the working
// file is lost again.
fn after_two_losses(scene: fn(Str, [Text])) {
  in_stocked_shop(() => {
    var notebook = List<Text>()
    copy_day(edit notebook)
    run_all(["out 5 rice", "new ẹ̀wà", "in 30 ẹ̀wà"])
    _ = run_command("confirm", input: close_day()[0])
    backup = back_up()

    remove_file(working_file)
    run_all(["restore"])
    _ = replay(notebook)
    run_all(["finish 2", "out 10 rice"])
    copy_day(edit notebook)

    expect notebook.size == 3
    remove_file(working_file)
    scene(backup, notebook)
  })
}

test "a backup with a line that was crossed out isn't taken for the notebook's stock"
    with scenarios {
  after_two_losses((backup, notebook) => {
    expect run("restore {backup}").contains("from line 4.")
    expect run_command("finish 3").exit_code == 1

    _ = replay(notebook[..2])
    expect try_replay([notebook[2]]).stdout.contains("already a different line 3.")
    expect run_command("finish 3").exit_code == 1
  })
}

// She types a notebook that has all its lines. If that's flagged, `replay` has to tell her how to
// start again, and the second try has to succeed.
fn restore_in_two_tries(backup: Str, notebook: [Text]) {
  run_all(["restore {backup} --replace"])
  outcome = try_replay(notebook)
  if outcome.exit_code != 0 {
    advice = offered(outcome.stdout, "restore BACKUP") else panic("she's told how to go on")
    run_all([advice.replace("BACKUP", backup)])
    _ = replay(notebook)
  }

  run_all(["finish {notebook.size}"])
}

test "a backup with a line that was crossed out still restores the notebook" with scenarios {
  after_two_losses((backup, notebook) => {
    restore_in_two_tries(backup, notebook)
    expect run("stock") == "palm oil   8\nrice      10\n"
  })
}

test "a line that can't follow the backup leads her to the line that differs" with scenarios {
  after_two_losses((backup, notebook) => {
    var longer = copy notebook
    restore_in_two_tries(backup, longer)
    run_all(["out 1 rice"])
    copy_day(edit longer)
    run_all(["out 2 rice"])
    copy_day(edit longer)

    run_all(["restore {backup} --replace"])
    expect try_replay([longer[4]]).stdout.contains("If it is, type line 4,")
    expect try_replay([longer[3]]).stdout.contains("--replace --up-to 3`")

    // Line 3 is only the start of one of the backup's entries.
    expect run("restore {backup} --replace --up-to 3").contains("from line 3.")
    _ = replay(longer[2..])
    run_all(["finish 5"])
    expect run("stock") == "palm oil  8\nrice      7\n"
  })
}

type LineCount = Int where 0 <= it <= 3

// A day whose entry she may only partly copy, before the computer may be lost.
data HurriedDay { has_new_item: Bool, lines_copied: LineCount, is_computer_lost: Bool }
type HurriedDays = List<HurriedDay> where 1 <= it.size <= 4

test "whatever was lost and given up before, every backup restores the notebook" (days: HurriedDays)
    with scenarios {
  in_stocked_shop(() => {
    var notebook = List<Text>(), backups = List<Text>()
    copy_day(edit notebook)
    for at, day in days {
      run_all([if day.has_new_item { "new tomato paste {at}" } else { "out {at + 1} rice" }])
      backups.push(back_up())
      copied = copy close_day().first_items(day.lines_copied)
      _ = run_command("confirm", input: copied.join("\n"))
      notebook.extend(copied)
      backups.push(back_up())
      if day.is_computer_lost {
        remove_file(working_file)
        notebook = start_again_with(notebook)
      }
    }

    run_all(["out 1 palm oil"])
    copy_day(edit notebook)
    on_paper = run("stock")
    for backup in backups {
      restore_in_two_tries(backup, notebook)
      expect run("stock") == on_paper and close_day().is_empty()
    }
  })
}

test "a backup that no line follows needs its last line, unless the notebook is lost"
    with scenarios {
  after_the_loss((backup, notebook) => {
    run_all(["restore {backup}"])
    expect run_command("finish 2").stderr.contains("Type line 2 into `replay`")
    expect run_command("finish 1").stderr.contains("goes on to line 2. Type line 1 into `replay`")
    expect run_command("finish {each(1, 3)} --without-notebook").exit_code == 1

    if each(true, false) {
      _ = replay([notebook[1]])
      run_all(["finish 2"])
    } else {
      run_all(["finish 2 --without-notebook"])
    }

    expect run("stock") == "palm oil   8\nrice      17\n"
  })
}

test "whatever fails, each step of a restore is whole or not begun" with scenarios {
  after_the_loss((backup, notebook) => {
    steps: [(Text, Text)] = [
      ("restore {backup}", ""),
      ("replay", notebook[2]),
      ("replay", notebook[3]),
      ("finish 4", ""),
    ]
    at = each(0..steps.size)
    for (command, input) in steps[..at] { _ = run(command, input) }
    check_all_or_nothing(steps[at].0, input: steps[at].1, reads: ["status", "stock"])
  })
}

test "the same line typed in two windows at once counts once" with scenarios {
  after_the_loss((backup, notebook) => {
    run_all(["restore {backup}"])
    _ = replay(notebook[2..4])
    check_concurrent(
      "replay",
      "replay",
      reads: ["status"],
      first_input: notebook[4],
      second_input: notebook[4],
    )
  })
}

test "a line that's accepted while another window is at work is kept" with scenarios {
  after_the_loss((backup, notebook) => {
    run_all(["restore {backup}"])
    _ = replay(notebook[2..4])
    (other, input) = each(("replay", notebook[3][..]), ("finish 4", ""))
    check_concurrent(
      other,
      "replay",
      reads: ["status", "stock"],
      first_input: input,
      second_input: notebook[4],
    )
  })
}

test "a likely slip is pointed out, but only counts once she has typed the right line"
    with scenarios {
  after_the_loss((backup, notebook) => {
    run_all(["restore {backup}"])
    typing = start_command("replay", has_terminal: true)
    type_line(typing, miscopied(notebook[2], 9), "Most likely one character is wrong.")
    expect typing.terminal_output().replace("\r", "").contains("  {notebook[2]}\n           ^\n")
    expect run("status").contains("from line 3.")

    type_line(typing, notebook[2], "Line 3 is right.")
    typing.type_text("\n")
    expect typing.wait_for_exit(1s) == 0
  })
}

test "a slip in any line that she can type is pointed out, to be put right in the notebook"
    with scenarios {
  after_the_loss((backup, notebook) => {
    run_all(["restore {backup}"])
    accepted = each(2..=4)
    _ = replay(notebook[2..accepted])

    line = notebook[each(0..=accepted)]
    said = try_replay([miscopied(line, 9)]).stdout
    expect said.contains("  {line}\n           ^\n")
    expect said.contains("correct the notebook")
  })
}

test "a restore keeps the backup's sets, less any that --up-to cuts into or leaves out"
    with scenarios {
  in_stocked_shop(() => {
    run_all(["close", "spare 1", "out 1 rice", "close", "out 1 rice", "close", "spare 2"])
    (last, uncovered, waiting) = each(
      (1, 0, ""),
      (2, 0, "1 2 1-2/1"),
      (3, 1, "1 2 3 1-2/1"),
      (4, 0, "1 2 3 4 1-2/1 3-3/2 4-4/2"),
    )
    run_all(["restore {back_up()} --replace --up-to {last}", "finish 0"])
    expect run("status").lines()[1] == "Lines with no spare: {uncovered}"
    expect shop.labels_of(close_day()).join(" ") == waiting
  })
}
