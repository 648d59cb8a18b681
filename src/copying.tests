import extra/tui
import server/scenarios { check_all_or_nothing, check_concurrent, run_command, start_command }
import ./main
import ./shop {
  close_day, in_stocked_shop, miscopied, notebook_lines, on_new_computer, refusal, run, run_all,
  type_line,
}

test "there's nothing to copy until something has moved" with scenarios {
  on_new_computer(() => {
    run_all(["start"])
    expect run("close") == "Nothing to copy. The notebook is up to date.\n"
  })
}

test "lines that aren't confirmed stay in the next entry, unchanged" with scenarios {
  in_stocked_shop(() => {
    monday = close_day()
    expect monday.size == 2 and close_day() == monday

    scenarios.move_clock(24h)
    run_all(["out 3 rice"])
    tuesday = close_day()
    expect tuesday.size == 3 and tuesday.starts_with(monday)
    expect run("status")
      == "Lines to copy and confirm: 3\nLines with no spare: 3\nMovements since the last closing: 0\n"
  })
}

test "whatever fails, a day is closed whole or not at all" with scenarios {
  in_stocked_shop(() => check_all_or_nothing("close", reads: ["stock", "status"]))
}

test "whatever fails at closing, a line that she's shown never changes" with scenarios {
  in_stocked_shop(() => {
    // `confirm` shows the right line in answer to a wrong one.
    shown = simulate(() => run_command("close")).stdout
      + run_command(each("close", "confirm"), input: "2: 0000 0000").stdout
    scenarios.power_loss()

    run_all(["out 3 rice"])
    to_copy = close_day()
    expect shop.notebook_lines(shown).all(line => to_copy.has(line))
  })
}

test "a sale at closing time is in this entry or the next" with scenarios {
  other = each("out 1 rice", "close")
  in_stocked_shop(() => check_concurrent("close", other, reads: ["stock", "status", "close"]))
}

test "lines that are typed back leave the next entry" with scenarios {
  in_stocked_shop(() => {
    monday = close_day()
    run_all(["out 3 rice"])
    expect run("confirm", monday.join("\n\n").lower_ascii())
      == "Line 1 is right.\nLine 2 is right.\nEvery line is confirmed.\n"
    expect close_day() is [tuesday] and tuesday.starts_with("3: ")
  })
}

test "a line that's skipped stays in the next entry, even if the other is typed twice"
    with scenarios {
  in_stocked_shop(() => {
    monday = close_day()
    outcome = run_command("confirm", input: "{monday[1]}\n{monday[1]}")
    expect outcome.exit_code == 1 and outcome.stderr.contains("Line 1 isn't confirmed, so it stays")
    expect close_day() == [monday[0]]
  })
}

test "a miscopied line confirms nothing" with scenarios {
  in_stocked_shop(() => {
    monday = close_day()
    (input, complaint) = each(
      (miscopied(monday[0], 4), "  {monday[0]}\n      ^\n"),
      (monday[0].first_bytes(20), "Line 1 is different."),
      ("1: lost", "Line 1 is different."),
      ("9{monday[0]}", "There is no line 91 yet."),
      ("rice", "A line begins with its number"),
    )
    outcome = run_command("confirm", input: input)
    expect outcome.exit_code == 1 and outcome.stdout.contains(complaint)
    expect close_day() == monday
  })
}

test "at a terminal she can try again, and sales go on while she types" with scenarios {
  in_stocked_shop(() => {
    monday = close_day()
    typing = start_command("confirm", has_terminal: true)
    type_line(typing, miscopied(monday[0], 4), "Line 1 is different.")
    type_line(typing, monday[0], "(line 2) ")
    run_all(["out 3 rice"])
    type_line(typing, monday[1], "Every line is confirmed.")

    expect typing.wait_for_exit(1s) == 0
    expect run("status").starts_with("Lines to copy and confirm: 0\n")
    expect run("stock") == "palm oil   8\nrice      17\n"
  })
}

test "the lines are off the screen before she's asked to type them" with scenarios {
  in_stocked_shop(() => {
    monday = close_day()
    var screen = tui.Pane.new(80, 24, 0)
    _ = screen.push(monday.join("\r\n").bytes)
    expect monday.all(line => screen.frame(0).text().contains(line))

    typing = start_command("confirm", has_terminal: true)
    expect scenarios.becomes_true(5s, () => typing.terminal_output().contains("(line 1) "))
    _ = screen.push(typing.terminal_output().bytes)
    expect not monday.any(line => screen.frame(0).text().contains(line))
  })
}

test "whatever fails, a line is confirmed or still waits" with scenarios {
  in_stocked_shop(() => {
    monday = close_day()
    _ = run_command("confirm", input: monday[0])
    check_all_or_nothing("confirm", input: monday[1], reads: ["stock", "status"])
  })
}

test "a closing has the date where the shop is" with scenarios {
  // The clock starts at 09:00 UTC on 1 March.
  (zone, date) = each(("WAT-1", "2027-03-01"), ("HST10", "2027-02-28"))
  scenarios.run(main.main, autostart: false, settings: ["HOME=home", "TZ={zone}"], () => {
    run_all(["start", "new rice", "close"])
    expect run("check {shop.back_up()}").ends_with("closed on {date}.\n")
  })
}

test "an unknown time zone is a bad setting" with scenarios {
  scenarios.run(main.main, autostart: false, settings: ["HOME=home", "TZ=Nowhere"], () => {
    run_all(["start", "new rice"])
    expect run_command("close").exit_code == 2
  })
}

test "a set covers the closed lines that have none, and waits after the ordinary lines"
    with scenarios {
  in_stocked_shop(() => {
    _ = close_day()
    run_all(["out 3 rice"])
    first = run("spare 3")
    expect shop.labels_of(notebook_lines(first)) == ["1", "2", "1-1/3", "2-2/3"]
    expect run("status").starts_with("Lines to copy and confirm: 4\nLines with no spare: 0\n")

    run_all(["close", "out 1 rice", "close"])
    expect run("status").starts_with("Lines to copy and confirm: 6\nLines with no spare: 2\n")
    second = run("spare 1")
    expect shop.labels_of(notebook_lines(second)) == ["1", "2", "3", "4", "1-1/3", "2-2/3", "3-4/1"]
    expect notebook_lines(first).all(line => second.contains(line)) and run("close") == second
  })
}

test "a set needs a size from 1 to 50, lines to cover, and no restore under way" with scenarios {
  in_stocked_shop(() => {
    nothing_to_cover = refusal("No closed line is without a spare line.")
    expect run_command("spare 3") == nothing_to_cover
    _ = close_day()
    backup = shop.back_up()
    for size in ["", "0", "-1", "51", "x"] { expect run_command("spare {size}").exit_code == 2 }

    run_all(["spare 50"])
    expect run_command("spare 1") == nothing_to_cover
    run_all(["restore {backup} --replace"])
    expect run_command("spare 1")
      == refusal("A restore is under way. Carry on with `replay` and `finish`.")
  })
}

test "whatever fails, a set is made whole or not at all" with scenarios {
  in_stocked_shop(() => {
    _ = close_day()
    check_all_or_nothing("spare 2", reads: ["status", "close"])
  })
}

test "a set that's made while another run is at work covers each line once" with scenarios {
  other = each("spare 1", "close")
  in_stocked_shop(() => {
    run_all(["close", "out 3 rice"])
    check_concurrent("spare 2", other, reads: ["status", "close"])
  })
}

// Monday's two lines are confirmed, and their two spare lines wait.
fn with_spares_to_copy(scene: fn([Text])) {
  in_stocked_shop(() => {
    _ = run("confirm", close_day().join("\n"))
    scene(notebook_lines(run("spare 2")))
  })
}

test "a spare line waits until it's typed back, and takes no line number" with scenarios {
  with_spares_to_copy(spare_lines => {
    outcome = run_command("confirm", input: "{spare_lines[1]}\n{spare_lines[1].lower_ascii()}")
    expect outcome.stdout == "Spare line 2-2/2 is right.\n".repeat(2) and outcome.exit_code == 1
    expect outcome.stderr
      == "paperstock: Spare line 1-1/2 isn't confirmed, so it stays in the next entry. See `close`.\n"

    run_all(["out 3 rice"])
    tuesday = close_day()
    expect tuesday[0].starts_with("3: ") and tuesday[1..] == spare_lines[..1]
    expect run("confirm", tuesday.reversed().join("\n"))
      == "Spare line 1-1/2 is right.\nLine 3 is right.\nEvery line is confirmed.\n"
    expect run("close") == "Nothing to copy. The notebook is up to date.\n"
  })
}

test "a miscopied spare line confirms nothing" with scenarios {
  with_spares_to_copy(spare_lines => {
    first = spare_lines[0]
    (input, complaint) = each(
      (miscopied(first, 13), "  {first}\n               ^\n"),
      (first.first_bytes(31), "Spare line 1-1/2 is different."),
      (first.replace("1-1/2", "2-2/2"), "Spare line 2-2/2 is different."),
      (first.replace("1-1/2", "1-1/3"), "There is no spare line 1-1/3."),
      (first.replace("1-1/2", "1-9/2"), "There is no spare line 1-9/2."),
      (first.replace("1-1/2", "1-2/2"), "No spare line has that label."),
    )
    outcome = run_command("confirm", input: input)
    expect outcome.exit_code == 1 and outcome.stdout.contains(complaint)
    expect close_day() == spare_lines
  })
}

test "at a terminal she's asked for spare lines, on a cleared screen" with scenarios {
  with_spares_to_copy(spare_lines => {
    typing = start_command("confirm", has_terminal: true)
    type_line(typing, spare_lines[0], "(line 2-2/2) ")
    type_line(typing, spare_lines[1], "Every line is confirmed.")
    expect typing.wait_for_exit(1s) == 0
      and typing.terminal_output().starts_with("\u{1b}[H\u{1b}[2J")
  })
}

test "whatever fails, a spare line is confirmed or still waits" with scenarios {
  with_spares_to_copy(spare_lines => {
    _ = run_command("confirm", input: spare_lines[0])
    check_all_or_nothing("confirm", input: spare_lines[1], reads: ["status"])
  })
}
