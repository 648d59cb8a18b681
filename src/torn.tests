// Restores from a notebook that has lost some of its lines.
import server/scenarios { check_all_or_nothing, check_concurrent, run_command, start_command }
import ./shop {
  back_up, close_day, in_stocked_shop, miscopied, on_new_computer, refusal, replay, run, run_all,
  sample_notebook, sample_spares, try_replay, type_line,
}

const last_stock =
  "beans      16\ngarri     255\npalm oil   21\nrice       30\nsalt       90\nsugar      48\n"

fn line(number: Int) -> Text { sample_notebook[number - 1] }

// The whole notebook as she types it, when `count` neighbouring lines are lost.
fn notebook_with_gap(first: Int, count: Int) -> List<Text> {
  List.filled_by(sample_notebook.size, at => {
    number = at + 1
    if first <= number < first + count { "{number}: lost" } else { line(number) }
  })
}

// Types lines that have to be flagged, and returns what was printed.
fn flagged(typed: [Text]) -> Text {
  outcome = try_replay(typed)
  expect outcome.exit_code == 1 and outcome.stderr.contains("Stopped")
  outcome.stdout
}

fn asking_for(number: Int) -> Text {
  "Use `replay` to type in the notebook from line {number}.\n"
    + "When it has no more lines, use `finish` with the number of its last one.\n"
}

// Lines 1 to 3 are accepted, and line 4 is lost.
fn with_line_4_lost(scene: fn()) {
  on_new_computer(() => {
    run_all(["restore"])
    _ = replay([line(1), line(2), line(3), "4: lost"])
    scene()
  })
}

test "lines after a lost one are held, and are checked in order once it turns up" with scenarios {
  with_line_4_lost(() => {
    expect replay([line(5), line(6), "7: lost", line(8)])
      == "Line 5 is held.\nLine 6 is held.\nLine 7 is lost.\nLine 8 is held.\n{asking_for(9)}"
    expect run("status") == "A restore is under way.\nLost lines: 4, 7\n{asking_for(9)}"

    expect replay([line(4)])
      == "Line 4 is right. Its entry goes on.\n"
        + "Line 5 is right. The stock is back to the closing on 2027-01-05.\n"
        + "Line 6 is right. The stock is back to the closing on 2027-01-06.\n{asking_for(9)}"
    _ = replay([line(7)])
    run_all(["finish 8"])
    expect run("stock") == last_stock
  })
}

test "a line that skips, or can't be a line, is flagged and changes nothing" with scenarios {
  with_line_4_lost(() => {
    _ = replay([line(5), sample_spares[0]])
    before = scenarios.read_file_bytes(shop.working_file)
    (input, complaint) = each(
      (line(7), "Line 6 is missing: that was line 7."),
      ("7: lost", "Line 6 is missing: that was line 7."),
      (miscopied(line(4), 9), "Line 4 fails its check."),
      ("5: J9JR F?KJ", "Line 5 can't be held with a character that can't be read."),
      ("6: 4207 2A51 FY95 3JC", "Line 6 can't be held: it has too many"),
      ("6: 4207", "Line 6 can't be held: it has too many"),
      ("6: {"4207".repeat(7)}", "Line 6 can't be held: it has too many"),
      (sample_spares[0].replace("X", "?"), "Spare line 1-7/3 can't be held with a character"),
      ("3-6/3: 4KNM 2W7R 75PY N0MA", "Spare line 3-6/3 can't be held: it has too many"),
    )
    expect flagged([input]).starts_with(complaint)
    expect scenarios.read_file_bytes(shop.working_file) == before
  })
}

test "typing a lost or held line again replaces it, but an accepted one can't be lost"
    with scenarios {
  with_line_4_lost(() => {
    _ = replay(["5: lost", line(6), miscopied(line(7), 9)])
    expect replay([line(5), "6: lost", line(7), "3: lost"])
      == "Line 5 is held.\nLine 6 is lost.\nLine 7 is held.\n"
        + "Line 3 is already here, and isn't counted again.\n{asking_for(8)}"
    expect run("status").contains("Lost lines: 4, 6\n")
    expect replay([line(4), line(6)])
      .ends_with("Line 7 is right. Its entry goes on.\n{asking_for(8)}")
  })
}

test "a held line that fails is asked for again, and the later ones stay held" with scenarios {
  with_line_4_lost(() => {
    _ = replay([line(5), miscopied(line(6), 9), line(7)])
    said = flagged([line(4)])
    expect said.contains("2027-01-05.\nLine 6 fails its check. Most likely one character is wrong.")
    expect run("status") == "A restore is under way.\n{asking_for(6)}"
    expect flagged([line(8)]) == "Line 6 is missing: that was line 8.\n"
    expect replay([line(7)]) == "Line 7 is held.\n{asking_for(6)}"
    expect replay([line(6)]).ends_with("Line 7 is right. Its entry goes on.\n{asking_for(8)}")
  })
}

test "a held line that disagrees with its entry drops it, and the later ones stay held"
    with scenarios {
  in_stocked_shop(() => {
    other_notebook = close_day()
    run_all(["restore --replace"])
    _ = replay(["1: lost", other_notebook[1], line(3), line(4)])
    expect flagged([line(1)]).ends_with("Type it again from line 1.\n")
    expect replay([line(1), line(2), line(3)])
      .ends_with("Line 4 is right. Its entry goes on.\n{asking_for(5)}")
  })
}

test "a restore can't finish past a lost line, but can give up before it" with scenarios {
  with_line_4_lost(() => {
    _ = replay([line(5), line(6), sample_spares[1]])
    expect run_command("finish {each(4, 5, 6)}") == refusal(
      "Line 4 is missing. {goes_on_to(8)} "
        + "If a label is miscopied, give up all after 3 by `finish 3 --give-up`."
    )

    _ = replay(["7: lost", line(8)])
    expect run_command("finish {each(4, 5, 6)} {each("", "--without-notebook")}")
      == refusal("Line 4 is missing. Use `replay`, or give up all after 3 by `finish 3`.")
    expect run("finish 3")
      .ends_with("after 3, cross them out.\nCross out any spare line that covers them, too.\n")
    expect run("status").starts_with("Lines to copy and confirm: 0\nLines with no spare: 3\n")
  })
}

test "status says when a spare line covers two lost lines" with scenarios {
  with_line_4_lost(() => {
    _ = replay([line(5), "6: lost", "7: lost", line(8)] + sample_spares)
    expect run("status")
      == "A restore is under way.\nLost lines: 4, 6, 7\n"
        + "Spare line 1-7/3 can't help, as it covers two or more lost lines: 4, 7\n{asking_for(9)}"
  })
}

test "she isn't kept at the prompt for a lost line that the backup has" with scenarios {
  in_stocked_shop(() => {
    monday = close_day()
    run_all(["restore {back_up()} --replace"])
    typing = start_command("replay", has_terminal: true)
    type_line(typing, "1: lost", "(line 2) ")
    type_line(typing, monday[1], "(line 3) ")
    run_all(["finish 2"])
    expect close_day() == monday[..1]
  })
}

test "whatever fails, a restore keeps all that it called lost or held" with scenarios {
  with_line_4_lost(() => {
    typed = [line(5), line(6), "7: lost", sample_spares[0]]
    said = simulate(() => try_replay(typed)).stdout
    scenarios.power_loss()

    status = run("status")
    answered = said.count(" is held.") + said.count(" is lost.")
    expect [5, 6, 7, 8].any(
      next => next >= min(5 + answered, 8) and status.ends_with(asking_for(next))
    )
    expect status.contains(if answered >= 3 { "Lost lines: 4, 7\n" } else { "Lost lines: 4" })
    expect answered < 4 or status.contains("Spare line 1-7/3 can't help")
  })
}

test "lines that are held from two windows at once are both kept" with scenarios {
  with_line_4_lost(
    () => check_concurrent(
      "replay",
      "replay",
      reads: ["status"],
      first_input: each(line(4), "6: lost"),
      second_input: "5: lost",
    )
  )
}

test "a torn notebook with a slip in it is restored, and gets its spare lines again"
    with scenarios {
  on_new_computer(() => {
    expect run("restore") == asking_for(1)
    slip = "6: 4277 2A51 FY95 3JC3"
    torn: List<Text> = [line(1), line(2), "3: lost", "4: lost", "5: lost", slip, line(7), line(8)]
    expect flagged(torn + sample_spares) == """
      Line 1 is right. Its entry goes on.
      Line 2 is right. Its entry goes on.
      Line 3 is lost.
      Line 4 is lost.
      Line 5 is lost.
      Line 6 is held.
      Line 7 is held.
      Line 8 is held.
      Spare line 1-7/3 is held.
      Spare line 2-8/3 is held.
      Spare line 3-6/3 is held.
      Line 3 can't be rebuilt. Check these: 6, 3-6/3

      """
    expect replay([line(6)]) == """
      Line 6 is held.
      Line 3 is rebuilt. Write it in the notebook:
        3: 0HND 0H2Q Q6DR JD87
      Line 3 is right. The stock is back to the closing on 2027-01-04.
      Line 4 is rebuilt. Write it in the notebook:
        4: H021 KN60 JY13 3JE2 KD1N 8VM1
      Line 4 is right. Its entry goes on.
      Line 5 is rebuilt. Write it in the notebook:
        5: J9JR F9KJ
      Line 5 is right. The stock is back to the closing on 2027-01-05.
      Line 6 is right. The stock is back to the closing on 2027-01-06.
      Line 7 is right. Its entry goes on.
      Line 8 is right. The stock is back to the closing on 2027-01-07.
      {asking_for(9)}
      """
    expect run("finish 8") == """
      Restored. The storeroom has 6 items and goes up to line 8, closed on 2027-01-07.
      Record again whatever moved after that.
      If the notebook has any lines after 8, cross them out.
      Cross out any spare line that covers them, too.

      """
    expect run("stock") == last_stock

    heading = "Copy this into the notebook, then type it back with `confirm`:\n\n"
    expect run("spare 3") == "{heading}{sample_spares.join("\n")}\n"
    outcome =
      run_command("confirm", input: "{sample_spares[2]}\n1-7/3: nenm x8or 48a8 68ve pmy9 wg59\n")
    expect outcome.stdout == "Spare line 3-6/3 is right.\nSpare line 1-7/3 is right.\n"
    expect outcome.exit_code == 1 and outcome.stderr.contains("2-8/3")
    expect run("close") == "{heading}{sample_spares[1]}\n"
  })
}

test "any three neighbouring lines come back, whether the spare lines are first or last"
    with scenarios {
  on_new_computer(() => {
    run_all(["restore"])
    first = each(1..=6)
    torn = notebook_with_gap(first, 3)
    said = replay(each(torn + sample_spares, sample_spares + torn))
    expect shop.notebook_lines(said) == sample_notebook[first - 1..first + 2]
    run_all(["finish 8"])
    expect run("stock") == last_stock
  })
}

test "a notebook that can't be rebuilt can be corrected, and piped again from its start"
    with scenarios {
  with_line_4_lost(() => {
    torn: List<Text> = [line(3), "4: lost", line(5), line(6), line(7)]
    complaint = "Line 4 can't be rebuilt. Check these: 7, 1-7/3\n"
    for _ in 0..2 {
      said = flagged(torn + [miscopied(sample_spares[0], 9)])
      expect said.ends_with("Spare line 1-7/3 is held.\n{complaint}") and said.count(complaint) == 1
    }

    expect flagged([line(8)]) == "Line 8 is held.\n{complaint}"
    expect replay(torn + [sample_spares[0]]).contains("Line 8 is right.")
  })
}

test "a spare line that's wrong or can't help doesn't get in the way of another" with scenarios {
  with_line_4_lost(() => {
    far = sample_spares[0].replace("1-7/3", "1-9223372036854775807/1")
    expect flagged([far, sample_spares[0].replace("1-7/3", "4-4/3")])
      .ends_with("Line 4 can't be rebuilt. Check these: 4-4/3\n")
    expect replay([line(4).replace("4:", "4-4/2:")]).contains("Line 4 is right.")
  })
}

test "whatever fails, lines are rebuilt and applied together or not at all" with scenarios {
  with_line_4_lost(() => {
    _ = replay([line(5), line(6), line(7)])
    check_all_or_nothing("replay", input: sample_spares[0], reads: ["status"])
  })
}

test "a line that can't be rebuilt is reported once, when the piped lines end" with scenarios {
  with_line_4_lost(() => {
    _ = replay([line(5), miscopied(line(6), 9), "7: lost"])
    _ = flagged([line(4)])
    _ = replay([miscopied(sample_spares[0], 9)])
    expect flagged([line(6), line(8)])
      .ends_with("2027-01-06.\nLine 8 is held.\nLine 7 can't be rebuilt. Check these: 1-7/3\n")
    expect run("status").ends_with(asking_for(9))
  })
}

test "a person is told at once that a line can't be rebuilt" with scenarios {
  with_line_4_lost(() => {
    typing = start_command("replay", has_terminal: true)
    type_line(typing, sample_spares[0].replace("1-7/3", "4-4/3"), "Line 4 can't be rebuilt.")
    typing.type_text("\n")
    expect typing.wait_for_exit(1s) == 0
    expect typing.terminal_output().count("can't be rebuilt") == 1
  })
}

test "a held slip stops the run that typed it at once, and a later run only if it isn't corrected"
    with scenarios {
  with_line_4_lost(() => {
    held: List<Text> = [line(5), miscopied(line(6), 9)]
    rest: List<Text> = [line(4), sample_spares[2]]
    if each(true, false) {
      expect flagged(held + rest + [line(6)]).ends_with("^\n")
    } else {
      _ = replay(held)
      expect flagged(rest).ends_with("^\nSpare line 3-6/3 is held.\n")
    }

    expect run("status").ends_with(asking_for(6))
  })
}

test "if the backup has the notebook's lost last line, it's trusted, or left out and rebuilt"
    with scenarios {
  on_new_computer(() => {
    run_all(["restore"])
    _ = replay(sample_notebook)
    run_all(["finish 8"])
    backup = back_up()

    is_trusted = each(true, false)
    run_all(["restore {backup} --replace {if is_trusted { "" } else { "--up-to 7" }}"])
    _ = replay([line(7), "8: lost", sample_spares[1]])
    expect run_command("finish 8").exit_code == if is_trusted { 1 } else { 0 }
    if is_trusted { run_all(["finish 8 --without-notebook"]) }
    expect run("stock") == last_stock
  })
}

fn goes_on_to(number: Int) -> Text {
  "The spare lines show that the notebook goes on to line {number}. "
    + "Type each line up to there, or mark it lost."
}

test "the spare lines show that the last page is torn off, and rebuild it" with scenarios {
  on_new_computer(() => {
    run_all(["restore"])
    said = replay(sample_notebook[..6] + sample_spares)
    before = scenarios.read_file_bytes(shop.working_file)
    expect run_command("finish 6 {each("", "--without-notebook")}")
      == refusal("{goes_on_to(8)} If a label is miscopied, add --give-up.")
    expect scenarios.read_file_bytes(shop.working_file) == before

    expect said.ends_with("is held.\n{goes_on_to(8)}\n{asking_for(7)}")
    expect run("status") == "A restore is under way.\n{goes_on_to(8)}\n{asking_for(7)}"
    expect replay(["7: lost", "8: lost"]).ends_with("2027-01-07.\n{asking_for(9)}")
    run_all(["finish 8"])
    expect run("stock") == last_stock
  })
}

test "the warning names the last line that isn't accepted, held or lost" with scenarios {
  with_line_4_lost(() => {
    _ = replay([line(5), miscopied(line(6), 9), line(7), line(8), "9: lost"])
    _ = flagged([line(4)])
    (label, last) = each(("3-9/3", some(6)), ("2-8/3", none), ("7-9/1", none), ("2-11/3", 11))
    said = replay([sample_spares[0].replace("1-7/3", label)])
    warning = if last is some(number) { "{goes_on_to(number)}\n" } else { "" }
    expect said == "Spare line {label} is held.\n{warning}{asking_for(6)}"
  })
}

test "--give-up gets past a miscopied label, and past nothing else" with scenarios {
  on_new_computer(() => {
    run_all(["restore"])
    last = each(10, Int.max_value())
    _ = replay(sample_notebook + [sample_spares[0].replace("1-7/3", "1-{last}/3")])
    expect run_command("finish 8").stderr.contains(goes_on_to(last))
    expect run_command("finish {each(6, 7, 9)} --give-up").exit_code == 1
    run_all(["finish 8 --give-up"])
    expect run("stock") == last_stock

    run_all(["restore {back_up()} --replace"])
    expect run_command("finish 8 --give-up").stderr.contains("Type line 8 into `replay`")
  })
}

test "a notebook with two slips is corrected, and restored by its second run" with scenarios {
  on_new_computer(() => {
    expect run("restore") == asking_for(1)
    held = "Line 1 is lost.\n" + List.filled_by(6, at => "Line {at + 2} is held.\n").join("")
    var torn: List<Text> = [Text("1: lost")] + sample_notebook[1..7]
    slips = torn.map(text => text.replace("KN60", "KN6D").replace("K0CM", "K0GM"))
    expect flagged(slips + sample_spares[..1])
      == "{held}Spare line 1-7/3 is held.\nLine 1 can't be rebuilt. Check these: 4, 7, 1-7/3\n"

    expect replay(torn + sample_spares[..2]) == held + """
      Line 1 is rebuilt. Write it in the notebook:
        1: JEHJ NJD4 J824 YG0C DWF8 RYDV
      Line 1 is right. Its entry goes on.
      Line 2 is right. Its entry goes on.
      Line 3 is right. The stock is back to the closing on 2027-01-04.
      Line 4 is right. Its entry goes on.
      Line 5 is right. The stock is back to the closing on 2027-01-05.
      Line 6 is right. The stock is back to the closing on 2027-01-06.
      Line 7 is right. Its entry goes on.
      Spare line 1-7/3 is held.
      Spare line 2-8/3 is held.
      {goes_on_to(8)}
      {asking_for(8)}
      """
    expect run_command("finish 6")
      == refusal("{goes_on_to(8)} If a label is miscopied, add --give-up.")
    expect replay(["8: lost"]) == """
      Line 8 is lost.
      Line 8 is rebuilt. Write it in the notebook:
        8: 18Y5 YY7M
      Line 8 is right. The stock is back to the closing on 2027-01-07.
      {asking_for(9)}
      """
    expect run("finish 8") == """
      Restored. The storeroom has 6 items and goes up to line 8, closed on 2027-01-07.
      Record again whatever moved after that.
      If the notebook has any lines after 8, cross them out.
      Cross out any spare line that covers them, too.

      """

    expect run("--folder data/paperstock/v restore {shop.working_file}")
      == "The backup has 6 items and goes up to line 8, closed on 2027-01-07.\n{asking_for(9)}"
    outcome = run_command("--folder data/paperstock/v finish 8")
    expect outcome.exit_code == 1 and outcome.stdout == "" and outcome.stderr.contains("--up-to 7`")
  })
}

test "a miscopied label doesn't stop the corrected notebook" with scenarios {
  on_new_computer(() => {
    run_all(["restore"])
    torn = notebook_with_gap(1, 1)
    _ = flagged([sample_spares[0].replace("1-7/3", "1-4/3")] + torn[..4])
    _ = replay(sample_spares[..1] + torn)
    run_all(["finish 8"])
    expect run("stock") == last_stock
  })
}

type Copying = right | slip | lost
type SpareCopying = right | slip | wrong_label | left_out
type FirstLost = Int where 1 <= it <= 8
type LostCount = Int where 1 <= it <= 3

test "whatever slips were held before, the corrected notebook restores in one piped run" (
  earlier: [Copying; 7],
  earlier_spares: [SpareCopying; 3],
  first_lost: FirstLost,
  lost_count: LostCount,
  has_spares_first: Bool,
) with scenarios {
  on_new_computer(() => {
    run_all(["restore"])
    var tries: List<Text> = ["1: lost"]
    for at, copying in earlier {
      tries.push(match copying {
        :right => line(at + 2)
        :slip => miscopied(line(at + 2), 9)
        :lost => "{at + 2}: lost"
      })
    }

    for at, copying in earlier_spares {
      spare = sample_spares[at]
      tries.push(match copying {
        :right => spare
        :slip => miscopied(spare, 9)
        :wrong_label => "{at + 1}-{at + 3}/1{spare[5..]}"
        :left_out => ""
      })
    }

    for text in tries { _ = try_replay([text]) }

    torn = notebook_with_gap(first_lost, lost_count)
    _ = replay(if has_spares_first { sample_spares + torn } else { torn + sample_spares })
    run_all(["finish 8"])
    expect run("stock") == last_stock
  })
}

test "a notebook that's restored as far as a held slip carries on, and makes a good backup"
    with scenarios {
  on_new_computer(() => {
    expect run("restore") == asking_for(1)
    slip = "6: 4277 2A51 FY95 3JC3"
    typed: List<Text> = [
      sample_spares[1],
      line(1),
      line(2),
      line(3),
      "4: lost",
      line(5),
      slip,
      line(4),
      line(6),
    ]
    expect flagged(typed) == """
      Spare line 2-8/3 is held.
      Line 1 is right. Its entry goes on.
      Line 2 is right. Its entry goes on.
      Line 3 is right. The stock is back to the closing on 2027-01-04.
      Line 4 is lost.
      Line 5 is held.
      Line 6 is held.
      Line 4 is right. Its entry goes on.
      Line 5 is right. The stock is back to the closing on 2027-01-05.
      Line 6 fails its check. Most likely one character is wrong.
      If this could be what was meant, correct the notebook and type it in:
        6: 4207 2A51 FY95 3JC3
             ^

      """
    expect run("finish 5 --give-up") == """
      Restored. The storeroom has 5 items and goes up to line 5, closed on 2027-01-05.
      Record again whatever moved after that.
      If the notebook has any lines after 5, cross them out.
      Cross out any spare line that covers them, too.

      """
    expect run("out 1 Palm\u{200e} \u{a0}OIL\u{200b}") == "Saved. palm oil: 24\n"
    expect run("spare 2") == """
      Copy this into the notebook, then type it back with `confirm`:

      1-5/2: 59TR 5E3F AFFX HX8K DWF8 RYDV
      2-4/2: XY81 68FY K31H PHEM WDJ0 5P82

      """

    outcome = run_command("confirm", input: """
      5: J9JR F9KJ
      1-5/2: 59TR 5E3F AFFX HX8K DWF8 RYDV
      2-4/2: XY81 6XFY K31H PHEM WDJ0 5P82
      """)
    expect outcome.exit_code == 1 and outcome.stderr.contains("Stopped")
    expect outcome.stdout == """
      Line 5 is right.
      Spare line 1-5/2 is right.
      Spare line 2-4/2 is different. Make sure that the notebook says this, and type it again:
        2-4/2: XY81 68FY K31H PHEM WDJ0 5P82
                     ^

      """

    expect run("--folder data/paperstock/v restore {shop.working_file} --up-to 4")
      == "The part of the backup that's used has 4 items and goes up to line 3, "
        + "closed on 2027-01-04.\n{asking_for(4)}"
    expect run("--folder data/paperstock/v finish 3 --without-notebook") == """
      Restored. The storeroom has 4 items and goes up to line 3, closed on 2027-01-04.
      Record again whatever moved after that.
      If the notebook has any lines after 3, cross them out.
      Cross out any spare line that covers them, too.

      """
  })
}
