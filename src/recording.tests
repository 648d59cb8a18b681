import server/scenarios {
  check_all_or_nothing, check_concurrent, read_file_bytes, run_command, write_file,
}
import ./shop { close_day, in_stocked_shop, on_new_computer, refusal, run, run_all, working_file }

test "a day's movements are saved and shown" with scenarios {
  in_stocked_shop(() => {
    expect run("out 3 Rice") == "Saved. rice: 17\n"
    expect run("count 7 palm oil") == "Saved. palm oil: 7\n"
    expect run("stock") == "palm oil   7\nrice      17\n"
    expect run("status").ends_with("  in 8 palm oil\n  out 3 rice\n  count 7 palm oil\n")
  })
}

test "a command that's refused changes nothing" with scenarios {
  in_stocked_shop(() => {
    before = read_file_bytes(working_file)
    expect run_command("out 21 rice")
      == refusal(`The stock of "rice" is only 20. If that is wrong, use ` + "`count`.")
    expect run_command("new RICE") == refusal(`"rice" is already an item.`)
    expect run_command("start")
      == refusal("There is already a storeroom here. `restore --replace` would set it aside.")
    expect run_command("in 1 rise").exit_code == 1
    expect run_command("new ' '")
      == refusal("An item's name can't be blank, or have control characters.")
    for bad in ["in 0 rice", "out -1 rice", "count -1 rice", "in 1.5 rice", "in 1"] {
      expect run_command(bad).exit_code == 2
    }

    expect read_file_bytes(working_file) == before
  })
}

test "a space or a mark that she can't see doesn't make a second item" with scenarios {
  in_stocked_shop(() => {
    name = each("palm\u{a0}oil", "palm oil\u{200b}")
    expect run_command("new {name}") == refusal(`"palm oil" is already an item.`)
    expect run("out 3 {name}") == "Saved. palm oil: 5\n"
    expect run_command("new \u{200b}").exit_code == 1
  })
}

test "a direction mark doesn't count, in any command that takes a name" with scenarios {
  in_stocked_shop(() => {
    mark = each("\u{200e}", "\u{200f}", "\u{61c}", "\u{202a}", "\u{202c}", "\u{2066}", "\u{2069}")
    expect run("in 5 rice{mark}") == "Saved. rice: 25\n"
    expect run("out 1 {mark}ri{mark}ce") == "Saved. rice: 24\n"
    expect run("count 3 palm {mark} oil") == "Saved. palm oil: 3\n"
    expect run("new {mark}salt{mark}") == "Saved. salt: 0\n"
    expect run_command("new rice{mark}") == refusal(`"rice" is already an item.`)
    expect run_command("new {mark}")
      == refusal("An item's name can't be blank, or have control characters.")
  })
}

test "lost files aren't taken for an empty storeroom" with scenarios {
  on_new_computer(() => {
    outcome = run_command(each("stock", "new rice"))
    expect outcome.exit_code == 1 and outcome.stderr.contains("There is no storeroom here.")
  })
}

test "a damaged file is neither used nor overwritten" with scenarios {
  in_stocked_shop(() => {
    var file = read_file_bytes(working_file) else panic("the shop has been started")
    file[file.size / 2] ^= 1
    write_file(working_file, file)

    outcome = run_command(each("stock", "in 1 rice"))
    expect outcome.exit_code == 3 and outcome.stderr.contains("The working file is damaged.")
    expect run_command("start").exit_code == 1
    expect read_file_bytes(working_file) == file
  })
}

test "a movement that can't be saved is reported as disk trouble" with scenarios {
  in_stocked_shop(() => {
    scenarios.set_disk_fault(:full)
    outcome = run_command("out 3 rice")
    expect outcome.exit_code == 3 and outcome.stdout.is_empty()
    expect outcome.stderr.contains("This may not have been saved")
  })
}

test "whatever fails, a storeroom is started whole or not at all" with scenarios {
  on_new_computer(() => check_all_or_nothing("start", reads: ["stock"]))
}

test "whatever fails, a movement is saved whole or not at all" with scenarios {
  in_stocked_shop(() => check_all_or_nothing("out 3 rice", reads: ["stock", "status"]))
}

test "a movement that she's told is there, after a run that failed, survives a power cut"
    with scenarios {
  in_stocked_shop(() => {
    _ = simulate(() => run_command("new salt"))
    is_there = if each(true, false) {
      run("status").contains("new salt")
    } else {
      run_command("new salt") == refusal(`"salt" is already an item.`)
    }

    scenarios.power_loss()
    expect not is_there or run("stock").contains("salt")
  })
}

test "two people at once act as if one came after the other" with scenarios {
  other = each("out 15 rice", "in 1 rice", "stock")
  in_stocked_shop(() => check_concurrent("out 10 rice", other, reads: ["stock", "status"]))
}

fn nothing_to_undo() -> scenarios.CommandResult {
  refusal("There is nothing to undo since the last closing.")
}

test "a wrong amount and a misspelled item are taken back, and leave no row behind" with scenarios {
  on_new_computer(() => {
    expect run("start") == "Started an empty storeroom. List its items with `new`.\n"
    expect run_command("undo") == nothing_to_undo()
    expect run("new rice") == "Saved. rice: 0\n"
    expect run("in 200 rice") == "Saved. rice: 200\n"
    expect run("new ryce") == "Saved. ryce: 0\n"
    expect run("undo") == "Took back: new ryce\nSaved. ryce is no longer listed.\n"
    expect run("undo") == "Took back: in 200 rice\nSaved. rice: 0\n"
    expect run("status")
      == "Lines to copy and confirm: 0\nLines with no spare: 0\n"
        + "Movements since the last closing: 1\n  new rice\n"
    expect run("new ryce") == "Saved. ryce: 0\n"
  })
}

test "each undo goes one movement further back, as far as the closing" with scenarios {
  in_stocked_shop(() => {
    waiting = close_day()
    run_all(["count 9 Rice", "out 3 rice", "count 0 palm oil", "count 50 rice"])
    expect run("undo") == "Took back: count 50 rice\nSaved. rice: 6\n"
    expect run("undo") == "Took back: count 0 palm oil\nSaved. palm oil: 8\n"
    expect run("undo") == "Took back: out 3 rice\nSaved. rice: 9\n"
    expect run("undo") == "Took back: count 9 rice\nSaved. rice: 20\n"

    before = read_file_bytes(working_file)
    expect run_command("undo") == nothing_to_undo()
    expect read_file_bytes(working_file) == before

    // The day gets one line, however often it's closed.
    entry = close_day()
    expect entry.starts_with(waiting) and entry.size == waiting.size + 1 and close_day() == entry
  })
}

test "undo takes no arguments, and is in the help" with scenarios {
  in_stocked_shop(() => {
    expect run_command("undo 2").exit_code == 2
    expect run("--help").contains("\n  undo ")
  })
}

test "whatever fails, an undo is saved whole or not at all" with scenarios {
  in_stocked_shop(() => check_all_or_nothing("undo", reads: ["stock", "status"]))
}

test "an undo takes turns with whatever someone else is doing" with scenarios {
  other = each("undo", "out 8 palm oil", "close")
  in_stocked_shop(() => check_concurrent("undo", other, reads: ["stock", "status"]))
}
