import server/scenarios { check_all_or_nothing, read_file_bytes, run_command, write_file }
import ./shop { back_up, close_day, in_stocked_shop, refusal, replay, run, run_all, working_file }

test "a later backup leaves an earlier one alone" with scenarios {
  in_stocked_shop(() => {
    first = back_up()
    run_all(["new salt"])
    second = back_up()
    _ = close_day()
    third = back_up()

    expect run("check {first}") == "This backup is sound. It has 2 items and no lines.\n"
    expect run("check {second}") == "This backup is sound. It has 3 items and no lines.\n"
    expect run("check {third}").contains("It has 3 items and goes up to line 2, closed on ")
  })
}

test "a backup warns of the same disk, and needs its folder to be there" with scenarios {
  in_stocked_shop(() => {
    expect run("backup data").contains("same disk")
    expect run_command("backup unplugged").exit_code == 3
  })
}

test "a backup on another disk gets no warning" with scenarios {
  in_stocked_shop(() => {
    write_file("stick/label", "")
    scenarios.main_host().edit_disk(disk => disk.mount("stick"))
    expect run("backup stick").lines() is [saved] and saved.starts_with("Saved ")
  })
}

test "a damaged backup is refused" with scenarios {
  in_stocked_shop(() => {
    file = read_file_bytes(back_up()) else panic("it was saved")
    write_file("torn", file[..each(0, 20, file.size - 1)])
    expect run_command("check torn") == refusal("That file is damaged, or isn't a backup.", 3)
  })
}

test "a damaged working file isn't backed up" with scenarios {
  in_stocked_shop(() => {
    write_file(working_file, "")
    expect run_command("backup data").exit_code == 3
  })
}

test "whatever fails, a backup is whole or isn't there" with scenarios {
  in_stocked_shop(() => {
    write_file("stick/label", "")
    check_all_or_nothing("backup stick")
  })
}

test "a backup has no line that a power cut could take back" with scenarios {
  in_stocked_shop(() => {
    _ = simulate(() => run_command("close"))
    backup = back_up()
    scenarios.power_loss()

    // If the closing was lost, this sale goes into new lines with the same numbers.
    run_all(["out 3 rice"])
    notebook = close_day()
    run_all(["restore {backup} --replace"])
    _ = replay(notebook)
    run_all(["finish {notebook.size}"])
    expect run("stock") == "palm oil   8\nrice      17\n"
  })
}
