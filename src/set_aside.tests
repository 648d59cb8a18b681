// A restore never destroys the working file that's there, but sets it aside.
import file_details
import server/scenarios { check_concurrent, read_file_bytes, remove_file, run_command, write_file }
import ./shop { back_up, in_stocked_shop, monday_stock, run, run_all, working_file }

// Replaces the working file, and returns the path of the copy that was kept.
fn set_aside(backup: Str = "") -> Text {
  said = run("restore {backup} --replace").lines()[0]
  name = said.cut_last(' ').1 else panic("it says what it kept")
  "data/paperstock/{name.trim_suffix(".")}"
}

test "a working file is only replaced on request, and is kept" with scenarios {
  in_stocked_shop(() => {
    backup = back_up()
    if each(true, false) { write_file(working_file, "damaged") }
    before = read_file_bytes(working_file)
    write_file("torn", "paperstock 1\n")
    expect run_command("restore {backup}").exit_code == 1
    expect run_command("restore torn --replace").exit_code == 3
    expect read_file_bytes(working_file) == before

    expect read_file_bytes(set_aside(backup)) == before
  })
}

fn make_unreadable() {
  scenarios.main_host().edit_disk((edit disk) => {
    with Fs, Disk, FileInfo, FileControl = edit disk { file_details.chmod(working_file, 0) }
  })
}

fn damage(is_readable: Bool) {
  write_file(working_file, "damaged")
  if not is_readable { make_unreadable() }
}

test "a working file that can't be read doesn't stop a restore, and is kept" with scenarios {
  in_stocked_shop(() => {
    backup = back_up()
    before = read_file_bytes(working_file)
    make_unreadable()
    expect run_command("stock").exit_code == 3
    expect run_command("restore {backup}").exit_code == 1

    kept = set_aside(backup)
    run_all(["finish 0"])
    expect run("stock") == monday_stock

    damage(is_readable: false)
    expect scenarios.read_file(set_aside(backup)) == "damaged" and read_file_bytes(kept) == before
  })
}

test "every file that was set aside is still there after later restores" with scenarios {
  in_stocked_shop(() => {
    sound = set_aside()
    half_restored = set_aside()
    damaged = ["damaged 1", "damaged 2"].map(contents => {
      write_file(working_file, contents)
      set_aside()
    })

    expect damaged.map(path => scenarios.read_file(path) else "") == ["damaged 1", "damaged 2"]
    expect run_command("restore {half_restored} --replace").exit_code == 3
    run_all(["restore {sound} --replace", "finish 0"])
    expect run("stock") == monday_stock
  })
}

test "whatever fails, a replaced file is in its place or set aside" with scenarios {
  in_stocked_shop(() => {
    is_readable = each(true, false)
    damage(is_readable)
    kept = set_aside()
    remove_file(kept)
    damage(is_readable)

    _ = simulate(() => run_command("restore --replace"))
    scenarios.power_loss()
    moved = "data/paperstock/set-aside-unread-1"  // Reading a sound file can fail too.
    expect [Text(working_file), kept, moved].any(path => scenarios.read_file(path) == "damaged")
  })
}

test "a sale made while the file is being replaced is refused, or is in the copy" with scenarios {
  in_stocked_shop(() => check_concurrent("restore --replace", "out 3 rice"))
}

test "starting and restoring at once don't replace each other's file" with scenarios {
  (first, second) = each(("start", "restore"), ("restore", "start"))
  shop.on_new_computer(() => check_concurrent(first, second, reads: ["status"]))
}
