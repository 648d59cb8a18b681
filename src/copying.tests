import server/scenarios { check_all_or_nothing, check_concurrent }
import ./shop { close_day, in_stocked_shop, on_new_computer, run, run_all }

test "there's nothing to copy until something has moved" with scenarios {
  on_new_computer(() => {
    run_all(["start"])
    expect run("close") == "Nothing to copy. The notebook is up to date.\n"
  })
}

test "lines that aren't confirmed stay in the next entry, unchanged" with scenarios {
  in_stocked_shop(() => {
    monday = close_day()
    expect monday.size == 2 and close_day() == monday

    scenarios.move_clock(24h)
    run_all(["out 3 rice"])
    tuesday = close_day()
    expect tuesday.size == 3 and tuesday.starts_with(monday)
    expect run("status") == "Lines to copy and confirm: 3\nMovements since the last closing: 0\n"
  })
}

test "whatever fails, a day is closed whole or not at all" with scenarios {
  in_stocked_shop(() => check_all_or_nothing("close", reads: ["stock", "status"]))
}

test "a sale at closing time is in this entry or the next" with scenarios {
  other = each("out 1 rice", "close")
  in_stocked_shop(() => check_concurrent("close", other, reads: ["stock", "status", "close"]))
}
