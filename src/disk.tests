import codec
import server/scenarios { write_file }
import ./shop { on_new_computer, replay, run, run_all }

test "a file with any byte changed, or cut short anywhere, is refused" {
  var file = with_checksum("some stock")
  expect checked_contents(file) == "some stock".bytes

  at = each(0..file.size)
  expect checked_contents(file[..at]) is none
  file[at] ^= 1
  expect checked_contents(file) is none
}

// The first version wrote these files and lines. Don't make them again: if a test of them fails,
// the backups that traders already have can't be read any more.
const first_notebook: List<Text> = [
  "1: J5HJ NK62 J824 YXW1 XRAX 5FNP",
  "2: R9XT DXN0 QXT3 XQ0Y 0H4P 5D40",
  "3: K31K 64YT",
  "4: HA02 K0CM YMFD 0MFW G0KM C8DJ",
  "5: 4Y12 0502 1RN6 9PP9",
]

// It has lines 1 to 3, of which only the first is confirmed, and a movement of each kind since.
const first_backup = """
  cGFwZXJzdG9jayAxCsH8HYXXNxs8mUHYx3LogysImUFiwxlbUYH2CaIC3zCqxERyaWNlFEjhurnMgHfDoABYIOCG
  A+kSKo9IEUFT2eYalznTR21iuovrPDPIdbZFsvzFpALfMJvqRHJpY2XBw+gDSOG6ucyAd8OgwclcBURzYWx0wCPB
  RHNhbHTBXKQCgfYJowLfMKrERHJpY2URSOG6ucyAd8OgBURzYWx0AqMCpzR2a1gYEQUQERQSBgIRCAIEHBsaARsX
  ChsFDhQVAVgYFwkbGAwbFAAWGxgDGxYAHAAQBBUFDAQAAkgSAwESBgQcGANCAgNKIm2XbdUTyE4ofhhkcXcPdEt7
  74pa9sxRFGVHaaty3A==
  """

// This restore has accepted line 1.
const first_restore = """
  cGFwZXJzdG9jayAxCsHuTIIc1QTvhdc3GzyZQdjHcuiDKwiZQWLDAIH2CWBYIAAAAAAAAAAAAAAAAAAAAAAAAAAA
  AAAAAAAAAAAAAAAAYIH2CWBgQKECpzR2a1gYEQUQERQSBgIRCAIEHBsaARsXChsFDhQVAUpefie8PPrlvhDBWZez
  1piKVC0B8EzFTKG9PvPAhkZz
  """

const last_stock = "rice          18\nsalt           2\ntomato paste   0\nẹ̀wà            5\n"

fn write_sample(path: Str, sample: Str) {
  write_file(path, codec.from_base64(sample.replace("\n", "")) else panic("it's base64"))
}

test "a backup from the first version still restores" with scenarios {
  on_new_computer(() => {
    write_sample("old.backup", first_backup)
    expect run("restore old.backup").contains("from line 2.")
    _ = replay(first_notebook[1..])
    run_all(["finish 5"])
    expect run("stock") == last_stock
  })
}

test "a working file from the first version still has all that isn't on paper" with scenarios {
  on_new_computer(() => {
    write_sample(shop.working_file, first_backup)
    expect run("status")
      == "Lines to copy and confirm: 2\nLines with no spare: 3\nMovements since the last closing: 4\n"
        + "  out 3 rice\n  count 5 ẹ̀wà\n  new salt\n  in 2 salt\n"
  })
}

test "movements that the first version recorded can be taken back" with scenarios {
  on_new_computer(() => {
    write_sample(shop.working_file, first_backup)
    expect run("undo") == "Took back: in 2 salt\nSaved. salt: 0\n"
    expect run("undo") == "Took back: new salt\nSaved. salt is no longer listed.\n"
    expect run("undo") == "Took back: count 5 ẹ̀wà\nSaved. ẹ̀wà: 0\n"
    expect run("undo") == "Took back: out 3 rice\nSaved. rice: 20\n"
  })
}

test "a restore that the first version began still carries on" with scenarios {
  on_new_computer(() => {
    write_sample(shop.working_file, first_restore)
    _ = replay(first_notebook[1..])
    run_all(["finish 5"])
    expect run("stock") == last_stock
  })
}

// The last version with no spare lines wrote this. It has accepted line 1.
const second_restore = """
  cGFwZXJzdG9jayAxCsHuTIOUQRzVBO8Ahdc3GzyZQdjHcuiDKwiZQWLDAIH2CWBYIAAAAAAAAAAAAAAAAAAAAAAA
  AAAAAAAAAAAAAAAAAAAAYIH2CWBgQKECpzR2a1gYEA4QERQSBgIRCAIEGhsFGwAKBhwUAAoNAUlaHVtjKRZeSAJi
  i2Jzw6MHd0LXqes3GIn5CZnDhRil
  """

test "a restore that was begun before there were spare lines still carries on" with scenarios {
  on_new_computer(() => {
    write_sample(shop.working_file, second_restore)
    _ = replay(["2: G0CD WF8C Y0H4 8AWN YRXF"])
    run_all(["finish 2"])
    expect run("stock") == "palm oil    0\nrice 50kg  20\n"
  })
}

// The last version with no `undo` wrote this. It has line 1, with 20 of rice, a spare line, and
// three movements since.
const third_backup = """
  cGFwZXJzdG9jayAxCsH8HYfXNxs8mUGCadjHcugg6oMrCJlBYsMZW1GB9gmhAt8wqsREcmljZRRYIL/QHbfR2q+S
  vljCeFC3Relq/lEZGM73q96tHV7ujx0powLfMJvqRHJpY2XBw+gDRHJpY2XByVwFRHJ5Y2XAI8GB9gmiAt8wqsRE
  cmljZQVEcnljZQChA8CQ+LtL3QEBAaECpzR2a1gYDhARFBIGAREIAgQcABAEEQUACQYVGQQRAUEBoQPAkPi7S90B
  AQFc3NfANw7J+Xt2M7GrA//x3crv647AvrYnSvnZHjgiqA==
  """

test "a working file or a backup from before there was undo can have its count taken back"
    with scenarios {
  on_new_computer(() => {
    if each(true, false) {
      write_sample(shop.working_file, third_backup)
    } else {
      write_sample("old.backup", third_backup)
      run_all(["restore old.backup", "finish 0"])
    }

    expect run("undo") == "Took back: new ryce\nSaved. ryce is no longer listed.\n"
    expect run("undo") == "Took back: count 5 rice\nSaved. rice: 17\n"
  })
}
