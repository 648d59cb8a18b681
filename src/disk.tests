test "a file with any byte changed, or cut short anywhere, is refused" {
  var file = with_checksum("some stock")
  expect checked_contents(file) == "some stock".bytes

  at = each(0..file.size)
  expect checked_contents(file[..at]) is none
  file[at] ^= 1
  expect checked_contents(file) is none
}
