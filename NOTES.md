# Notes

## Open questions about the spec
- **Are quantities whole numbers?** The spec doesn't say. They are here, and never below zero. For
  half bags, make an item with a smaller unit.
- **What happens to a day that was closed but not confirmed?** Its lines stay at the top of the next
  paper entry, exactly as they were, and newer changes follow on new lines. Merging the two days
  would be a little shorter, but she may already have copied the first lines, and her notebook would
  then have two versions of them.
- **How can a missing last day be flagged?** Nothing that follows it can show the gap. So a restore
  only ends when she gives the number of the last line in her notebook, and has typed that line.
- **Should `confirm` show the right line after a mismatch?** It does, so that she can correct the
  notebook, and it leaves the terminal's scrollback alone. So she can confirm a line from the screen
  that isn't on paper, and the same goes for `replay`. It could show only where to look and clear the
  scrollback, and she would run `close` for each correction.
- **Should `close` show lines that already wait when the disk is full or failing?** It doesn't, since
  it always saves first, so that a line that she's shown can't change. It could just sync when
  nothing has moved, which trusts a disk that may have failed a sync.
- **Should `stock` wait for the disk, as `status` does?** It doesn't, so that it still works when syncs
  fail. Just after an interrupted run, it can show a movement that a power cut would take back.

## Rules that must always hold
1. A movement that the recorder says it saved is still there after a crash or a power cut, even if
   two people record at once. One that it refuses changes nothing.
2. My changes stay in the next paper entry until I've typed their lines back correctly.
3. A line that I've been shown never changes, so whatever I've copied stays good.
4. Any valid backup, plus the lines that follow it, gives back every quantity exactly.
5. A missing line, a repeated line or a failed check is flagged before it can change my stock.
6. If a restore is interrupted, I carry on from the last line that it accepted.
7. A damaged file is never taken for my stock, and starting or restoring never destroys my records.

## Other rules
- Capitals, extra spaces of any kind and invisible marks in an item's name don't count, and names are
  shown in small letters.
- An item has to be listed before it moves, so a misspelled name is refused. Items are never renamed
  or removed.
- A day whose movements cancel out still gets a line. A day with no movements gets none.
- Lines can be confirmed in any order.
- Lines can be piped to `confirm` and `replay`, which then stop at the first mistake. An exact repeat
  is reported, but doesn't stop them.
- A guess at a slip is never applied: she has to type the line again. There's no guess at a line with
  more than two unreadable characters.
- If an entry's lines pass their own checks but disagree with each other, she types that entry again.
- After a run that was interrupted, a movement that `status` shows is safe from a power cut.
- Nothing can be recorded, closed or backed up until a restore is finished.
- If a line is lost for good and no backup has it, she can finish at the end of the entry before it.
  The later lines have to be crossed out, since their numbers are used again.
- `restore --up-to` also leaves out the backup's movements since its last closing.
- A backup has the movements since its last closing. A restore keeps them only if no entry follows.
- A backup never replaces a different one, and its folder has to exist already. There's a warning if
  it's on the same file system as the working file, but none for another partition, or for memory.
- A sound working file that `--replace` set aside can be given to `restore` as a backup, unless it was
  in the middle of a restore itself.
- The lines catch mistakes, and are neither secret nor proof against forgery.
