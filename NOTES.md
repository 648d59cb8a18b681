# Notes

## Open questions about the spec
- **Is a wrong line that passes its check one of rule 14's "slips"?** It's taken not to be. If a
  crossed-out line, or one from another notebook's first entry, was held before, it can be accepted
  before the piped lines reach its correction. They then stop at the disagreement, and she has to pipe
  them again, or begin again as she's told to.

## Rules that must always hold
1. A movement that the recorder says it saved is still there after a crash or a power cut, even if
   two people record at once. One that it refuses changes nothing.
2. My changes stay in the next paper entry until I've typed their lines back correctly.
3. A line that I've been shown never changes, so whatever I've copied stays good.
4. Any valid backup, plus the lines that follow it, gives back every quantity exactly.
5. A missing line, a repeated line or a failed check is flagged before it can change my stock.
6. If a restore is interrupted, I carry on from the last line that it accepted, and it keeps all
   that it called lost or held.
7. A damaged file is never taken for my stock, and starting or restoring never destroys my records.
8. With sets of N in my notebook, I can lose any N neighbouring lines that they cover, and still
   restore every quantity exactly.
9. No held or rebuilt line changes my stock before it passes every check.
10. After `undo`, every item and quantity is exactly as it was just before that movement.
11. An `undo` that says it's saved stays done after a crash or a power cut. One that's refused
    changes nothing.
12. Unless I add `--give-up`, a restore never ends while my spare lines show a line that isn't
    accepted, held or marked lost.
13. A restore's advice does what it says it will.
14. A corrected notebook that would restore in full from a fresh start also does so in one piped run,
    whatever slips were held before.

## Other rules
- Quantities are whole numbers, and never below zero. For half bags, make an item with a smaller unit.
- Capitals, extra spaces of any kind and invisible marks in an item's name don't count, and nor do
  direction marks. Names are shown in small letters.
- An item has to be listed before it moves, so a misspelled name is refused. Items are never renamed.
  One is only removed by taking back its `new`, so never once its day is closed.
- A day whose movements cancel out, or were all taken back, still gets a line. A day on which nothing
  was recorded gets none.
- A day that was closed but not confirmed stays at the top of the next paper entry, exactly as it was,
  and newer changes follow on new lines.
- `close` always saves first, so it shows no lines when the disk is full or failing.
- Lines can be confirmed in any order.
- After a mismatch, `confirm` and `replay` show the right line. The terminal's scrollback is left alone.
- Lines can be piped to `confirm` and `replay`, which then stop at the first mistake. An exact repeat
  is reported, but doesn't stop them.
- A guess at a slip is never applied: she has to type the line again. There's no guess at a line with
  more than two unreadable characters.
- If an entry's lines pass their own checks but disagree with each other, she types that entry again.
- After a run that was interrupted, a movement that `status` shows is safe from a power cut. `stock`
  doesn't wait for the disk, so it can show one that a power cut would take back.
- Nothing can be recorded, closed, given spare lines or backed up until a restore is finished.
- A restore only ends when she gives the number of the notebook's last line, and has typed that line
  or had it rebuilt, or adds `--without-notebook`.
- Only a spare line that's held shows that the notebook goes on, so one that was flagged doesn't. A
  miscopied label stays held, even once the right one is typed, so she may still need `--give-up`.
- If a line can't be rebuilt and no backup has it, she can finish at the end of the entry before it.
  The later lines, and the spare lines that cover them, have to be crossed out, since their numbers
  are used again.
- `restore --up-to` also leaves out the backup's movements since its last closing.
- A backup has the movements since its last closing. A restore keeps them only if no entry follows,
  even those that were taken back after it was made. `undo` can then take them back.
- A line that the backup has counts as accepted, so marking it lost changes nothing, and it isn't
  rebuilt. If the backup never saw it confirmed, `close` shows it after the restore. If it's the
  notebook's last line, she has to trust the backup with `--without-notebook`, or restore `--up-to` an
  earlier line, which does rebuild it.
- `finish` at a backup's last confirmed line keeps its later lines too, unchecked, for `close` to show.
  Only `--up-to` gives up a backup's lines.
- A backup never replaces a different one, and its folder has to exist already. There's a warning if
  it's on the same file system as the working file, but none for another partition, or for memory.
- A sound working file that `--replace` set aside can be given to `restore` as a backup, unless it was
  in the middle of a restore itself.
- `spare` doesn't close the day. It covers closed lines whether or not they're confirmed.
- A restored storeroom has only the backup's sets, less any that `--up-to` cuts into or leaves out.
  Their spare lines wait as they did in the backup, even if she typed them into `replay`.
- A line with an unreadable character, an impossible length or an impossible label is flagged and not
  held, and whatever was held before stays. A lost line stays lost if what's typed for it is flagged.
- A held line that fails its check is no longer held. She types it again, or marks it lost.
- Sets can overlap after a restore, so every spare line that covers a lost line is tried.
- A rebuilt line counts as typed, and doesn't wait to be typed back. If she doesn't write it down, or
  the run is cut off just before it's shown, the notebook still lacks it, and its spare line can't
  make up for a second loss.
- A line isn't rebuilt unless its padding works out as 0, so no slip in a spare line goes unnoticed.
- A line that can't be rebuilt is flagged again after each line that she types. With piped lines,
  that's done once, when they end, if it's still so. It isn't done if another mistake stops them first.
- If a line that an earlier run held fails its check, that's reported at once, but piped lines go on.
  They end with exit 1 unless they gave that line again, or marked it lost.
- The lines catch mistakes, and are neither secret nor proof against forgery.
