# Notes

## Rules that must always hold
1. A movement or an `undo` that the recorder says it saved stays done after a crash or a power cut,
   even if two people record at once. One that it refuses changes nothing.
2. After `undo`, every item and quantity is exactly as it was just before that movement.
3. My changes stay in the next paper entry until I've typed their lines back correctly.
4. A line that I've been shown never changes, so whatever I've copied stays good.
5. Any valid backup, plus the lines that follow it, gives back every quantity exactly. With sets of N
   in my notebook, that's still so if I lose any N neighbouring lines that they cover.
6. No line changes my stock before it passes every check, whether it's typed, held or rebuilt. A
   missing line, a repeated line or a failed check is flagged first.
7. If a restore is interrupted, I carry on from the last line that it accepted, and it keeps all
   that it called lost or held.
8. A damaged file is never taken for my stock, and starting or restoring never destroys my records.
9. Unless I add `--give-up`, a restore never ends while my spare lines show a line that isn't
   accepted, held or marked lost.
10. A restore's advice does what it says it will.
11. A corrected notebook that would restore in full from a fresh start also does so in one piped run,
    whatever slips were held before. A wrong line that passes its check, such as one that I crossed
    out, isn't a slip.

## Other rules

### Recording
- Quantities are whole numbers, and never below zero. For half bags, make an item with a smaller unit.
- Capitals, extra spaces of any kind and invisible marks in an item's name don't count, and nor do
  direction marks. Names are shown in small letters.
- An item has to be listed before it moves, so a misspelled name is refused. Items are never renamed,
  and never removed once their day is closed.
- After a run that was interrupted, a movement that `status` shows is safe from a power cut. `stock`
  doesn't wait for the disk, so it can show one that a power cut would take back.

### Closing and copying
- A day whose movements cancel out still gets a line. A day on which nothing was recorded gets none.
- `close` always saves first, so it shows no lines when the disk is full or failing.
- `close` shows the oldest unconfirmed lines first, but they can be confirmed in any order.
- `confirm` shows the right line after a mismatch. It doesn't clear the terminal's scrollback.
- `spare` covers closed lines whether or not they're confirmed, and no movement since the closing.
- The lines catch mistakes, and are neither secret nor proof against forgery.

### Backups
- A backup's folder has to exist already. There's a warning if it's on the same file system as the
  working file, but none for another partition, or for memory.
- A backup has the movements since its last closing. A restore keeps them only if no entry follows
  and there's no `--up-to`. `undo` can then take them back.
- A line that the backup has counts as accepted, so marking it lost changes nothing, and it isn't
  rebuilt. Only `--up-to` gives it up. So `finish` at the backup's last confirmed line keeps its later
  lines too, unchecked, and `close` shows any line that's still unconfirmed.
- A restored storeroom has only the backup's sets. Their spare lines wait as they did in the backup,
  even if she typed them into `replay`.
- A sound working file that `--replace` set aside can be given to `restore` as a backup, unless it was
  in the middle of a restore itself.

### Restoring
- Nothing can be recorded, closed, given spare lines or backed up until a restore is finished.
- There's no guess at a slip in a line with more than two unreadable characters.
- If an entry's lines pass their own checks but disagree with each other, she types that entry again.
- A line with an unreadable character, an impossible length or an impossible label is flagged and not
  held, and whatever was held or lost before stays so.
- A held line that fails its check is no longer held. She types it again, or marks it lost.
- Only a spare line that's held shows that the notebook goes on, so one that was flagged doesn't. A
  miscopied label stays held, even once the right one is typed, so she may still need `--give-up`.
- Sets can overlap after a restore, so every spare line that covers a lost line is tried. The line
  isn't rebuilt unless its padding works out as 0, so no slip in a spare line goes unnoticed.
- A rebuilt line counts as typed. If she doesn't write it down, or the run is cut off just before it's
  shown, the notebook still lacks it, and its spare line can't make up for a second loss.
- At a terminal, a line that can't be rebuilt is flagged again after each line that she types.

### Piped lines
- Lines that are piped to `confirm` or `replay` stop at the first mistake, except in these cases:
  - An exact repeat is only reported.
  - A line that can't be rebuilt is flagged once, when they end, if it's still so. It isn't flagged if
    another mistake stops them first.
  - If a line that an earlier run held fails its check, that's reported at once, but they go on. They
    end with exit 1 unless they gave that line again, or marked it lost.
