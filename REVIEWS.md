# Reviews

## 2027-01-09, at ba73a93
Two small bugs were found. Neither loses data or gives a wrong quantity.

**Tried,** on the built program:
- 300 random histories against a plain tally. They mixed movements, `undo`, closings, spare lines and
  repeated restores from any backup, with slips and up to three neighbouring lines lost.
- `undo` on three earlier versions' files, and with a kill or a failed sync during its save.
- A backup cut short at every byte, doubled, piped, and reached through a link. Two runs at once, one
  through a linked folder. A working file that's a link out of its folder is refused, with exit 3.
- Odd names, numbers and time zones, `confirm` and `replay` at a terminal, and `close | confirm`.
- Ten years of lines (18,352). Piping them all to `replay` took 45 s, and one year took 1 s. Every
  other command took under 0.1 s.

### Bugs
**1. A corrected notebook that's piped again can still be refused, and its right lines are blamed.**
After `restore`, pipe this to `replay`. Lines 3 and 4 each have a slip, so it rightly stops.

    1: FHJN K61J 824Y 0H4J 5096 PV4J
    2: lost
    3: 5001 295Y JPC0 5PKM
    4: 5001 39CF D6FA 00HW
    1-4/1: WHJR TVF9 60MQ AM4J 5096 PV4J

Correct both `5001`s to `4001`, and pipe it all again.
- *Right:* line 2 is rebuilt, with exit 0. Every line is now right, and NOTES.md says that "she can
  pipe the corrected notebook again".
- *Seen:* it stops after line 3, with exit 1 and `Line 2 can't be rebuilt. Check these: 3, 4, 1-4/1`.
  She has nothing left to correct. A third run, with the same input, succeeds.
- One slip in a label is worse. Ten lines, with line 2 lost, were piped after their spare line, whose
  label `1-10/1` was miscopied as `1-3/1`. The corrected notebook was then refused seven times, with
  `Check these: 3, 1-3/1`, a label that's no longer in it. Each run got one line further.

**2. Some invisible marks in a name do count.** After `new rice`, run `in 5 $'rice\u200e'`. That ends
with a left-to-right mark, which pasted text can have.
- *Right:* `Saved. rice: 5`. NOTES.md says that "invisible marks in an item's name don't count".
- *Seen:* exit 1, and `An item's name can't be blank, or have control characters.` `new` refuses
  U+200E, U+200F, U+202A and U+202C in the same way.

### For the owner to decide
Each of these is allowed by README.md or NOTES.md, and was seen. The worst is first.
1. **Should `finish` warn when the restore has signs of later lines?** Four lines have a set of 3, and
   the page with line 4 is gone, so line 3 looks like the last. She types lines 1 to 3 and the spare
   lines, among them `1-4/3`. Neither `replay` nor `status` says that line 4 existed. `finish 3` gives
   13 rice for 8, and its usual advice has her cross out the spare line. Typing `4: lost` would have
   rebuilt it. Likewise `finish 1` drops held lines 3 and 4 without naming them.
2. **Should `--without-notebook` look at the spare lines?** The backup's line 2 was given up, and the
   notebook's new line 2 is lost. She types `2: lost` and its spare line, which disagrees with the
   backup. `finish 2` suggests `--without-notebook`, which gives 120 rice for 15, with no warning.
3. **Should a line that was given up be told from its replacement?** If she types the old line 2, or
   marks it lost and types its old spare line, it's "right", and `finish 2` gives 120 rice for 15.
   Crossing out is the only protection.
4. **Should a lost line go back on the list to copy?** If the backup has line 2, `2: lost` says that
   it's "already here", and afterwards `close` says "The notebook is up to date". The notebook still
   has the gap, which an older backup can't cross without a spare line. `close` says the same after a
   line is rebuilt, whether or not she wrote it down.
5. **Is it enough that an `undo` is only safe on paper after the closing?** Run `in 200 rice`, `backup`
   and `undo`. `status` shows nothing to copy and no movements, so she may skip `close`. If the files
   are then lost, that backup brings the 200 back, though `finish` does point to its movements.
6. **Should `restore --up-to` say when it leaves out movements?** With a backup of one line and a later
   `in 9 rice`, `--up-to 99` drops the 9. She's only told to record again what moved after the closing.
7. **Should a backup to memory get a warning?** One to /dev/shm gets none, and a restart would lose it.
