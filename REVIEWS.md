# Reviews

## 2027-01-09, at ba73a93
Two small bugs were found. Neither loses data or gives a wrong quantity.

**Tried,** on the built program:
- 300 random histories against a plain tally. They mixed movements, `undo`, closings, spare lines and
  repeated restores from any backup, with slips and up to three neighbouring lines lost.
- `undo` on three earlier versions' files, and with a kill or a failed sync during its save.
- A backup cut short at every byte, doubled, piped, and reached through a link. Two runs at once, one
  through a linked folder. A working file that's a link out of its folder is refused, with exit 3.
- Odd names, numbers and time zones, `confirm` and `replay` at a terminal, and `close | confirm`.
- Ten years of lines (18,352). Piping them all to `replay` took 45 s, and one year took 1 s. Every
  other command took under 0.1 s.

### Bugs
**1. A corrected notebook that's piped again can still be refused, and its right lines are blamed.**
After `restore`, pipe this to `replay`. Lines 3 and 4 each have a slip, so it rightly stops.

    1: FHJN K61J 824Y 0H4J 5096 PV4J
    2: lost
    3: 5001 295Y JPC0 5PKM
    4: 5001 39CF D6FA 00HW
    1-4/1: WHJR TVF9 60MQ AM4J 5096 PV4J

Correct both `5001`s to `4001`, and pipe it all again.
- *Right:* line 2 is rebuilt, with exit 0. Every line is now right, and NOTES.md says that "she can
  pipe the corrected notebook again".
- *Seen:* it stops after line 3, with exit 1 and `Line 2 can't be rebuilt. Check these: 3, 4, 1-4/1`.
  She has nothing left to correct. A third run, with the same input, succeeds.
- One slip in a label is worse. Ten lines, with line 2 lost, were piped after their spare line, whose
  label `1-10/1` was miscopied as `1-3/1`. The corrected notebook was then refused seven times, with
  `Check these: 3, 1-3/1`, a label that's no longer in it. Each run got one line further.

**2. Some invisible marks in a name do count.** After `new rice`, run `in 5 $'rice\u200e'`. That ends
with a left-to-right mark, which pasted text can have.
- *Right:* `Saved. rice: 5`. NOTES.md says that "invisible marks in an item's name don't count".
- *Seen:* exit 1, and `An item's name can't be blank, or have control characters.` `new` refuses
  U+200E, U+200F, U+202A and U+202C in the same way.

### For the owner to decide
Each of these is allowed by README.md or NOTES.md, and was seen. The worst is first.
1. **Should `finish` warn when the restore has signs of later lines?** Four lines have a set of 3, and
   the page with line 4 is gone, so line 3 looks like the last. She types lines 1 to 3 and the spare
   lines, among them `1-4/3`. Neither `replay` nor `status` says that line 4 existed. `finish 3` gives
   13 rice for 8, and its usual advice has her cross out the spare line. Typing `4: lost` would have
   rebuilt it. Likewise `finish 1` drops held lines 3 and 4 without naming them.
2. **Should `--without-notebook` look at the spare lines?** The backup's line 2 was given up, and the
   notebook's new line 2 is lost. She types `2: lost` and its spare line, which disagrees with the
   backup. `finish 2` suggests `--without-notebook`, which gives 120 rice for 15, with no warning.
3. **Should a line that was given up be told from its replacement?** If she types the old line 2, or
   marks it lost and types its old spare line, it's "right", and `finish 2` gives 120 rice for 15.
   Crossing out is the only protection.
4. **Should a lost line go back on the list to copy?** If the backup has line 2, `2: lost` says that
   it's "already here", and afterwards `close` says "The notebook is up to date". The notebook still
   has the gap, which an older backup can't cross without a spare line. `close` says the same after a
   line is rebuilt, whether or not she wrote it down.
5. **Is it enough that an `undo` is only safe on paper after the closing?** Run `in 200 rice`, `backup`
   and `undo`. `status` shows nothing to copy and no movements, so she may skip `close`. If the files
   are then lost, that backup brings the 200 back, though `finish` does point to its movements.
6. **Should `restore --up-to` say when it leaves out movements?** With a backup of one line and a later
   `in 9 rice`, `--up-to 99` drops the 9. She's only told to record again what moved after the closing.
7. **Should a backup to memory get a warning?** One to /dev/shm gets none, and a restart would lose it.

## 2027-01-09, second review, at ba3e153
Two more bugs were found, both in restoring from a backup whose last lines can't be typed. In each,
the program's advice is wrong or leads nowhere, and after an earlier loss it can end in a wrong stock.
The code hasn't changed since the review above, so its bugs and questions still stand.

**Tried,** on the release build, where that review didn't look:
- 5,068 runs with a kill or an error at one file call, in `start`, `in`, `close`, `spare`, `confirm`,
  `backup`, `restore`, `replay` and `finish`. Each left the old file or the new one. Syncs come before
  answers, though no real power cut or FAT stick was tried.
- 1,019 restores in 250 random histories, with backups made between `close` and `confirm`, and files
  lost halfway through copying. None gave a wrong stock. Three more got stuck, as in bug 2.
- 2,860 slips in two lines: every single one, and every pair of `?`. All were flagged, with one wrong guess.
- Notebooks written from FORMAT.md alone: 3,000 items, three years of held lines, the largest quantity,
  and dates from 1968 to 9999. Also a name of 20,000 letters. The slowest `replay` took 11 s.
- 1,000 mixed jobs, 12 at a time. All 100 backups made among them restored the right stock.
- A new restore begun under a waiting `confirm` or `replay`, linked home folders, odd `HOME` and
  `XDG_DATA_HOME`, and piped lines with Windows line ends or a byte order mark.

### Bugs
Both start like this. Run `start`, `new rice`, `in 20 rice`, `close` and `confirm`, for line 1. Then run
`in 100 rice` and `close`, for line 2. Make backup B, run `confirm`, and make backup C.

The *second notebook* is what she has if she then loses the files, restores with no backup, gives up
line 2 by `finish 1`, and closes after `out 5 rice` and after `out 2 rice`. It has 15 rice, and then 13.

    1: FHJN K61J 824Y 0H4J 5096 PV4J
    2: 4001 5EX6 59F5 HQDC
    3: 4001 2J14 9M93 235J
    1-3/1: QHJQ V70X Q1X7 KDPH 5096 PV4J

**1. With a backup made before `confirm`, `--without-notebook` is refused, and `finish` offers to give
up a line that it then keeps.** Run `restore B`, and give `replay` line 1 and `2: lost`. Then run
`finish 2 --without-notebook`.
- *Right:* it finishes. README.md says, "If the backup has that line and the notebook has lost it,
  `finish 2 --without-notebook` trusts the backup."
- *Seen:* exit 1, and ``Line 2 is missing. Use `replay`, or give up all after 1 by `finish 1`.`` But
  `replay` has just said that line 2 "is already here".
- `finish 1` then gives up nothing. It "goes up to line 2", with 120 rice and not line 1's 20. NOTES.md
  allows that, but it isn't what she was offered. If the lost line was the second notebook's line 2,
  she has 120 rice for 15, without ever having chosen to trust the backup.

**2. Nothing leads her to `--up-to` unless she can type the line that replaced the backup's.** Run
`restore C`, and give `replay` the second notebook, spare line first, with `2: lost` for its line 2.
- *Right:* she's pointed to `--up-to 1`, which does rebuild line 2 and give 13 rice. README.md says that
  "`replay` leads you to the right `--up-to`, after any earlier losses", and rule 8 covers this loss.
- *Seen:* line 3, which is right, "fails its check", and she's told to type line 2, which she has just
  called lost. `finish 3` suggests `finish 2`, which suggests `--without-notebook`. That gives 120 rice
  for 13, and tells her to cross out line 3 and the spare line, which are all that could put it right.
  Question 2 above is the same trap at the last line. Here a later line has already failed against it.
- She's also stuck if the notebook still ends at line 1, after line 2 was given up. With backup C and
  line 1 typed, `finish 1` only says `The notebook should go on to line 2, at least.`, with or without
  `--without-notebook`. No message names `--up-to`.

### For the owner to decide
Each of these was seen, and none breaks a rule as written. The worst is first.
1. **Should a lost spare line be replaceable?** Once a set is confirmed, nothing shows it again. If its
   page is torn, `spare` says `No closed line is without a spare line.`, `status` counts none without
   one, and those lines stay unprotected.
2. **Should `close` show lines when the disk is full or failing?** It shows none, even those that were
   safely saved earlier and still wait. That's when she most needs them on paper.
3. **Should `confirm` mention movements that aren't closed?** If she forgets `close`, it says `Every
   line is confirmed.`, with exit 0, though none of the day is on paper.
4. **Should a backup that's copied over the working file be noticed?** It's taken as the storeroom. The
   next `close` then gave a second, different line 3, with no warning.
5. **Should a guess be held back when two slips would each explain a line?** After line 1 above, type
   `2: 4001 3A0Y AN0P C7HT`, whose last two groups are swapped. She's told "Most likely one character
   is wrong", and to correct the notebook to `3AFY`. The seal refuses that line, but her notebook is now
   further from the truth. By the check's arithmetic, that's about one in 1,000 swaps in a full line.
6. **Should a newer version's file be told from a damaged one?** The version before `undo` (8b2ad3d)
   says that today's backups are "damaged", even with no `undo` in them. She'd meet that if a replacement
   computer had the older program, and might throw a good backup away.
