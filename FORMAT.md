# How the lines are written
Notebooks outlive programs, so this is enough to read one without paperstock. It never changes.

**Symbols.** The characters `0123456789ACDEFGHJKMNPQRTVWXY` stand for 0 to 28.

**A line** is its number, up to 20 symbols of content in groups of four, and a check group. Lines
are numbered from 1, through all the entries.

**An entry** is the content of its lines, joined. Every line but its last is full. It has:
1. A number: how many symbols there are in parts 2 to 4.
2. A signed number: the days since the entry before, or since 1970-01-01.
3. A number of new items, and the name of each. They go at the end of the list of items, with 0.
4. For each item that changed, in that list's order, a signed number and a number. The first is how
   many unchanged items to pass over, and has the sign of the change. The second is its size.
5. A seal of four to seven symbols, which fills the last group.

**A number** is read from `n = 0`. Each symbol `s` from 16 up makes it `13n + s - 15`, and the first
one below 16 ends it, as `16n + s`. A signed number is doubled, and has 1 added for minus.

**A name** is UTF-8. The symbols 0 to 25 are a to z, 26 is a space and 28 ends it. 27 is followed by
a number `n`, for the byte `(n + 48) mod 256`.

**The chain** starts as 32 zero bytes. After an entry, it's the SHA-256 of the chain before it, of
parts 1 to 4 with a byte for each symbol, and of the text `\nQUANTITY NAME` for every item. The seal
is the first bytes of that new chain, each mod 29.

**The check group** starts from a salt, which is the SHA-256 of the chain before the entry and the
text `line NUMBER of size SIZE`, where SIZE counts the line's content. Its symbol `r`, from 0 to 3,
is `salt[r] + Σ content[i] / (20 + r - i)`, with all the arithmetic mod 29.

**A spare line** is labelled `FIRST-LAST/N`, and covers line FIRST and every Nth line after it, as far
as line LAST. So `2-8/3` covers lines 2, 5 and 8. Its six groups of four are those lines' symbols,
check groups included, added place by place mod 29, with short lines padded on the right with 0. It
has no check of its own, takes no line number, and is no part of any entry.

**A lost line** is a spare line less the other lines that it covers, place by place mod 29. Drop
groups of `0000` from its end, leaving the shortest line that passes its check.
