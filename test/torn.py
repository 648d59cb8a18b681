#!/usr/bin/env python3
"""A year's notebook with the largest sets, which then loses 50 lines from across two of them."""
import random
import sys

sys.dont_write_bytecode = True
import paper
from shop import Shop

chance = random.Random(429)
shop = Shop("shop")
shop.run("start")
tally = {f"item {number}": 0 for number in range(12)}
for item in tally:
    shop.run("new", item)

notebook, spares, covered = [], [], 0
for season_end in (160, 429):
    while len(notebook) < season_end:
        for item in chance.sample(list(tally), chance.randint(1, 6)):
            tally[item] = chance.randint(0, 10**9)
            shop.run("count", tally[item], item)
        entry = shop.close()
        shop.run("confirm", lines=entry)
        notebook += entry

    made = shop.run("spare", 50).splitlines()[2:]
    assert made == paper.spare_lines(notebook, covered + 1, 50)
    shop.run("confirm", lines=made)
    spares, covered = spares + made, len(notebook)

lost = range(140, 190)
torn = [f"{at}: lost" if at in lost else line for at, line in enumerate(notebook, 1)]
restored = Shop("restored")
restored.run("restore")
restored.run("replay", lines=torn)
assert f"Lost lines: {', '.join(map(str, lost))}\n" in restored.run("status")

said = restored.run("replay", lines=spares[::-1]).splitlines()
assert [line.strip() for line in said if line.startswith("  ")] == notebook[139:189]
restored.run("finish", len(notebook))
assert restored.stock() == tally

# Every line after the gap is first held with a slip. The corrected notebook then takes one run.
slipped = [line[:-1] + ("X" if line[-1] != "X" else "Y") if at > lost[-1] else line
           for at, line in enumerate(torn, 1)]
corrected = Shop("corrected")
corrected.run("restore")
corrected.run("replay", lines=slipped)
corrected.run("replay", lines=spares + torn)
corrected.run("finish", len(notebook))
assert corrected.stock() == tally
