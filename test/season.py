#!/usr/bin/env python3
"""Three months of trading against a plain tally, and then a restore from each backup."""
import random
import re
import sys

sys.dont_write_bytecode = True
import paper
from shop import Shop

chance = random.Random(2027)
shop = Shop("shop")
shop.run("start")
tally, notebook, backups = {}, [], []


def trade():
    if not tally or chance.random() < 0.08:
        item = f"{chance.choice(['rice', 'ẹ̀wà', 'ƙuli-ƙuli'])} {len(tally)}"
        shop.run("new", item)
        tally[item] = 0

    item = chance.choice(list(tally))
    if tally[item] and chance.random() < 0.7:
        sold = chance.randint(1, tally[item])
        shop.run("out", sold, item)
        tally[item] -= sold
    else:
        delivered = chance.randint(1, 5000)
        shop.run("in", delivered, item)
        tally[item] += delivered


for day in range(90):
    for sale in range(8):
        trade()
        if sale == 4 and day % 20 == 0:
            backups.append(shop.back_up())

    entry = shop.close()
    if day % 7 != 4:  # Once a week she doesn't get around to copying.
        shop.run("confirm", lines=entry)
        notebook += entry

assert shop.stock() == tally
assert paper.read_stock(notebook) == tally

for backup in backups:
    restored = Shop(f"from-{backup}")
    restored.run("restore", backup)

    # The first attempt is killed in the middle of its lines.
    with restored.start("replay") as replay:
        replay.stdin.write("\n".join(notebook[:-1]) + "\n")
        replay.stdin.flush()
        while "is right" not in (answer := replay.stdout.readline()):
            assert answer
        replay.kill()

    resume_at = int(re.search(r"from line (\d+)", restored.run("status"))[1])
    assert resume_at > int(answer.split()[1])
    restored.run("replay", lines=notebook[resume_at - 1:])
    restored.run("finish", len(notebook))
    assert restored.stock() == tally
