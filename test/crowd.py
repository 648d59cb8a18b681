#!/usr/bin/env python3
"""Several runs at once list 1,000 items and share out one of them, and then make 100 slips and take
them back. It all goes in a single entry."""
import sys
from concurrent.futures import ThreadPoolExecutor

sys.dont_write_bytecode = True
import paper
from shop import Shop

MOST = 2**63 - 1

shop = Shop("shop")
shop.run("start")
shop.run("new", "rice")
shop.run("in", MOST, "rice")
backup = shop.back_up()


def serve(customer):
    shop.run("new", f"item {customer}")
    shop.run("out", 1, "rice")


with ThreadPoolExecutor(6) as helpers:
    list(helpers.map(serve, range(1000)))
    listed = shop.run("status")
    list(helpers.map(lambda slip: shop.run("count", slip, "rice"), range(100)))
    answers = list(helpers.map(lambda _: shop.run("undo").splitlines()[0], range(100)))

assert sorted(answers) == sorted(f"Took back: count {slip} rice" for slip in range(100))
assert shop.run("status") == listed

expected = {"rice": MOST - 1000} | {f"item {customer}": 0 for customer in range(1000)}
notebook = shop.close()
assert shop.stock() == expected == paper.read_stock(notebook)

restored = Shop("restored")
restored.run("restore", backup)
restored.run("replay", lines=notebook)
restored.run("finish", len(notebook))
assert restored.stock() == expected
