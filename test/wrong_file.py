#!/usr/bin/env python3
"""A large file that isn't a backup is refused by its start, without being read into memory."""
import sys

sys.dont_write_bytecode = True
from shop import Shop

shop = Shop("shop")
for command in ["check", "restore"]:
    run = shop.start(command, "/dev/stdin")
    megabytes = 0
    try:
        while megabytes < 100:
            run.stdin.write("film" * 250_000)
            megabytes += 1
        run.stdin.close()
    except BrokenPipeError:
        pass

    assert run.wait() == 3
    assert megabytes < 5, f"{command} read {megabytes} MB"
