#!/usr/bin/env python3
"""The example in README.md runs as shown, apart from what depends on the date."""
import re
import subprocess
from pathlib import Path

readme = (Path(__file__).resolve().parent.parent / "README.md").read_text(encoding="utf-8")
example = readme.split("\n## An example")[1].split("\n## ")[0]
shown = [line[4:] for line in example.splitlines() if line.startswith("    ")]
commands = [line[2:] for line in shown if line.startswith("$ ")]
answers = [line for line in shown if not line.startswith("$ ")]


def undated(line):
    line = re.sub(r"\d{4}-\d\d-\d\d", "DATE", line)
    line = re.sub(r"\w{12}\.backup$", "NAME.backup", line)
    return re.sub(r"^(\d+):( \w{4})+$", r"\1: GROUPS", line)


script = "\n".join(['paperstock() { "$PROGRAM" "$@"; }'] + commands)
printed = subprocess.run(["sh", "-e", "-c", script], check=True, stdout=subprocess.PIPE,
                         encoding="utf-8").stdout.splitlines()
assert [undated(line) for line in printed if line] == [undated(line) for line in answers], printed
assert printed[-2:] == ["palm oil    7", "rice 50kg  17"]
