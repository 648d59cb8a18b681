"""Runs the built program on one working folder."""
import os
import subprocess


class Shop:
    def __init__(self, folder):
        self.command = [os.environ["PROGRAM"], "--folder", folder]

    def run(self, *arguments, lines=()):
        done = subprocess.run(self.command + [str(argument) for argument in arguments],
                              input="\n".join(lines), capture_output=True, encoding="utf-8")
        assert done.returncode == 0, (arguments, done)
        return done.stdout

    def start(self, *arguments):
        return subprocess.Popen(self.command + list(arguments), stdin=subprocess.PIPE,
                                stdout=subprocess.PIPE, encoding="utf-8")

    def close(self):
        return [line for line in self.run("close").splitlines() if line[:1].isdigit()]

    def back_up(self):
        return self.run("backup", ".").splitlines()[0].removeprefix("Saved ")

    def stock(self):
        rows = [row.rsplit(maxsplit=1) for row in self.run("stock").splitlines()]
        return {item: int(quantity) for item, quantity in rows}
