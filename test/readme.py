#!/usr/bin/env python3
"""Tests that README.md's examples run as they're shown."""
import re
from pathlib import Path
from textwrap import dedent

from harness import ROOT, check, install_peers, run

install_peers()


def blocks_under(heading):
    """The indented blocks that follow a colon in one section."""
    section = (ROOT / "README.md").read_text().split(f"\n## {heading}\n")[1].split("\n## ")[0]
    return [dedent(block).strip() + "\n" for block in re.findall(r":\n((?:\n+ {4}.*)+)", section)]


def arguments_in(block):
    """The arguments of each command in it that runs the relay."""
    return re.findall(r"^tmp/close-relay (.*)", block.replace("\\\n", ""), re.MULTILINE)


commands, output = blocks_under("Running it")
alone, together = arguments_in(commands)
run(alone, 0)
check(together, 1, output)

file, commands, output = blocks_under("Your own scenarios")
assert file == Path("examples/scenarios.txt").read_text()
[arguments] = arguments_in(commands)
check(arguments, 1, output)
