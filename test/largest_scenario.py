#!/usr/bin/env python3
"""Tests the relay on the longest streams that a file allows, with many waits."""
from pathlib import Path

from harness import EXAMPLE, install_peers, run, write

install_peers()

SIZE = 10_000_000
lines = ["scenario largest", "b closes first"]
for side in "ab":
    lines += [f"{side} sends {SIZE}", f"{side} chunks 65536", f"{side} hold byte {SIZE - 1}"]
    for offset in range(0, SIZE, 20_000):
        lines += [f"{side} hold byte {offset} for 1ms", f"{side} split byte {offset} after 8 for 1ms"]
write("largest.txt", "\n".join(lines))

options = "-f largest.txt -s largest --timeout 60s"
peer = f"{EXAMPLE} --window 200000"

# This one does everything right but its exit code, so that its runs leave transcripts.
write("fail.sh", '"$@"; exit 7')
result = run(f"{options} x='sh fail.sh {peer}'", 1)
assert result.stdout.count("exited with code 7") == 3, result.stdout
assert result.stdout.endswith("\n1 passed, 3 failed\n") and "unused" not in result.stdout

# Much of the middle is left out, but none of the waits.
transcript = Path("transcripts/x.probe.largest.txt").read_text()
assert "lines left out" in transcript
assert transcript.count("with a hold of") == 1002 and transcript.count("is split here") == 1000

# With `fins cross`, this peer's window has it wait for an ACK that's behind the probe's 10 MB.
write("largest.txt", "\n".join([*lines, "fins cross"]))
result = run(f"{options} x='{peer}'", 0)
assert result.stdout.endswith("\n4 passed, 0 failed\n"), result.stdout
for pair in ["a=x b=probe", "a=probe b=x"]:
    assert f"{pair} largest: passed, with unused lines: {len(lines) + 1}\n" in result.stdout
assert "a=probe b=probe" not in result.stdout
