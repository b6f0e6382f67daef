#!/usr/bin/env python3
"""Tests that a side which writes without end can't use up the relay's memory or time."""
import os
from pathlib import Path

from harness import install_peers, run, write

install_peers()


def processor_time():
    return os.times().children_user + os.times().children_system


# It's timed out, and its transcript stays small.
assert "TIMEOUT" in run("--no-probe --timeout 3s -s unsent-data flood='python3 rogue.py floods'", 1).stdout
assert Path("transcripts/flood.flood.unsent-data.txt").read_text().count("\n") < 100_100

# One that goes on writing when its peer takes no more input leaves the relay's time to other pairs.
before = processor_time()
assert "TIMEOUT" in run("--no-probe --timeout 4s -s half-close spin='python3 rogue.py spins'", 1).stdout
busy = processor_time() - before
assert busy < 2, f"a run of 4 s used {busy:.1f} s of processor time"

# A flood is still held up, both once it has been handed its peer's whole stream, and while its input
# is too full to take the end of that.
for size in [1, 80_000]:
    write("s.txt", f"""
        scenario flood
        a sends {size}
        a chunks 100000
        a hold DATA 1 for 1s
        b closes first
        b hold ACK 1 for 2s
        """)
    result = run("-f s.txt -s flood --no-probe --timeout 1s x='python3 rogue.py floods_and_counts'", 1)
    assert "TIMEOUT" in result.stdout
    flooded = Path("flooded").stat().st_size * 7000
    assert 250_000 < flooded < 4_000_000, f"{flooded} bytes of a flood were taken"
