#!/usr/bin/env python3
"""Tests that examples/peer.py passes, and that its bugs are caught."""
from pathlib import Path

from harness import EXAMPLE, install_peers, run

install_peers()

# These are the smallest and largest frames and windows that finish quickly.
small = f"small='{EXAMPLE} --frame-size 500 --window 1000'"
large = f"large='{EXAMPLE} --frame-size 65535 --window 1000000'"
assert "72 passed, 0 failed" in run(f"--timeout 60s {small} {large}", 0).stdout

result = run(f"--timeout 60s -s unsent-data lossy='{EXAMPLE} --bug drop-unsent'", 1)
assert "a closed its stream at 8192 bytes, but had 200000 to send" in result.stdout
assert "a sent FIN seq=8192" in Path("transcripts/lossy.lossy.unsent-data.txt").read_text()

result = run(f"--timeout 1s -s simultaneous-close deaf='{EXAMPLE} --bug ignore-crossed-fin'", 1)
assert "TIMEOUT" in result.stdout
