#!/usr/bin/env python3
"""Tests the relay on real pipes that fill up or are shut."""
from pathlib import Path

from harness import EXAMPLE, install_peers, run, write

install_peers()

# With tiny frames and no window to speak of, the ACKs fill every buffer on the way back, unless the
# sender reads them while it still has data to write.
result = run(f"--timeout 60s -s unsent-data tiny='{EXAMPLE} --frame-size 4 --window 1000000'", 0)
assert "4 passed, 0 failed" in result.stdout

# A peer that's slow to start lets its input pipe fill, and the relay has to wait for room.
write("slow.sh", 'sleep 1; exec "$@"')
result = run(f"--timeout 60s -s unsent-data eager='{EXAMPLE} --window 1000000' slow='sh slow.sh {EXAMPLE}'", 0)
assert "9 passed, 0 failed" in result.stdout

# A side that shuts its input at its peer's FIN can't be given its own final acknowledgment. A
# simulated process can't close its input, so this needs a real one.
result = run("--timeout 60s -s empty-close shut='python3 rogue.py shuts_input'", 1)
assert "b exited before the close handshake was complete" in result.stdout
assert "b received FIN_ACK" not in Path("transcripts/shut.shut.empty-close.txt").read_text()
