#!/usr/bin/env python3
"""Tests that the relay gets the last that a side writes, around its exit or its fault."""
from pathlib import Path

from harness import check, install_peers, run, write

install_peers()

# A side's last frames may come through a filter after it has exited. A stray process isn't one.
check("-s half-close --timeout 4s -j 9 x='python3 peer.py --filter 0.05' y='python3 peer.py stray'", 0, """
    a      b      half-close
    x      x      pass
    x      y      pass
    x      probe  pass
    y      x      pass
    y      y      pass
    y      probe  pass
    probe  x      pass
    probe  y      pass
    probe  probe  pass

    9 passed, 0 failed
    """)

leavers = "x='python3 peer.py stray second:leaves' y='python3 peer.py stray first:no-final-ack'"
check(f"-s late-final-ack --no-probe --timeout 5s {leavers}", 1, """
    a  b  late-final-ack
    x  x  FAIL
    x  y  pass
    y  x  FAIL
    y  y  FAIL

    a=x b=x late-final-ack: b exited before the close handshake was complete
      see transcripts/x.x.late-final-ack.txt

    a=y b=x late-final-ack: b exited before the close handshake was complete
      see transcripts/y.x.late-final-ack.txt

    a=y b=y late-final-ack: a exited before the close handshake was complete
      see transcripts/y.y.late-final-ack.txt

    1 passed, 3 failed
    """)

# A filter may be silent for up to --hold.
write("s.txt", """
    scenario brief
    a sends 600
    scenario long
    a sends 6000
    """)
check("-f s.txt --no-probe --hold 2s -s brief -s long x='python3 peer.py first:lags'", 1, """
    a  b  brief  long
    x  x  pass   FAIL

    a=x b=x long: a exited before the close handshake was complete
      see transcripts/x.x.long.txt

    1 passed, 1 failed
    """)

# However long --hold is, it isn't waited out once the output has ended, or when nothing is owed.
check("-s empty-close --no-probe --hold 1h y='python3 peer.py first:no-final-ack' z='python3 peer.py stray'", 1, """
    a  b  empty-close
    y  y  FAIL
    y  z  FAIL
    z  y  pass
    z  z  pass

    a=y b=y empty-close: a exited before the close handshake was complete
      see transcripts/y.y.empty-close.txt

    a=y b=z empty-close: a exited before the close handshake was complete
      see transcripts/y.z.empty-close.txt

    2 passed, 2 failed
    """)

# A transcript has what a side said just before its faulty frame. That's a race, so try it often.
names = [f"s{number}" for number in range(1, 201)]
write("s.txt", "".join(f"scenario {name}\n" for name in names))
result = run(f"-f s.txt -s {' -s '.join(names)} --no-probe -o said x='python3 rogue.py talks'", 1)
assert result.stdout.count("b gave the final acknowledgment before the FIN was delivered") == 200
mute = [name for name in names if "closing early" not in Path(f"said/x.x.{name}.txt").read_text()]
assert not mute, f"{len(mute)} transcripts lack the message"
