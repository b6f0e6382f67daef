#!/usr/bin/env python3
"""Tests that an acknowledgment is judged by what its side had been handed when it wrote it."""
from harness import check, install_peers, write

install_peers()

# A side may acknowledge the part of a payload that it has, and no more.
check("-s byte-by-byte -s simultaneous-data -s unsent-data x='python3 peer.py pieces'", 0, """
    a      b      byte-by-byte  simultaneous-data  unsent-data
    x      x      pass          pass               pass
    x      probe  pass          pass               pass
    probe  x      pass          pass               pass
    probe  probe  pass          pass               pass

    12 passed, 0 failed
    """)

write("s.txt", """
    scenario torn
    a sends 100
    a split DATA 1 after 17 for 1500ms
    """)
check("-f s.txt -s torn --no-probe x='python3 peer.py pieces' y='python3 peer.py acks-header'", 1, """
    a  b  torn
    x  x  pass
    x  y  FAIL
    y  x  pass
    y  y  FAIL

    a=x b=y torn: b acknowledged 100 bytes when 10 had been delivered
      see transcripts/x.y.torn.txt

    a=y b=y torn: b acknowledged 100 bytes when 10 had been delivered
      see transcripts/y.y.torn.txt

    2 passed, 2 failed
    """)

# A side's own waiting frames don't hide a final acknowledgment that it gave too soon.
backlogs = [(60_000, "", 1500), (120_000, "--filter 0.01", 2000), (400_000, "big-pipe", 3000)]
for size, habit, hold in backlogs:
    write("s.txt", f"""
        scenario busy
        a sends 1
        a hold DATA 1 for {hold}ms
        b closes first
        b sends {size}
        b hold DATA 1 for {hold + 1000}ms
        """)
    check(f"-f s.txt -s busy x='python3 peer.py longer:hasty {habit} --pause 0.01'", 1, """
        a      b      busy
        x      x      pass
        x      probe  pass
        probe  x      FAIL
        probe  probe  pass

        a=probe b=x busy: b gave the final acknowledgment when 0 of 1 bytes had been delivered
          see transcripts/probe.x.busy.txt

        3 passed, 1 failed
        """)
