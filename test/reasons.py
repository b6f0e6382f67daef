#!/usr/bin/env python3
"""Tests that each way to break the protocol is reported with its own reason."""
from harness import check, install_peers, write

install_peers()

write("s.txt", """
    scenario text
    a sends 11
    scenario loaded
    a sends 12
    scenario gap
    a sends 13
    scenario wrong
    a sends 14
    scenario extra
    a sends 15
    scenario turn
    a sends 16
    a hold FIN 1 for 5s
    scenario count
    a sends 17
    scenario torn
    a sends 18
    scenario killed
    a sends 19
    scenario fine
    a sends 10
    """)

for scenario, flaw, reason in [
    ("text", "first:text", "a wrote 0x68, which isn't a frame type"),
    ("loaded", "first:loaded-ack", "a sent ACK with a payload"),
    ("gap", "first:gap", "a sent data at offset 6 when 4 was next"),
    ("wrong", "first:wrong-byte", "a sent the wrong byte at offset 5"),
    ("extra", "first:sixteen-bytes", "a sent more than the 15 bytes that it was told to"),
    ("turn", "second:fin-at-once", "b sent data or closed before its peer's stream had ended"),
    ("count", "second:miscounts", "b gave the final acknowledgment for 18 bytes, but the stream had 17"),
    ("torn", "first:torn-end", "a exited 3 bytes into a frame"),
    ("killed", "first:killed", "a was killed by signal 9"),
]:
    check(f"-f s.txt --no-probe -s {scenario} x='python3 peer.py {flaw}'", 1, f"""
        a  b  {scenario}
        x  x  FAIL

        a=x b=x {scenario}: {reason}
          see transcripts/x.x.{scenario}.txt

        0 passed, 1 failed
        """)

check("-f s.txt --no-probe -s fine x='python3 peer.py'", 0, """
    a  b  fine
    x  x  pass

    1 passed, 0 failed
    """)
