#!/usr/bin/env python3
"""Tests that the built program, $PROGRAM, is fair to sides that read, write or exit in odd ways."""
from pathlib import Path
from textwrap import dedent

from harness import check, install_peers, run, write

install_peers()

# A side may acknowledge the part of a payload that it has, and no more.
check("-s byte-by-byte -s simultaneous-data -s unsent-data x='python3 peer.py pieces'", 0, """
    a      b      byte-by-byte  simultaneous-data  unsent-data
    x      x      pass          pass               pass
    x      probe  pass          pass               pass
    probe  x      pass          pass               pass
    probe  probe  pass          pass               pass

    12 passed, 0 failed
    """)

write("s.txt", """
    scenario torn
    a sends 100
    a split DATA 1 after 17 for 1500ms
    """)
check("-f s.txt -s torn --no-probe x='python3 peer.py pieces' y='python3 peer.py acks-header'", 1, """
    a  b  torn
    x  x  pass
    x  y  FAIL
    y  x  pass
    y  y  FAIL

    a=x b=y torn: b acknowledged 100 bytes when 10 had been delivered
      see transcripts/x.y.torn.txt

    a=y b=y torn: b acknowledged 100 bytes when 10 had been delivered
      see transcripts/y.y.torn.txt

    2 passed, 2 failed
    """)

# A side may wait for the ACK of an empty DATA, though that's behind a FIN which is to cross.
write("s.txt", """
    scenario bare
    fins cross
    """)
check("-f s.txt -s simultaneous-close -s bare --timeout 4s -j 8 x='python3 peer.py empty-data'", 0, """
    a      b      simultaneous-close  bare
    x      x      pass                pass
    x      probe  pass                pass
    probe  x      pass                pass
    probe  probe  pass                pass

    a=x b=probe simultaneous-close: passed, but the FINs didn't cross

    a=x b=probe bare: passed, with unused lines: 2

    a=probe b=x simultaneous-close: passed, but the FINs didn't cross

    a=probe b=x bare: passed, with unused lines: 2

    8 passed, 0 failed
    """)

# A side's last frames may come through a filter after it has exited. A stray process isn't one.
check("-s half-close --timeout 4s -j 9 x='python3 peer.py --filter 0.05' y='python3 peer.py stray'", 0, """
    a      b      half-close
    x      x      pass
    x      y      pass
    x      probe  pass
    y      x      pass
    y      y      pass
    y      probe  pass
    probe  x      pass
    probe  y      pass
    probe  probe  pass

    9 passed, 0 failed
    """)

leavers = "x='python3 peer.py stray second:leaves' y='python3 peer.py stray first:no-final-ack'"
check(f"-s late-final-ack --no-probe --timeout 5s {leavers}", 1, """
    a  b  late-final-ack
    x  x  FAIL
    x  y  pass
    y  x  FAIL
    y  y  FAIL

    a=x b=x late-final-ack: b exited before the close handshake was complete
      see transcripts/x.x.late-final-ack.txt

    a=y b=x late-final-ack: b exited before the close handshake was complete
      see transcripts/y.x.late-final-ack.txt

    a=y b=y late-final-ack: a exited before the close handshake was complete
      see transcripts/y.y.late-final-ack.txt

    1 passed, 3 failed
    """)

# However long --hold is, it isn't waited out once the output has ended, or when nothing is owed.
check("-s empty-close --no-probe --hold 1h y='python3 peer.py first:no-final-ack' z='python3 peer.py stray'", 1, """
    a  b  empty-close
    y  y  FAIL
    y  z  FAIL
    z  y  pass
    z  z  pass

    a=y b=y empty-close: a exited before the close handshake was complete
      see transcripts/y.y.empty-close.txt

    a=y b=z empty-close: a exited before the close handshake was complete
      see transcripts/y.z.empty-close.txt

    2 passed, 2 failed
    """)

# A transcript has what a side said just before its faulty frame. That's a race, so try it often.
names = [f"s{number}" for number in range(1, 201)]
write("s.txt", "".join(f"scenario {name}\n" for name in names))
result = run(f"-f s.txt -s {' -s '.join(names)} --no-probe -o said x='python3 rogue.py talks'", 1)
assert result.stdout.count("b gave the final acknowledgment before the FIN was delivered") == 200
mute = [name for name in names if "closing early" not in Path(f"said/x.x.{name}.txt").read_text()]
assert not mute, f"{len(mute)} transcripts lack the message"

# A side's own waiting frames don't hide a final acknowledgment that it gave too soon.
backlogs = [(60_000, "", 1500), (120_000, "--filter 0.01", 2000), (400_000, "big-pipe", 3000)]
for size, habit, hold in backlogs:
    write("s.txt", f"""
        scenario busy
        a sends 1
        a hold DATA 1 for {hold}ms
        b closes first
        b sends {size}
        b hold DATA 1 for {hold + 1000}ms
        """)
    check(f"-f s.txt -s busy x='python3 peer.py longer:hasty {habit} --pause 0.01'", 1, """
        a      b      busy
        x      x      pass
        x      probe  pass
        probe  x      FAIL
        probe  probe  pass

        a=probe b=x busy: b gave the final acknowledgment when 0 of 1 bytes had been delivered
          see transcripts/probe.x.busy.txt

        3 passed, 1 failed
        """)

# A flood is still held up, both once it has been handed its peer's whole stream, and while its input
# is too full to take the end of that.
Path("flood.py").write_text(dedent("""
    import os, sys
    if sys.argv[-1] == "first" and sys.argv[2] != "0":
        os.execvp("python3", ["python3", "peer.py", *sys.argv[1:]])
    with open("flooded", "wb", buffering=0) as copy:
        while True:
            os.write(1, b"\\2\\0\\0\\0\\0\\0\\0" * 1000)
            copy.write(b".")
    """))
for size in [1, 80_000]:
    write("s.txt", f"""
        scenario flood
        a sends {size}
        a chunks 100000
        a hold DATA 1 for 1s
        b closes first
        b hold ACK 1 for 2s
        """)
    assert "TIMEOUT" in run("-f s.txt -s flood --no-probe --timeout 1s x='python3 flood.py'", 1).stdout
    flooded = Path("flooded").stat().st_size * 7000
    assert 250_000 < flooded < 4_000_000, f"{flooded} bytes of a flood were taken"
