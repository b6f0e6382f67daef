#!/usr/bin/env python3
"""Tests that FINs are made to cross, unless a side may need an ACK from behind one."""
from harness import EXAMPLE, check, install_peers, write

install_peers()

# Unless its peer's FIN is kept, the side that starts late finds it waiting, and the FINs don't cross.
LATE = "python3 peer.py reads-first longer:slow"

write("s.txt", """
    scenario timed
    a sends 300
    b sends 200
    b closes first
    a hold FIN 1
    b hold FIN 1

    scenario crossed
    a sends 300
    b sends 200
    fins cross

    scenario plain
    a sends 300
    b sends 200
    b closes after-peer
    """)
check(f"-f s.txt --no-probe -s timed -s crossed -s plain x='{LATE} longer:no-closing'", 1, """
    a  b  timed  crossed  plain
    x  x  pass   FAIL     pass

    a=x b=x crossed: a exited with code 6
      see transcripts/x.x.crossed.txt

    2 passed, 1 failed
    """)

write("s.txt", """
    scenario bare
    fins cross

    scenario both
    \tfins  cross  # before the sizes
    b closes first
    a sends 40
    b sends 900
    """)
check(f"-f s.txt -s bare -s both x='{LATE}'", 0, """
    a      b      bare  both
    x      x      pass  pass
    x      probe  pass  pass
    probe  x      pass  pass
    probe  probe  pass  pass

    8 passed, 0 failed
    """)

write("s.txt", """
    scenario reply
    b closes first
    a sends 10
    fins cross
    b sends 500
    """)
check(f"-f s.txt -s reply x='{LATE} longer:no-closing'", 1, """
    a      b      reply
    x      x      FAIL
    x      probe  pass
    probe  x      FAIL
    probe  probe  pass

    a=x b=x reply: b exited with code 6
      see transcripts/x.x.reply.txt

    a=probe b=x reply: b exited with code 6
      see transcripts/probe.x.reply.txt

    2 passed, 2 failed
    """)

write("s.txt", """
    scenario torn
    a sends 20
    fins cross
    b split FIN 1 after 3

    scenario held
    a sends 20
    a chunks 4
    a hold FIN 2
    fins cross
    b hold FIN 1 for 100ms
    b hold DATA 1
    """)
check(f"-f s.txt --no-probe -s torn -s held x='{LATE} longer:whole-reads'", 1, """
    a  b  torn  held
    x  x  FAIL  pass

    a=x b=x torn: a exited with code 5
      see transcripts/x.x.torn.txt

    a=x b=x held: passed, with unused lines: 9, 12

    1 passed, 1 failed
    """)

write("s.txt", """
    scenario one
    b closes after-peer
    a sends 5
    fins cross
    b sends 5
    """)
assert "s.txt:4" in check("-f s.txt x='python3 peer.py'", 2, "").stderr

write("s.txt", """
    scenario one
    fins cross

    b closes after-peer
    """)
assert "s.txt:4" in check("-f s.txt -s empty-close x='python3 peer.py'", 2, "").stderr

write("s.txt", """
    scenario one
    fins cross
    scenario two
    fins cross
    a sends 1
    fins cross
    """)
assert "s.txt:6" in check("-f s.txt x='python3 peer.py'", 2, "").stderr

# A side whose window is too small for its data needs an ACK from behind the FIN.
write("s.txt", """
    scenario long
    a sends 50000
    fins cross
    b sends 200000
    """)
check(f"-f s.txt -s long w='{EXAMPLE}' --timeout 30s", 0, """
    a      b      long
    w      w      pass
    w      probe  pass
    probe  w      pass
    probe  probe  pass

    a=w b=w long: passed, with unused lines: 3

    a=w b=probe long: passed, with unused lines: 3

    a=probe b=w long: passed, with unused lines: 3

    4 passed, 0 failed
    """)

# Its repeats don't keep the relay waiting, and a wait that's longer than --timeout doesn't fail it.
write("s.txt", """
    scenario one-way
    fins cross
    b sends 6000
    """)
check("-f s.txt -s one-way --no-probe --hold 4s --timeout 3s r='python3 peer.py retransmits --frame-size 1000'", 0, """
    a  b  one-way
    r  r  pass

    a=r b=r one-way: passed, with unused lines: 2

    1 passed, 0 failed
    """)

# A side that keeps going is waited for, though it takes longer than --hold in all.
check("-f s.txt -s one-way --no-probe --hold 2s p='python3 peer.py --frame-size 1000 --pause 0.5'", 0, """
    a  b  one-way
    p  p  pass

    1 passed, 0 failed
    """)

# The ACKs pile up behind a's FIN until a is stuck in a write, and stops taking b's data.
write("s.txt", """
    scenario clogged
    fins cross
    a chunks 65536
    b chunks 65536
    b sends 50000
    """)
blocks = "blocks='python3 peer.py --frame-size 1000'"
tiny = f"tiny='{EXAMPLE} --frame-size 1 --window 50000'"
check(f"-f s.txt -s clogged --no-probe -j 1 --hold 2s --timeout 30s {blocks} {tiny}", 0, """
    a       b       clogged
    blocks  blocks  pass
    blocks  tiny    pass
    tiny    blocks  pass
    tiny    tiny    pass

    a=blocks b=tiny clogged: passed, with unused lines: 2

    4 passed, 0 failed
    """)

# A side may wait for the ACK of an empty DATA, though that's behind a FIN which is to cross.
write("s.txt", """
    scenario bare
    fins cross
    """)
check("-f s.txt -s simultaneous-close -s bare --timeout 4s -j 8 x='python3 peer.py empty-data'", 0, """
    a      b      simultaneous-close  bare
    x      x      pass                pass
    x      probe  pass                pass
    probe  x      pass                pass
    probe  probe  pass                pass

    a=x b=probe simultaneous-close: passed, but the FINs didn't cross

    a=x b=probe bare: passed, with unused lines: 2

    a=probe b=x simultaneous-close: passed, but the FINs didn't cross

    a=probe b=x bare: passed, with unused lines: 2

    8 passed, 0 failed
    """)
