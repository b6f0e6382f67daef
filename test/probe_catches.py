#!/usr/bin/env python3
"""Tests that the probe catches flaws that only an unusual sender provokes."""
from harness import check, install_peers

install_peers()

check("-s data-with-fin --hold 1s early='python3 peer.py hasty'", 1, """
    a      b      data-with-fin
    early  early  pass
    early  probe  FAIL
    probe  early  FAIL
    probe  probe  pass

    a=early b=probe data-with-fin: a gave the final acknowledgment when 0 of 20 bytes had been delivered
      see transcripts/early.probe.data-with-fin.txt

    a=probe b=early data-with-fin: b gave the final acknowledgment when 0 of 500 bytes had been delivered
      see transcripts/probe.early.data-with-fin.txt

    2 passed, 2 failed
    """)

check("-s half-close twice='python3 peer.py keeps-repeats'", 1, """
    a      b      half-close
    twice  twice  pass
    twice  probe  FAIL
    probe  twice  FAIL
    probe  probe  pass

    a=twice b=probe half-close: a exited with code 1
      see transcripts/twice.probe.half-close.txt

    a=probe b=twice half-close: b exited with code 1
      see transcripts/probe.twice.half-close.txt

    2 passed, 2 failed
    """)

check("-s byte-by-byte slow='python3 peer.py slow first:hasty'", 1, """
    a      b      byte-by-byte
    slow   slow   pass
    slow   probe  FAIL
    probe  slow   pass
    probe  probe  pass

    a=slow b=probe byte-by-byte: a gave the final acknowledgment when 0 of 60 bytes had been delivered
      see transcripts/slow.probe.byte-by-byte.txt

    3 passed, 1 failed
    """)

check("-s half-close strict='python3 peer.py one-fin' good='python3 peer.py'", 1, """
    a       b       half-close
    strict  strict  pass
    strict  good    pass
    strict  probe   FAIL
    good    strict  pass
    good    good    pass
    good    probe   pass
    probe   strict  FAIL
    probe   good    pass
    probe   probe   pass

    a=strict b=probe half-close: a exited with code 3
      see transcripts/strict.probe.half-close.txt

    a=probe b=strict half-close: b exited with code 3
      see transcripts/probe.strict.half-close.txt

    7 passed, 2 failed
    """)

check("-s half-close --timeout 2s forgets='python3 peer.py forgets-fin'", 1, """
    a        b        half-close
    forgets  forgets  pass
    forgets  probe    TIMEOUT
    probe    forgets  TIMEOUT
    probe    probe    pass

    a=forgets b=probe half-close: timed out
      see transcripts/forgets.probe.half-close.txt

    a=probe b=forgets half-close: timed out
      see transcripts/probe.forgets.half-close.txt

    2 passed, 2 failed
    """)

check("-j 8 good='python3 peer.py'", 0, """
    a      b      empty-close  half-close  byte-by-byte  data-with-fin  simultaneous-close  simultaneous-data  unsent-data  late-final-ack
    good   good   pass         pass        pass          pass           pass                pass               pass         pass
    good   probe  pass         pass        pass          pass           pass                pass               pass         pass
    probe  good   pass         pass        pass          pass           pass                pass               pass         pass
    probe  probe  pass         pass        pass          pass           pass                pass               pass         pass

    32 passed, 0 failed
    """)

check("--no-probe -s data-with-fin probe='python3 peer.py hasty'", 0, """
    a      b      data-with-fin
    probe  probe  pass

    1 passed, 0 failed
    """)

assert "--no-probe" in check("-s half-close Probe='python3 peer.py'", 2, "").stderr
