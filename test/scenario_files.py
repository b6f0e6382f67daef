#!/usr/bin/env python3
"""Tests that the relay runs the scenarios in files."""
from pathlib import Path

from harness import check, install_peers, write

install_peers()

write("mine.txt", """
    # A short question, and a long answer.
    scenario big-reply
      a sends 10
      b sends\t70000  # more than a pipe holds

    scenario not-chosen
    """)
check("-f mine.txt -s big-reply -s half-close short='python3 peer.py second:stops-short'", 1, """
    a      b      half-close  big-reply
    short  short  pass        FAIL
    short  probe  pass        pass
    probe  short  pass        FAIL
    probe  probe  pass        pass

    a=short b=short big-reply: b closed its stream at 8192 bytes, but had 70000 to send
      see transcripts/short.short.big-reply.txt

    a=probe b=short big-reply: b closed its stream at 8192 bytes, but had 70000 to send
      see transcripts/probe.short.big-reply.txt

    6 passed, 2 failed
    """)

write("mine.txt", """
    scenario last-byte
    b hold byte 19
    b sends 20
    """)
first_time = check("--scenario-file mine.txt -s last-byte --hold 2s tired='python3 peer.py gives-up'", 1, """
    a      b      last-byte
    tired  tired  pass
    tired  probe  FAIL
    probe  tired  pass
    probe  probe  pass

    a=tired b=probe last-byte: a gave the final acknowledgment when 19 of 20 bytes had been delivered
      see transcripts/tired.probe.last-byte.txt

    3 passed, 1 failed
    """)

# The lines in its transcript provoke the same failure, even without the --hold that they had.
transcript = Path("transcripts/tired.probe.last-byte.txt")
write("pasted.txt", transcript.read_text().split("\n\n")[1])
transcript.unlink()
check("-f pasted.txt -s last-byte tired='python3 peer.py gives-up'", 1, first_time.stdout)
assert "b sent DATA seq=19 len=1 13 (delayed 2.002s, with a hold of 2s)" in transcript.read_text()

write("mine.txt", """
    scenario torn-fin
    b split FIN 1 after 6 for 2s
    b split FIN 1 after 6 for 1ms

    scenario torn-final-ack
    a chunks 4096
    a split FIN_ACK 1 after 1 for 1ms
    a split FIN_ACK 1 after 3 for 2s
    """)
check("-f mine.txt -s torn-fin -s torn-final-ack -j 8 --no-probe good='python3 peer.py' hasty='python3 peer.py impatient'", 1, """
    a      b      torn-fin  torn-final-ack
    good   good   pass      pass
    good   hasty  pass      FAIL
    hasty  good   FAIL      pass
    hasty  hasty  FAIL      FAIL

    a=good b=hasty torn-final-ack: b exited with code 4
      see transcripts/good.hasty.torn-final-ack.txt

    a=hasty b=good torn-fin: a exited with code 4
      see transcripts/hasty.good.torn-fin.txt

    a=hasty b=hasty torn-fin: a exited with code 4
      see transcripts/hasty.hasty.torn-fin.txt

    a=hasty b=hasty torn-final-ack: b exited with code 4
      see transcripts/hasty.hasty.torn-final-ack.txt

    4 passed, 4 failed
    """)

write("mine.txt", """
    scenario drip
    a sends 300
    b sends 2400
    b chunks 3
    """)
check("-f mine.txt -s drip --no-probe good='python3 peer.py' whole='python3 peer.py whole-reads'", 1, """
    a      b      drip
    good   good   pass
    good   whole  pass
    whole  good   FAIL
    whole  whole  FAIL

    a=whole b=good drip: a exited with code 5
      see transcripts/whole.good.drip.txt

    a=whole b=whole drip: a exited with code 5
      see transcripts/whole.whole.drip.txt

    2 passed, 2 failed
    """)

write("mine.txt", """
    scenario spare
    a sends 100

    a hold DATA 3 for 10ms  # only the probe writes three
    b hold ACK 1 for 10ms
    b split FIN 1 after 7 for 10ms
    a split byte 0 after 106 for 10ms
    """)
check("-f mine.txt -s spare good='python3 peer.py'", 0, """
    a      b      spare
    good   good   pass
    good   probe  pass
    probe  good   pass
    probe  probe  pass

    a=good b=good spare: passed, with unused lines: 4, 6

    a=good b=probe spare: passed, with unused lines: 4, 6

    a=probe b=good spare: passed, with unused lines: 6, 7

    a=probe b=probe spare: passed, with unused lines: 6, 7

    4 passed, 0 failed
    """)

write("z.txt", """
    scenario slow
    a hold FIN 1 for 2s
    b hold FIN 1 for 2s
    """)
write("y.txt", """
    scenario Both_1
    b closes first
    a sends 9000
    b sends 9000
    """)
check("-f z.txt -f y.txt --timeout 3s -j 10 --no-probe good='python3 peer.py'", 0, """
    a     b     empty-close  half-close  byte-by-byte  data-with-fin  simultaneous-close  simultaneous-data  unsent-data  late-final-ack  slow  Both_1
    good  good  pass         pass        pass          pass           pass                pass               pass         pass            pass  pass

    10 passed, 0 failed
    """)

write("mine.txt", """
    scenario fine

    scenario Half-Close
    a sends 5
    """)
assert "mine.txt:3" in check("-f mine.txt -s fine good='python3 peer.py'", 2, "").stderr

write("mine.txt", """
    scenario past-the-end
    a hold byte 100
    a sends 100
    b sends 200
    """)
assert "mine.txt:2" in check("-f mine.txt good='python3 peer.py'", 2, "").stderr

# A built-in name may be spelled with _, unless a file has that name. Lines may end in CR LF.
Path("mine.txt").write_bytes(b"scenario half_close\r\na sends 5\r\n\r\nb hold DATA 1\r\n")
check("-f mine.txt --no-probe -s half_close -s empty_close -s empty-close x='python3 peer.py'", 0, """
    a  b  empty-close  half_close
    x  x  pass         pass

    a=x b=x half_close: passed, with unused lines: 4

    2 passed, 0 failed
    """)
