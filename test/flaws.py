#!/usr/bin/env python3
"""Tests that the built program, $PROGRAM, finds flaws that only an unusual sender provokes."""
import os
import shlex
import shutil
import subprocess
from textwrap import dedent

shutil.copy(os.path.join(os.path.dirname(__file__), "flawed_peer.py"), "peer.py")


def check(arguments, code, output):
    command = [os.environ["PROGRAM"], *shlex.split(arguments)]
    result = subprocess.run(command, capture_output=True, text=True)
    found = (result.returncode, result.stdout)
    assert found == (code, dedent(output).lstrip()), f"{arguments}: exit {found[0]}\n{found[1]}"
    return result


check("-s data-with-fin --hold 1s early='python3 peer.py early'", 1, """
    a      b      data-with-fin
    early  early  pass
    early  probe  FAIL
    probe  early  FAIL
    probe  probe  pass

    a=early b=probe data-with-fin: a gave the final acknowledgment when 0 of 20 bytes had been delivered
      see transcripts/early.probe.data-with-fin.txt

    a=probe b=early data-with-fin: b gave the final acknowledgment when 0 of 500 bytes had been delivered
      see transcripts/probe.early.data-with-fin.txt

    2 passed, 2 failed
    """)

check("-s half-close twice='python3 peer.py keeps-repeats'", 1, """
    a      b      half-close
    twice  twice  pass
    twice  probe  FAIL
    probe  twice  FAIL
    probe  probe  pass

    a=twice b=probe half-close: a exited with code 1
      see transcripts/twice.probe.half-close.txt

    a=probe b=twice half-close: b exited with code 1
      see transcripts/probe.twice.half-close.txt

    2 passed, 2 failed
    """)
