#!/usr/bin/env python3
"""Tests how the relay takes its command line, starts what that names, and exits."""
import os
import shutil
import subprocess

from harness import PROGRAM, check, install_peers, run, write

install_peers()

assert "usage" in run("--help", 0).stdout
assert "1 passed, 3 failed" in run("-s half-close quits=true", 1).stdout
assert "couldn't be started" in run("-s half-close missing=./missing", 1).stdout
assert "named" in check("go='python3 peer.py' Go='python3 peer.py'", 2, "").stderr

check("-s empty-close --out logs/new gone=./missing", 1, """
    a      b      empty-close
    gone   gone   FAIL
    gone   probe  FAIL
    probe  gone   FAIL
    probe  probe  pass

    a=gone b=gone empty-close: a couldn't be started: no such file or folder
      see logs/new/gone.gone.empty-close.txt

    a=gone b=probe empty-close: a couldn't be started: no such file or folder
      see logs/new/gone.probe.empty-close.txt

    a=probe b=gone empty-close: b couldn't be started: no such file or folder
      see logs/new/probe.gone.empty-close.txt

    1 passed, 3 failed
    """)

# A command is split into words, and nothing in it is expanded.
write("words.sh", """
    test "$1" = '$HOME two' && test "$2" = '*.py' || exit 9
    shift 2
    exec python3 peer.py "$@"
    """)
check("-s half-close -s simultaneous-close c++='sh words.sh \"$HOME two\" *.py lingers'", 0, """
    a      b      half-close  simultaneous-close
    c++    c++    pass        pass
    c++    probe  pass        pass
    probe  c++    pass        pass
    probe  probe  pass        pass

    8 passed, 0 failed
    """)

# A pass exits with 3 if the transcript of an earlier failure can't be removed.
os.makedirs("transcripts/x.x.empty-close.txt")
write("transcripts/x.x.empty-close.txt/in-the-way", "x\n")
result = check("--no-probe -s empty-close x='python3 peer.py'", 3, """
    a  b  empty-close
    x  x  pass

    1 passed, 0 failed
    """)
assert "x.x.empty-close.txt" in result.stderr

# A matrix that can't be written isn't taken for a result.
if os.access("/dev/full", os.W_OK):
    with open("/dev/full", "w") as full:
        assert "the matrix was lost" in run("-s half-close quits=true", 3, stdout=full).stderr

# The probe needs no other file, and no particular folder, name or PATH.
os.mkdir("bin")
os.mkdir("elsewhere")
shutil.copy(PROGRAM, "bin/renamed")
command = "cd elsewhere && PATH=../bin renamed -s half-close missing=./missing"
result = subprocess.run(command, shell=True, capture_output=True, text=True)
assert result.returncode == 1 and "probe    probe    pass" in result.stdout, result
