#!/usr/bin/env python3
"""Tests that nothing which an implementation started outlives its run."""
import os
import re
import subprocess
import time
from pathlib import Path

from harness import PROGRAM, run, write


def is_running(pid):
    try:
        os.kill(pid, 0)
    except ProcessLookupError:
        return False
    return True


def check_gone(name, within=0):
    """Checks that the file lists some processes, and that they go within that many seconds."""
    pids = [int(word) for word in Path(name).read_text().split()]
    assert pids, f"{name} lists no process"
    deadline = time.monotonic() + within
    while left := [pid for pid in pids if is_running(pid)]:
        assert time.monotonic() < deadline, f"{name}: {left} were left running"
        time.sleep(0.1)


write("wrapper.sh", 'sleep 60 & echo $! >> "$1"; wait')
run("--timeout 2s -s half-close wrapper='sh wrapper.sh timed-out'", 1)
check_gone("timed-out")

# After Ctrl-C there's no matrix either.
relay = [PROGRAM, "--timeout", "60s", "-s", "half-close", "wrapper=sh wrapper.sh interrupted"]
result = subprocess.run(["timeout", "-s", "INT", "2", *relay], capture_output=True, text=True)
assert (result.returncode, result.stdout) == (124, ""), result
check_gone("interrupted", within=10)

# The side's own ending is what's reported, and a process that has left its group is killed too.
write("text", "no program")
os.chmod("text", 0o755)
write("escape.sh", "setsid sleep 60 & echo $! >> escaped; sleep 0.2; kill -USR1 0")
output = run("--no-probe -s half-close text=./text signal='sh escape.sh'", 1).stdout
assert "a=signal b=text half-close: b couldn't be started: it isn't a program" in output, output
assert re.search("a=signal b=signal half-close: . was killed by signal 10", output), output
check_gone("escaped")

# A keeper that's killed leaves no report. It takes its side with it, and its own ending is given.
write("kill-keeper.sh", "echo $$ >> orphaned; sleep 0.2; kill -KILL $PPID; sleep 60")
output = run("--no-probe -s half-close x='sh kill-keeper.sh'", 1).stdout
assert re.search("a=x b=x half-close: . was killed by signal 9", output), output
check_gone("orphaned")
