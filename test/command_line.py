#!/usr/bin/env python3
"""Tests how the relay takes its command line, starts what that names, and exits."""
import os
import shutil
import subprocess

from harness import PROGRAM, run

assert "usage" in run("--help", 0).stdout
assert "1 passed, 3 failed" in run("-s half-close quits=true", 1).stdout
assert "couldn't be started" in run("-s half-close missing=./missing", 1).stdout

# A matrix that can't be written isn't taken for a result.
if os.access("/dev/full", os.W_OK):
    with open("/dev/full", "w") as full:
        assert "the matrix was lost" in run("-s half-close quits=true", 3, stdout=full).stderr

# The probe needs no other file, and no particular folder, name or PATH.
os.mkdir("bin")
os.mkdir("elsewhere")
shutil.copy(PROGRAM, "bin/renamed")
command = "cd elsewhere && PATH=../bin renamed -s half-close missing=./missing"
result = subprocess.run(command, shell=True, capture_output=True, text=True)
assert result.returncode == 1 and "probe    probe    pass" in result.stdout, result
