#!/usr/bin/env python3
"""Tests the probe of the built program, $PROGRAM, on real pipes."""
import os
import signal
import struct
import subprocess

DATA, ACK, FIN, FIN_ACK = 1, 2, 3, 4
SIZE = 200_000
signal.alarm(60)  # A probe that stops reading would leave this script blocked.


def frame(kind, sequence, size=0):
    payload = bytes(at % 251 for at in range(sequence, sequence + size))
    return struct.pack(">BIH", kind, sequence, size) + payload


def start_probe():
    part = ["--send", str(SIZE), "--expect", str(SIZE), "--close", "first"]
    command = [os.environ["PROGRAM"], "--as-probe", *part]
    return subprocess.Popen(command, stdin=subprocess.PIPE, stdout=subprocess.PIPE)


own_stream = frame(FIN, SIZE) * 2
for at in range(0, SIZE - 1, 1024):
    own_stream += frame(DATA, at, min(1024, SIZE - 1 - at)) * 2
own_stream += frame(DATA, SIZE - 1, 1)

# Nothing reads its output until all of its input is written, which is many times what a pipe holds.
# It goes on reading even after it has closed, and loses no output if its input then ends.
for ends_input in (False, True):
    probe = start_probe()
    probe.stdin.write(b"".join(frame(DATA, at, 1) for at in range(SIZE)))
    probe.stdin.write(frame(FIN, SIZE) + frame(FIN_ACK, SIZE) * 100_000)
    probe.stdin.flush()
    if ends_input:
        probe.stdin.close()
    acks = b"".join(frame(ACK, at + 1) for at in range(SIZE))
    assert probe.stdout.read() == own_stream + acks + frame(FIN_ACK, SIZE)
    assert probe.wait() == 0

assert os.listdir() == [], "the probe made a file"
