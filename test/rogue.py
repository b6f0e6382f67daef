"""Sides that don't even try to keep the protocol. The first argument names one of these functions."""
import os
import sys
import time

from peer import ACK, FIN, FIN_ACK, frame, write_frame

name, *part = sys.argv[1:]
closes_first = part[-1] == "first"


def leave_side_a_to(peer):
    if closes_first:
        os.execvp("python3", ["python3", peer, *part])


def talks():
    """As side b, says what it's about to do, and then gives a final acknowledgment that isn't due."""
    if not closes_first:
        for _ in range(50):
            write_frame(ACK, 0)
        os.write(2, b"closing early\n")
        write_frame(FIN_ACK, 0)
    time.sleep(3)


def shuts_input():
    """As side b, shuts its input at its peer's FIN, and then answers and closes."""
    leave_side_a_to("examples/peer.py")
    os.read(0, 7)
    os.close(0)
    os.write(1, frame(FIN_ACK, 0) + frame(FIN, 0))
    time.sleep(2)


def floods():
    """Writes valid frames without end, and standard error too."""
    while True:
        os.write(1, frame(ACK, 0) * 10000)
        os.write(2, b"x" * 10000)


def spins():
    """Takes no input, and writes valid frames without end."""
    os.close(0)
    while True:
        os.write(1, frame(ACK, 0) * 500)


globals()[name]()
