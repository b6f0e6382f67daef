"""Sides that don't even try to keep the protocol. The first argument names one of these functions."""
import os
import sys
import time

from peer import ACK, FIN, FIN_ACK, frame, write_frame

name, *part = sys.argv[1:]
closes_first = part[-1] == "first"
has_data = part[1] != "0"


def become(peer):
    os.execvp("python3", ["python3", peer, *part])


def talks():
    """As side b, says what it's about to do, and then gives a final acknowledgment that isn't due."""
    if not closes_first:
        for _ in range(50):
            write_frame(ACK, 0)
        os.write(2, b"closing early\n")
        write_frame(FIN_ACK, 0)
    time.sleep(3)


def shuts_input():
    """As side b, shuts its input at its peer's FIN, and then answers and closes."""
    if closes_first:
        become("examples/peer.py")
    os.read(0, 7)
    os.close(0)
    os.write(1, frame(FIN_ACK, 0) + frame(FIN, 0))
    time.sleep(2)


def floods():
    """Writes valid frames without end, and standard error too."""
    while True:
        os.write(1, frame(ACK, 0) * 10000)
        os.write(2, b"x" * 10000)


def floods_and_counts():
    """As the side with no data, writes ACKs without end, and a byte to `flooded` for each 7,000 bytes."""
    if has_data:
        become("peer.py")
    with open("flooded", "wb", buffering=0) as count:
        while True:
            os.write(1, frame(ACK, 0) * 1000)
            count.write(b".")


def spins():
    """Takes no input, and writes valid frames without end."""
    os.close(0)
    while True:
        os.write(1, frame(ACK, 0) * 500)


globals()[name]()
