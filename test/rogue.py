"""Sides that don't even try to keep the protocol. The first argument names one of these functions."""
import os
import sys
import time

from peer import ACK, FIN_ACK, write_frame

name, *part = sys.argv[1:]
closes_first = part[-1] == "first"


def talks():
    """As side b, says what it's about to do, and then gives a final acknowledgment that isn't due."""
    if not closes_first:
        for _ in range(50):
            write_frame(ACK, 0)
        os.write(2, b"closing early\n")
        write_frame(FIN_ACK, 0)
    time.sleep(3)


globals()[name]()
