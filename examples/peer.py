#!/usr/bin/env python3
"""A small implementation of the protocol, which shows what the relay expects of one.

With --bug it misbehaves, so that you can see what a failure looks like.
"""
import argparse
import struct
import sys
from concurrent.futures import ThreadPoolExecutor

DATA, ACK, FIN, FIN_ACK = 1, 2, 3, 4
HEADER = struct.Struct(">BIH")

# Frames are written by a thread of their own, which Python waits for before it exits. If both sides
# stopped reading while a write was blocked, they could wait for each other forever.
WRITER = ThreadPoolExecutor(max_workers=1)


def pattern(size):
    return bytes(offset % 251 for offset in range(size))


def write_bytes(data):
    sys.stdout.buffer.write(data)
    sys.stdout.buffer.flush()


def write_frame(kind, sequence, payload=b""):
    WRITER.submit(write_bytes, HEADER.pack(kind, sequence, len(payload)) + payload)


def read_exactly(size):
    found = sys.stdin.buffer.read(size)
    if len(found) < size:
        sys.exit("the input ended before the connection was closed")
    return found


class Connection:
    def __init__(self, options):
        self.options = options
        self.outgoing = pattern(options.send)
        self.sent = self.acknowledged = 0
        self.fin_sent = self.fin_acknowledged = False
        self.received = bytearray()
        self.peer_length = None
        self.peer_ended = False

    def send_what_fits(self):
        if self.fin_sent or (self.options.close == "after-peer" and not self.peer_ended):
            return
        limit = min(len(self.outgoing), self.acknowledged + self.options.window)
        while self.sent < limit:
            end = min(limit, self.sent + self.options.frame_size)
            write_frame(DATA, self.sent, self.outgoing[self.sent:end])
            self.sent = end
        if self.sent == len(self.outgoing) or self.options.bug == "drop-unsent":
            write_frame(FIN, self.sent)
            self.fin_sent = True

    def take_frame(self):
        kind, sequence, length = HEADER.unpack(read_exactly(HEADER.size))
        payload = read_exactly(length)
        if kind == DATA:
            # A repeated frame may overlap what has already arrived.
            self.received += payload[len(self.received) - sequence:]
            write_frame(ACK, len(self.received))
        elif kind == ACK:
            self.acknowledged = max(self.acknowledged, sequence)
        elif kind == FIN:
            crossed = self.fin_sent and not self.fin_acknowledged
            if not (crossed and self.options.bug == "ignore-crossed-fin"):
                self.peer_length = sequence
        elif kind == FIN_ACK:
            self.fin_acknowledged = True

        if self.peer_length == len(self.received) and not self.peer_ended:
            write_frame(FIN_ACK, self.peer_length)
            self.peer_ended = True


def main():
    parser = argparse.ArgumentParser(description=__doc__)
    parser.add_argument("--send", type=int, required=True)
    parser.add_argument("--expect", type=int, required=True)
    parser.add_argument("--close", choices=["first", "after-peer"], required=True)
    parser.add_argument("--frame-size", type=int, default=1024)
    parser.add_argument("--window", type=int, default=8192)
    parser.add_argument("--bug", choices=["drop-unsent", "ignore-crossed-fin"])
    options = parser.parse_args()

    connection = Connection(options)
    connection.send_what_fits()
    while not (connection.peer_ended and connection.fin_acknowledged):
        connection.take_frame()
        connection.send_what_fits()
    if connection.received != pattern(options.expect):
        sys.exit("the application didn't get the data that it expected")


main()
