"""The implementation that the scripts give to the relay. It's correct unless it's given a flaw.

Unlike examples/peer.py, it has no window and its writes block. When its turn comes, it writes all of
its data and its FIN before it reads on.

Each operand is a habit or a flaw from the lists below. A prefix keeps it to some runs: `first:hasty`
only applies when this side closes first, `second:` when it closes after its peer, and `longer:` when it
has more to send than its peer.
"""
import argparse
import fcntl
import os
import select
import signal
import struct
import sys
import time

DATA, ACK, FIN, FIN_ACK = 1, 2, 3, 4
HEADER = struct.Struct(">BIH")
PATIENCE = 0.6  # seconds


def pattern(size):
    return bytes(offset % 251 for offset in range(size))


def frame(kind, sequence, payload=b""):
    return HEADER.pack(kind, sequence, len(payload)) + payload


# The protocol allows these.
HABITS = {
    "slow",  # takes a second to start
    "reads-first",  # takes any input that's waiting before it sends
    "pieces",  # acknowledges each piece of a payload as it arrives
    "retransmits",  # repeats its data every 50 ms until that's acknowledged, and only then closes
    "empty-data",  # with nothing to send, writes an empty DATA and waits for its ACK
    "big-pipe",  # makes its output's pipe hold 1 MiB
    "lags",  # writes through a process that delays its FIN_ACK by 1 ms for each byte that it sends
    "lingers",  # doesn't exit until its input ends
    "stray",  # leaves a process behind, which only keeps the streams open
}

# With one of these flaws, it writes these bytes before anything else.
BAD_OPENINGS = {
    "text": b"hello\n",
    "loaded-ack": frame(ACK, 0, b"x"),
    "gap": frame(DATA, 0, pattern(4)) + frame(DATA, 6, pattern(13)[6:]),
    "wrong-byte": frame(DATA, 0, pattern(5) + b"x"),
    "sixteen-bytes": frame(DATA, 0, pattern(16)),
    "fin-at-once": frame(FIN, 0),
}

FLAWS = {
    *BAD_OPENINGS,
    "hasty",  # acknowledges a FIN without waiting for the data that it overtook
    "gives-up",  # does the same once it has run out of patience
    "forgets-fin",  # forgets a FIN that overtook data
    "keeps-repeats",  # hands repeated DATA to its application again, and so exits with 1
    "one-fin",  # exits with 3 at a repeated FIN
    "impatient",  # exits with 4 if it runs out of patience for the rest of a frame
    "whole-reads",  # exits with 5 if a read ends inside a frame
    "no-closing",  # exits with 6 at a FIN that crossed its own
    "stops-short",  # closes after 8,192 bytes
    "acks-header",  # acknowledges a whole payload when it only has the start
    "leaves",  # exits with 0 as soon as it has written its FIN
    "no-final-ack",  # never gives one, and exits with 0 a second after it would have
    "miscounts",  # gives one for a byte too many
    "torn-end",  # writes 3 bytes of a frame before it exits
    "killed",  # is killed as it starts
}


def read_options():
    parser = argparse.ArgumentParser()
    parser.add_argument("traits", nargs="*")
    parser.add_argument("--frame-size", type=int, default=4000)
    parser.add_argument("--pause", type=float, default=0, help="seconds to sleep after each DATA")
    parser.add_argument("--filter", type=float, help="write through a process that lags this many seconds")
    parser.add_argument("--send", type=int, required=True)
    parser.add_argument("--expect", type=int, required=True)
    parser.add_argument("--close", choices=["first", "after-peer"], required=True)
    options = parser.parse_args()

    options.first = options.close == "first"
    applies = {"": True, "first": options.first, "second": not options.first, "longer": options.send > options.expect}
    given = [word.rpartition(":") for word in options.traits]
    assert all(name in HABITS | FLAWS for _, _, name in given), options.traits
    options.traits = {name for prefix, _, name in given if applies[prefix]}
    return options


def write_frame(kind, sequence, payload=b""):
    os.write(1, frame(kind, sequence, payload))


def has_input_within(seconds):
    return bool(select.select([0], [], [], seconds)[0])


def start_filter(pass_on):
    """Sends the output through a second process, which calls pass_on with a file to read it from."""
    source, sink = os.pipe()
    if not os.fork():
        os.close(0)
        os.close(sink)
        pass_on(os.fdopen(source, "rb"))
        os._exit(0)
    os.dup2(sink, 1)
    os.close(sink)
    os.close(source)


def delay_each_read(source, seconds):
    while more := source.read1(65536):
        time.sleep(seconds)
        os.write(1, more)


def delay_final_ack(source, seconds):
    while header := source.read(HEADER.size):
        kind, _, size = HEADER.unpack(header)
        if kind == FIN_ACK:
            time.sleep(seconds)
        os.write(1, header + source.read(size))


class Peer:
    def __init__(self, options):
        self.options = options
        self.unread = b""
        self.received = bytearray()  # what its application got
        self.arrived = 0  # how far its peer's stream has come
        self.acknowledged = self.peer_length = None
        self.peer_ended = self.fin_sent = self.fin_acknowledged = False

    def has(self, trait):
        return trait in self.options.traits

    def run(self):
        self.start()
        while not (self.options.first or self.peer_ended):
            self.read()
        self.send_and_close()
        while not (self.peer_ended and self.fin_acknowledged):
            self.read()
        self.finish()
        return 0 if self.received == pattern(self.options.expect) else 1

    def start(self):
        if self.has("killed"):
            os.kill(os.getpid(), signal.SIGKILL)
        for flaw, opening in BAD_OPENINGS.items():
            if self.has(flaw):
                os.write(1, opening)
        if self.has("big-pipe"):
            fcntl.fcntl(1, fcntl.F_SETPIPE_SZ, 1 << 20)
        if self.options.filter:
            start_filter(lambda source: delay_each_read(source, self.options.filter))
        if self.has("lags"):
            start_filter(lambda source: delay_final_ack(source, self.options.send / 1000))
        if self.has("stray") and not os.fork():
            time.sleep(8)
            os._exit(0)
        if self.has("slow"):
            time.sleep(1)
        if self.has("reads-first") and has_input_within(0):
            self.read()

    def finish(self):
        if self.has("torn-end"):
            os.write(1, frame(ACK, 0)[:3])
        if self.has("lingers"):
            sys.stdin.buffer.read()
        if self.has("no-final-ack"):
            time.sleep(1)

    def send_and_close(self):
        data = pattern(self.options.send)
        if self.has("stops-short"):
            data = data[:8192]
        self.send(data)
        while self.has("retransmits") and (self.acknowledged or 0) < len(data):
            if has_input_within(0.05):
                self.read()
            else:
                self.send(data)
        if self.has("empty-data") and not data:
            write_frame(DATA, 0)
            while self.acknowledged is None:
                self.read()

        write_frame(FIN, len(data))
        self.fin_sent = True
        if self.has("leaves"):
            sys.exit(0)

    def send(self, data):
        size = self.options.frame_size
        for at in range(0, len(data), size):
            write_frame(DATA, at, data[at:at + size])
            time.sleep(self.options.pause)

    def read(self):
        """Reads once, and answers the frames that came."""
        if self.has("impatient") and self.unread and not has_input_within(PATIENCE):
            sys.exit(4)
        awaits_data = self.peer_length is not None and not self.peer_ended
        if self.has("gives-up") and awaits_data and not has_input_within(PATIENCE):
            return self.give_final_ack()

        self.unread += os.read(0, 4096) or sys.exit(2)
        while len(self.unread) >= HEADER.size:
            kind, sequence, size = HEADER.unpack_from(self.unread)
            payload = self.unread[HEADER.size:HEADER.size + size]
            if len(payload) < size:
                self.take_part(sequence, size, payload)
                break
            self.unread = self.unread[HEADER.size + size:]
            self.take_frame(kind, sequence, payload)
        if self.has("whole-reads") and self.unread:
            sys.exit(5)

    def take_part(self, sequence, size, part):
        if self.has("acks-header"):
            write_frame(ACK, sequence + size)
        if self.has("pieces") and part:
            self.take_data(sequence, part)

    def take_frame(self, kind, sequence, payload):
        if kind == DATA:
            self.take_data(sequence, payload)
        elif kind == ACK:
            self.acknowledged = sequence
        elif kind == FIN:
            self.take_fin(sequence)
        elif kind == FIN_ACK:
            self.fin_acknowledged = True

        if self.peer_length is not None and not self.peer_ended:
            if self.arrived == self.peer_length or self.has("hasty"):
                self.give_final_ack()

    def take_data(self, sequence, payload):
        self.received += payload if self.has("keeps-repeats") else payload[self.arrived - sequence:]
        self.arrived = max(self.arrived, sequence + len(payload))
        write_frame(ACK, self.arrived)

    def take_fin(self, length):
        is_repeat = self.peer_length is not None
        if self.has("one-fin") and is_repeat:
            sys.exit(3)
        if self.has("no-closing") and self.fin_sent and not self.fin_acknowledged and not is_repeat:
            sys.exit(6)
        if not (self.has("forgets-fin") and self.arrived < length):
            self.peer_length = length

    def give_final_ack(self):
        if not self.has("no-final-ack"):
            write_frame(FIN_ACK, self.peer_length + (1 if self.has("miscounts") else 0))
        self.peer_ended = True


if __name__ == "__main__":
    sys.exit(Peer(read_options()).run())
