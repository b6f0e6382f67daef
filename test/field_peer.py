# An implementation for test/scenario_files.py. It's correct unless its arguments name a flaw:
# short-reply, impatient, gives-up or whole-reads.
import os, select, struct, sys
words = sys.argv
given = lambda name: words[words.index(name) + 1]
send, expect, first = int(given("--send")), int(given("--expect")), given("--close") == "first"
pattern = lambda size: bytes(at % 251 for at in range(size))
def put(kind, sequence, payload=b""):
    sys.stdout.buffer.write(struct.pack(">BIH", kind, sequence, len(payload)) + payload)
    sys.stdout.buffer.flush()
def send_and_close():
    data = pattern(min(send, 8192) if "short-reply" in words and not first else send)
    for at in range(0, len(data), 4000): put(1, at, data[at:at + 4000])
    put(3, len(data))
if first: send_and_close()
unread, got, length, ended, acknowledged = b"", b"", None, False, False
while not (ended and acknowledged):
    impatient = "impatient" in words and unread
    gives_up = "gives-up" in words and length is not None and not ended
    ready = select.select([0], [], [], 0.6 if impatient or gives_up else None)[0]
    if ready: unread += os.read(0, 1 << 20) or sys.exit(2)
    elif impatient: sys.exit(4)
    while len(unread) >= 7:
        kind, sequence, size = struct.unpack_from(">BIH", unread)
        if len(unread) < 7 + size: break
        payload, unread = unread[7:7 + size], unread[7 + size:]
        if kind == 1:
            got += payload[len(got) - sequence:]
            put(2, len(got))
        if kind == 3: length = sequence
        if kind == 4: acknowledged = True
    if unread and "whole-reads" in words: sys.exit(5)
    if not ended and (length == len(got) or not ready):
        put(4, length)
        ended = True
        if not first: send_and_close()
sys.exit(0 if got == pattern(expect) else 1)
