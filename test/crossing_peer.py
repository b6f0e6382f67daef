# An implementation for test/crossing_fins.py. The side with more to send has the quirks that its
# arguments name: slow, which is correct, or no-closing and whole-reads, which aren't.
import os, select, struct, sys, time
words = sys.argv
given = lambda name: words[words.index(name) + 1]
send, expect, first = int(given("--send")), int(given("--expect")), given("--close") == "first"
pattern = lambda size: bytes(at % 251 for at in range(size))
frame = lambda kind, sequence, payload=b"": struct.pack(">BIH", kind, sequence, len(payload)) + payload
has = lambda quirk: quirk in words and send > expect
if has("slow"): time.sleep(1)
unread, got, length, closed, ended, acknowledged = b"", b"", None, False, False, False
while not (ended and acknowledged):
    out = b""
    if closed or not first or select.select([0], [], [], 0)[0]: unread += os.read(0, 1 << 20) or sys.exit(2)
    while len(unread) >= 7:
        kind, sequence, size = struct.unpack_from(">BIH", unread)
        if len(unread) < 7 + size: break
        payload, unread = unread[7:7 + size], unread[7 + size:]
        if kind == 1:
            got += payload[len(got) - sequence:]
            out += frame(2, len(got))
        if kind == 3:
            if has("no-closing") and closed and not acknowledged and length is None: sys.exit(6)
            length = sequence
        if kind == 4: acknowledged = True
    if unread and has("whole-reads"): sys.exit(5)
    if not ended and length == len(got):
        out += frame(4, length)
        ended = True
    if not closed and (first or ended):
        out += (frame(1, 0, pattern(send)) if send else b"") + frame(3, send)
        closed = True
    sys.stdout.buffer.write(out)
    sys.stdout.buffer.flush()
sys.exit(0 if got == pattern(expect) else 1)
