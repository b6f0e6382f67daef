# An implementation for test/flaws.py. It's correct unless its arguments name a flaw: early,
# early-if-first, keeps-repeats, one-fin or forgets-fin. With slow, it takes a second to start.
import struct, sys, time
words = sys.argv
given = lambda name: words[words.index(name) + 1]
send, expect, first = int(given("--send")), int(given("--expect")), given("--close") == "first"
pattern = lambda size: bytes(at % 251 for at in range(size))
def put(kind, sequence, payload=b""):
    sys.stdout.buffer.write(struct.pack(">BIH", kind, sequence, len(payload)) + payload)
    sys.stdout.buffer.flush()
def send_and_close():
    data = pattern(send)
    for at in range(0, send, 4000): put(1, at, data[at:at + 4000])
    put(3, send)
early = "early" in words or "early-if-first" in words and first
if "slow" in words: time.sleep(1)
if first: send_and_close()
got, count, length, ended, acknowledged = b"", 0, None, False, False
while not (ended and acknowledged):
    kind, sequence, size = struct.unpack(">BIH", sys.stdin.buffer.read(7))
    payload = sys.stdin.buffer.read(size)
    if kind == 1:
        got += payload if "keeps-repeats" in words else payload[count - sequence:]
        count = max(count, sequence + size)
        put(2, count)
    if kind == 3:
        if "one-fin" in words and length is not None: sys.exit(3)
        if "forgets-fin" not in words or count == sequence: length = sequence
    if kind == 4: acknowledged = True
    if not ended and length is not None and (count == length or early):
        put(4, length)
        ended = True
        if not first: send_and_close()
sys.exit(0 if got == pattern(expect) else 1)
