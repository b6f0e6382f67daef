# An implementation for test/quirks.py. It's correct unless its arguments name a flaw:
# hasty-when-busy, acks-header, leaves, no-final-ack or talks. It's still correct with pieces,
# filter, stray, empty-data or big-pipe.
import fcntl, os, struct, sys, time
words = sys.argv
given = lambda name: words[words.index(name) + 1]
send, expect, first = int(given("--send")), int(given("--expect")), given("--close") == "first"
pattern = lambda size: bytes(at % 251 for at in range(size))
frame = lambda kind, at, payload=b"": struct.pack(">BIH", kind, at, len(payload)) + payload
def put(*parts): os.write(1, frame(*parts))
if "big-pipe" in words: fcntl.fcntl(1, fcntl.F_SETPIPE_SZ, 1 << 20)
if "talks" in words:
    if not first:
        for _ in range(50): put(2, 0)
        os.write(2, b"closing early\n")
        put(4, 0)
    time.sleep(3)
if "filter" in words:  # A second process passes the output on, 50 ms later, or 10 if it's quick.
    lag = 0.01 if "quick" in words else 0.05
    source, sink = os.pipe()
    if not os.fork():
        os.close(0); os.close(sink)
        while more := os.read(source, 65536): time.sleep(lag); os.write(1, more)
        os._exit(0)
    os.dup2(sink, 1); os.close(sink); os.close(source)
if "stray" in words and not os.fork():  # A second process keeps the streams open, and does nothing.
    time.sleep(8); os._exit(0)
got, length, acks, ended, acknowledged = bytearray(), None, 0, False, False
def take():
    global length, acks, ended, acknowledged
    kind, at, size = struct.unpack(">BIH", sys.stdin.buffer.read(7))
    if kind == 1 and "acks-header" in words: put(2, at + size)
    while size:
        piece = (sys.stdin.buffer.read1 if "pieces" in words else sys.stdin.buffer.read)(size) or sys.exit(2)
        got.extend(piece[len(got) - at:]); at += len(piece); size -= len(piece)
        if size: put(2, len(got))
    if kind == 1: put(2, len(got))
    if kind == 2: acks += 1
    if kind == 3: length = at
    if kind == 4: acknowledged = True
    hasty = "hasty-when-busy" in words and send > 1000
    if not ended and length is not None and (len(got) == length or hasty):
        if not ("no-final-ack" in words and first): put(4, length)
        ended = True
while not (first or ended): take()
data = pattern(send)
for at in range(0, send, 4000):
    put(1, at, data[at:at + 4000])
    if "hasty-when-busy" in words: time.sleep(0.01)
if "empty-data" in words and not send:
    put(1, 0)
    while not acks: take()
put(3, send)
if "leaves" in words and not first: sys.exit(0)
while not (ended and acknowledged and len(got) == length): take()
if "no-final-ack" in words and first: time.sleep(1)
sys.exit(0 if got == pattern(expect) else 1)
