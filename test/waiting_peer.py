# A correct implementation for test/crossing_fins.py, whose writes block. Its arguments choose how
# it sends, and by default it writes all of its data and its FIN before it reads anything.
#   pauses       sleeps between its frames
#   retransmits  repeats its data every 50 ms until that's acknowledged, and only then closes
import os, select, struct, sys, time
words = sys.argv
given = lambda name: int(words[words.index(name) + 1])
send, expect = given("--send"), given("--expect")
pattern = lambda length: bytes(at % 251 for at in range(length))
def put(kind, sequence, payload=b""):
    sys.stdout.buffer.write(struct.pack(">BIH", kind, sequence, len(payload)) + payload)
    sys.stdout.buffer.flush()
def send_data():
    data = pattern(send)
    for at in range(0, send, 1000):
        put(1, at, data[at:at + 1000])
        if "pauses" in words: time.sleep(0.5)
send_data()
unread, got, length, acknowledged = b"", b"", None, 0
closed = ended = has_final_ack = False
while not (ended and has_final_ack):
    if not closed and (acknowledged == send or "retransmits" not in words):
        put(3, send)
        closed = True
    if select.select([0], [], [], None if closed else 0.05)[0]: unread += os.read(0, 4096) or sys.exit(2)
    else: send_data()
    while len(unread) >= 7:
        kind, sequence, count = struct.unpack_from(">BIH", unread)
        if len(unread) < 7 + count: break
        payload, unread = unread[7:7 + count], unread[7 + count:]
        if kind == 1:
            got += payload[len(got) - sequence:]
            put(2, len(got))
        if kind == 2: acknowledged = sequence
        if kind == 3: length = sequence
        if kind == 4: has_final_ack = True
    if not ended and length == len(got):
        put(4, length)
        ended = True
sys.exit(0 if got == pattern(expect) else 1)
