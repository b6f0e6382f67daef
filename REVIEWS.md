# Reviews

## 2027-01-07, at b7539ce

Tried in the built program:

- 200 drawn scenario files, most with `fins cross`, each with two drawn correct peers and the probe.
  The peers varied in frame size, window, repeats, retransmission, FIN order, start-up, lingering and
  blocking writes. One of the 1,800 runs timed out, and its peer had flooded the link with repeats.
- Sides that crash or give up while their FIN is kept, wrappers with pipes and background children, a
  flood on standard error, four signals, a low limit on open files, `-j 64`, two relays in one folder,
  and removing the program during a run.
- Scenario files through a pipe or a link, given twice, with a BOM, with 20,000 scenarios, with 2,000
  holds on 10,000,000 bytes, with huge and tiny times, and pasted from a transcript.
- A link or a folder in a transcript's place, and a full standard output.

Two bugs were found. Neither passes a faulty implementation or loses data.

### Bug 1: a correct side that waits for the ACK of an empty DATA times out when FINs are to cross

This stop-and-wait peer, `saw.py`, always sends at least one DATA, so with `--send 0` it sends an
empty one. It closes once its last DATA is acknowledged.

```python
import struct, sys
arg = lambda name: sys.argv[sys.argv.index(name) + 1]
n, m, first = int(arg("--send")), int(arg("--expect")), arg("--close") == "first"
pattern = lambda size: bytes(i % 251 for i in range(size))
def put(kind, at, payload=b""):
    sys.stdout.buffer.write(struct.pack(">BIH", kind, at, len(payload)) + payload)
    sys.stdout.buffer.flush()
got, length, ended, acked, final = b"", None, False, -1, False
def take():
    global got, length, ended, acked, final
    kind, at, size = struct.unpack(">BIH", sys.stdin.buffer.read(7))
    payload = sys.stdin.buffer.read(size)
    if kind == 1: got += payload[len(got) - at:]; put(2, len(got))
    if kind == 2: acked = at
    if kind == 3: length = at
    if kind == 4: final = True
    if not ended and length == len(got): put(4, length); ended = True
while not (first or ended): take()
data = pattern(n)
for at in range(0, max(n, 1), 4096):
    put(1, at, data[at:at + 4096])
    while acked < min(n, at + 4096): take()
put(3, n)
while not (ended and final): take()
sys.exit(got != pattern(m))
```

**Input:** `close-relay saw='python3 saw.py' good='python3 examples/peer.py'`

**Right answer:** every run passes. The protocol allows an empty DATA, and the probe and the example
peer both acknowledge it. NOTES.md says that a correct side isn't failed for its frame size or window
(rule 6), that it passes against the probe (rule 8), and that a FIN is only kept for a side that needs
nothing from behind it (rule 9). README.md says "One that never closes without an ACK can cross when
it sends nothing". It also says that a side with no data is waited for until the timeout, but
question 1 in NOTES.md has those rules win, and here only the relay keeps the ACK away.

**What it did:** `68 passed, 4 failed`, and exit 1. `simultaneous-close` is TIMEOUT for `saw` against
`good` and against `probe`, on both sides. The transcript shows the peer's ACK written behind its kept
FIN and never handed over, and says that `saw` "had yet to send its FIN". A file with just
`scenario c` and `fins cross` times out against the probe in the same way.

### Bug 2: `fins cross` is listed as unused for a side that wrote its FIN at once and never paused

This correct peer, `twice.py`, writes its data twice and then its FIN, all before it reads anything.

```python
import struct, sys
arg = lambda name: int(sys.argv[sys.argv.index(name) + 1])
n, m = arg("--send"), arg("--expect")
frame = lambda kind, at, payload=b"": struct.pack(">BIH", kind, at, len(payload)) + payload
def put(out): sys.stdout.buffer.write(out); sys.stdout.buffer.flush()
data = b"".join(frame(1, at, bytes(i % 251 for i in range(at, min(n, at + 1000))))
                for at in range(0, n, 1000))
put(data + data + frame(3, n))
got, fin, ended, final = 0, False, False, False
while not (ended and final):
    kind, at, size = struct.unpack(">BIH", sys.stdin.buffer.read(7))
    sys.stdin.buffer.read(size)
    if kind == 1: got = max(got, at + size); put(frame(2, got))
    fin |= kind == 3; final |= kind == 4
    if fin and got == m and not ended: put(frame(4, m)); ended = True
```

**Input:** `close-relay --no-probe -f s.txt -s c x='python3 twice.py'`, where s.txt is:

    scenario c
    fins cross
    b sends 45000
    b hold DATA 46 for 1s

**Right answer:** a pass with no unused lines. The ticket lists the line only "if it didn't have its
effect", and README.md lets a FIN go only if the other side "writes neither new data nor its FIN" for
`--hold`. Side b's write, FIN included, had returned about 360 ms before b read a's FIN.

**What it did:** `a=x b=x c: passed, with unused lines: 2`, five times out of five. With
`b sends 1000000` and no hold it says the same, though b never pauses and is only held up by the
relay. README.md's advice, to send less than fits in the window, doesn't apply: this side has none.

### Known gaps that could hurt a user, for the owner to decide

- **A hasty final acknowledgment can pass if its side has a backlog.** README.md mentions this only
  for repeats against the probe, but a side's own data does it too. With `a sends 100`,
  `a hold byte 99 for 500ms`, `b closes first` and `b sends 100`, `test/flawed_peer.py early` fails as
  b against the probe. With `b sends 100000` and `b chunks 100` that run passes, with no unused line.
- **A side that never reads can pass,** as NOTES.md says. One that only sleeps and writes the right
  frames passed `half-close`, `byte-by-byte` and `simultaneous-close`, with the probe too.
- **An unused `fins cross` still exits with 0,** so a CI job won't see that the crossing wasn't tried.
  With `fins cross`, `a sends 30000` and `--no-probe`, `examples/peer.py --bug ignore-crossed-fin`
  passes, and only the note on unused lines warns of it.
