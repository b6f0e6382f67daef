# Reviews

## 2027-01-07, at b7539ce

Tried in the built program:

- 200 drawn scenario files, most with `fins cross`, each with two drawn correct peers and the probe.
  The peers varied in frame size, window, repeats, retransmission, FIN order, start-up, lingering and
  blocking writes. One of the 1,800 runs timed out, and its peer had flooded the link with repeats.
- Sides that crash or give up while their FIN is kept, wrappers with pipes and background children, a
  flood on standard error, four signals, a low limit on open files, `-j 64`, two relays in one folder,
  and removing the program during a run.
- Scenario files through a pipe or a link, given twice, with a BOM, with 20,000 scenarios, with 2,000
  holds on 10,000,000 bytes, with huge and tiny times, and pasted from a transcript.
- A link or a folder in a transcript's place, and a full standard output.

Two bugs were found. Neither passes a faulty implementation or loses data.

### Bug 1: a correct side that waits for the ACK of an empty DATA times out when FINs are to cross

This stop-and-wait peer, `saw.py`, always sends at least one DATA, so with `--send 0` it sends an
empty one. It closes once its last DATA is acknowledged.

```python
import struct, sys
arg = lambda name: sys.argv[sys.argv.index(name) + 1]
n, m, first = int(arg("--send")), int(arg("--expect")), arg("--close") == "first"
pattern = lambda size: bytes(i % 251 for i in range(size))
def put(kind, at, payload=b""):
    sys.stdout.buffer.write(struct.pack(">BIH", kind, at, len(payload)) + payload)
    sys.stdout.buffer.flush()
got, length, ended, acked, final = b"", None, False, -1, False
def take():
    global got, length, ended, acked, final
    kind, at, size = struct.unpack(">BIH", sys.stdin.buffer.read(7))
    payload = sys.stdin.buffer.read(size)
    if kind == 1: got += payload[len(got) - at:]; put(2, len(got))
    if kind == 2: acked = at
    if kind == 3: length = at
    if kind == 4: final = True
    if not ended and length == len(got): put(4, length); ended = True
while not (first or ended): take()
data = pattern(n)
for at in range(0, max(n, 1), 4096):
    put(1, at, data[at:at + 4096])
    while acked < min(n, at + 4096): take()
put(3, n)
while not (ended and final): take()
sys.exit(got != pattern(m))
```

**Input:** `close-relay saw='python3 saw.py' good='python3 examples/peer.py'`

**Right answer:** every run passes. The protocol allows an empty DATA, and the probe and the example
peer both acknowledge it. NOTES.md says that a correct side isn't failed for its frame size or window
(rule 6), that it passes against the probe (rule 8), and that a FIN is only kept for a side that needs
nothing from behind it (rule 9). README.md says "One that never closes without an ACK can cross when
it sends nothing". It also says that a side with no data is waited for until the timeout, but
question 1 in NOTES.md has those rules win, and here only the relay keeps the ACK away.

**What it did:** `68 passed, 4 failed`, and exit 1. `simultaneous-close` is TIMEOUT for `saw` against
`good` and against `probe`, on both sides. The transcript shows the peer's ACK written behind its kept
FIN and never handed over, and says that `saw` "had yet to send its FIN". A file with just
`scenario c` and `fins cross` times out against the probe in the same way.

### Bug 2: `fins cross` is listed as unused for a side that wrote its FIN at once and never paused

This correct peer, `twice.py`, writes its data twice and then its FIN, all before it reads anything.

```python
import struct, sys
arg = lambda name: int(sys.argv[sys.argv.index(name) + 1])
n, m = arg("--send"), arg("--expect")
frame = lambda kind, at, payload=b"": struct.pack(">BIH", kind, at, len(payload)) + payload
def put(out): sys.stdout.buffer.write(out); sys.stdout.buffer.flush()
data = b"".join(frame(1, at, bytes(i % 251 for i in range(at, min(n, at + 1000))))
                for at in range(0, n, 1000))
put(data + data + frame(3, n))
got, fin, ended, final = 0, False, False, False
while not (ended and final):
    kind, at, size = struct.unpack(">BIH", sys.stdin.buffer.read(7))
    sys.stdin.buffer.read(size)
    if kind == 1: got = max(got, at + size); put(frame(2, got))
    fin |= kind == 3; final |= kind == 4
    if fin and got == m and not ended: put(frame(4, m)); ended = True
```

**Input:** `close-relay --no-probe -f s.txt -s c x='python3 twice.py'`, where s.txt is:

    scenario c
    fins cross
    b sends 45000
    b hold DATA 46 for 1s

**Right answer:** a pass with no unused lines. The ticket lists the line only "if it didn't have its
effect", and README.md lets a FIN go only if the other side "writes neither new data nor its FIN" for
`--hold`. Side b's write, FIN included, had returned about 360 ms before b read a's FIN.

**What it did:** `a=x b=x c: passed, with unused lines: 2`, five times out of five. With
`b sends 1000000` and no hold it says the same, though b never pauses and is only held up by the
relay. README.md's advice, to send less than fits in the window, doesn't apply: this side has none.

### Known gaps that could hurt a user, for the owner to decide

- **A hasty final acknowledgment can pass if its side has a backlog.** README.md mentions this only
  for repeats against the probe, but a side's own data does it too. With `a sends 100`,
  `a hold byte 99 for 500ms`, `b closes first` and `b sends 100`, `test/flawed_peer.py early` fails as
  b against the probe. With `b sends 100000` and `b chunks 100` that run passes, with no unused line.
- **A side that never reads can pass,** as NOTES.md says. One that only sleeps and writes the right
  frames passed `half-close`, `byte-by-byte` and `simultaneous-close`, with the probe too.
- **An unused `fins cross` still exits with 0,** so a CI job won't see that the crossing wasn't tried.
  With `fins cross`, `a sends 30000` and `--no-probe`, `examples/peer.py --bug ignore-crossed-fin`
  passes, and only the note on unused lines warns of it.

## 2027-01-07, at f90706d

This looked where the review above didn't. Tried in the built program:

- Peers in C and Python that read a payload in pieces, never send an ACK, linger, exit while the relay
  isn't reading them, or write through a filter. Peers that flood or spin, beside correct ones.
- What reaches a transcript from standard error, and a child's environment and descriptors.
- 50 implementations (5,202 runs), the debug log's records, a log that isn't read, a relay that's
  stopped and continued, closed standard streams, and an ignored SIGCHLD.
- Extreme option values, odd folders for `-o`, odd commands, and scenario files with broken UTF-8,
  NUL, lone CRs, 64-bit numbers and half-written lines.

Three bugs were found. Two fail a correct implementation, and one loses part of a transcript. None
passes a faulty implementation. The two bugs above weren't tried again, since no code has changed.

### Bug 3: a side that acknowledges bytes as they arrive is told that they weren't delivered

This peer, `stream.py`, gives its application each piece of a payload as it reads it, and acknowledges
just the bytes that it has.

```python
import os, struct, sys
arg = lambda name: sys.argv[sys.argv.index(name) + 1]
n, m, first = int(arg("--send")), int(arg("--expect")), arg("--close") == "first"
pattern = lambda size: bytes(i % 251 for i in range(size))
def put(kind, at, payload=b""): os.write(1, struct.pack(">BIH", kind, at, len(payload)) + payload)
def close():
    data = pattern(n)
    for at in range(0, n, 1000): put(1, at, data[at:at + 1000])
    put(3, n)
got, length, ended, final = b"", None, False, False
if first: close()
while not (ended and final):
    kind, at, size = struct.unpack(">BIH", sys.stdin.buffer.read(7))
    while size:
        piece = sys.stdin.buffer.read1(size) or sys.exit(2)
        got += piece[len(got) - at:]; at += len(piece); size -= len(piece)
        put(2, len(got))
    if kind == 3: length = at
    if kind == 4: final = True
    if not ended and length == len(got):
        put(4, length); ended = True
        if not first: close()
sys.exit(got != pattern(m))
```

**Input:** `close-relay s='python3 stream.py' good='python3 examples/peer.py'`

**Right answer:** every run passes. README.md says that an ACK has "how many bytes have arrived", and
that "delivered" means handed to the process's standard input. NOTES.md fails a side that
"acknowledges bytes that weren't delivered", and these were. Rules 6 and 8 protect the other choices.
src/protocol.stet counts only whole frames, so the proofs hold, but nothing that an implementer is
told to do says to wait for a frame's end. If the owner wants that rule, it has to be stated.

**What it did:** `59 passed, 13 failed`, in `byte-by-byte`, `simultaneous-data` and `unsent-data`,
against the probe too. One reason is `b acknowledged 1 byte when 0 had been delivered`, and its
transcript shows b being handed a DATA's 7-byte header and first byte before it sent that ACK.

### Bug 4: a correct side that writes through a filter loses its last frames, and is blamed

This wrapper, `logged.sh`, runs an implementation and passes its output on unchanged, 20 ms later.

```bash
#!/bin/bash
exec "$@" > >(python3 -c 'import os,time
while b := os.read(0, 65536): time.sleep(0.02); os.write(1, b)')
```

**Input:** `close-relay -s half-close x='./logged.sh python3 examples/peer.py'`

**Right answer:** every run passes. The side wrote its final acknowledgment and exited with 0, and its
output was still open with that frame on its way. Joined to the probe by two plain pipes, both exit
with 0. NOTES.md says that what a side started is killed when the run ends at a fault, and there was
none. Neither page says that a side's output is cut off when its first process exits.

**What it did:** `2 passed, 2 failed`. As side a, `x` gets `a exited before the close handshake was
complete`, and the transcript has no FIN_ACK from it, so it sends a developer after a bug that isn't
there. With the usual `exec "$@" > >(tee -a frames.bin)` it comes and goes: around a correct C peer,
2 to 10 of 108 runs failed at the default `-j`, and none did without the wrapper or with `-j 1`.

### Bug 5: a transcript sometimes lacks what a side wrote to standard error just before its fault

As side b this peer, `talk.py`, says what it's about to do, and then acknowledges too early.

```python
import os, sys, time
if sys.argv[-1] != "first":
    for _ in range(50): os.write(1, b"\2\0\0\0\0\0\0")
    os.write(2, b"closing early\n")
    os.write(1, b"\4\0\0\0\0\0\0")
time.sleep(1)
```

**Input:**

    seq -f 'scenario s%g' 100 > many.txt
    close-relay --no-probe -f many.txt x='python3 talk.py'
    grep -L 'closing early' transcripts/x.x.s[0-9]*.txt

**Right answer:** grep lists nothing. The write to standard error had returned before the faulty frame
was written. README.md says "Standard error goes into the transcript", and NOTES.md that a transcript
has the last 16 KiB of it and "marks what it leaves out".

**What it did:** about one transcript in ten has the faulty frame but no standard error, and no mark,
with `-j 1` too. A C peer that wrote one ACK, a message and a bad byte lost the message in 18 of 108
runs. The message of a side that exited was never lost, in 308 runs.

### More gaps that could hurt a user, for the owner to decide

- **A log that isn't read makes correct pairs time out.** With `--log debug`, and a reader of standard
  error that waited 15 s as a pager might, 4 of the example peer's 32 runs were TIMEOUT. README.md's
  warning about doubtful timeouts names only the shared core.
- **A side that never sends an ACK passes all 32 runs with itself and the probe.** README.md's three
  steps don't ask for ACKs. As b against the example peer it times out in `unsent-data`, and the
  transcript points only at the correct side: `a ... had yet to send the rest of its data`.
