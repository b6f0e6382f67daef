# Notes

## Open questions about the spec
1. **What exactly is a frame?** SPEC.md names the fields, but not their sizes or the types. Assumed:
   a type byte (DATA 1, ACK 2, FIN 3, FIN_ACK 4), a 32-bit sequence number that counts payload bytes
   from 0, and a 16-bit length, both big-endian. FIN_ACK is "the final acknowledgment". There's no
   opening handshake. If the group's layout differs, src/frames.stet is the code that has it,
   and src/protocol.stet repeats the range of type bytes.
2. **How does an implementation learn what to do in a scenario?** Its standard streams carry the
   protocol, so the relay appends `--send N --expect N --close first|after-peer` to its command.
3. **What is "delivered"?** The relay can't see inside a process. It counts a frame as delivered once
   it has handed the last byte to the peer's standard input, and it relies on the peer's exit code to
   say that the application got the data. So one that never reads, and writes the right frames after
   a sleep, can pass.
4. **Should the relay enforce delivery before the final acknowledgment, or judge it?** It judges.
   Holding an early acknowledgment back until it was due would hide the bug.
5. **Must an implementation keep reading while it waits to write?** Assumed so. The relay's buffers
   are finite, which `unsent-data` relies on. One that sends tiny frames with no window, and reads
   no ACKs meanwhile, deadlocks and times out, as it would over plain pipes. That isn't finishing in
   time.
6. **Should the relay bring a peer of its own?** It never reorders bytes, so a side that acknowledges
   a FIN without waiting for the data is only caught by a peer that sends its FIN first. If no
   implementation does, that bug passes everywhere. Built: only the given implementations run.
7. **Can an implementation say when it's ready?** Assumed not, so a hold is timed from the held frame.
   One that starts more slowly than `--hold` finds everything waiting, and that same bug passes. With
   an opening frame, the relay could start the hold from there.
8. **Should a timeout allow for load?** Built: it's by the clock, and the runs share one core. Several
   pairs that flood each other, or a very large `--jobs`, can slow a correct pair past it. Running
   each timeout again by itself would settle that, but takes longer and would hide a rare hang.

## What must always hold
1. A run never passes unless all the data that a side sent before it closed reached the peer before
   that side got its final acknowledgment.
2. What a side receives is always a prefix of what its peer wrote: no byte is altered, dropped,
   duplicated or reordered.
3. A byte stream gives the same frames wherever it's split into chunks.
4. Every pair and scenario ends with exactly one verdict, and a timeout is a failure.
5. Every failure comes with a transcript of its frames.
6. A correct implementation that finishes in time is never failed for a choice that the protocol
   leaves to it, such as its frame size, its window or when it retransmits.

## Other rules
- A run ends at its first fault, and both processes are killed, along with whatever they started.
- A side also fails if it skips ahead in its data, acknowledges bytes that weren't delivered, writes
  anything but whole frames, or sends DATA or FIN while it's meant to be waiting for its peer.
- A program that can't be started fails each of its runs, with the system's reason. That includes
  a limit on processes, and a limit on open files that leaves no room for even one run.
- A frame starts on its way only once the relay has read all of it. Chunks are at least 1 ms apart,
  but a receiver that's busy may still read several together.
- Once both final acknowledgments are delivered, a side is handed the whole frames that are already on
  their way to it, and then its input ends. Whatever its peer writes later is too late.
- Frames for a side that takes no more input can't be delivered. They're still judged and recorded,
  but their writer is only read every 100 ms, or when it exits.
- A transcript is named `A.B.SCENARIO.txt`, and a pass removes the one from an earlier failure. One
  that can't be saved is printed below the matrix.
- A transcript shows 12 bytes of each payload, the first and last 50,000 lines, and the last 16 KiB
  of each side's standard error. It marks what it leaves out.
- A name has only ASCII letters, digits, `-`, `_` and `+`, and two can't differ just in case.
- A command is split into words as a shell would, but no shell runs it and nothing is expanded.
- Ctrl-C kills the implementations and prints no matrix. Transcripts that were saved stay.
