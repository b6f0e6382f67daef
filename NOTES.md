# Notes

## Open questions about the spec
1. Rule 15 keeps standard error "within its size limit", which is the last 16 KiB. The relay can't tell
   what came before a faulty frame from what came just after it, so a side that at once writes 16 KiB
   more pushes its message out, with a mark. Should a transcript keep the start as well?

## What must always hold
1. A run never passes unless all the data that a side sent before it closed reached the peer before
   that side got its final acknowledgment.
2. What a side receives is always a prefix of what its peer wrote: no byte is altered, dropped,
   duplicated or reordered.
3. A byte stream gives the same frames wherever it's split into chunks.
4. Every pair and scenario ends with exactly one verdict, and a timeout is a failure.
5. Every failure comes with a transcript of its frames.
6. A correct implementation that finishes in time is never failed for a choice that the protocol
   leaves to it, such as its frame size, its window or when it retransmits.
7. Unless the probe is left out, an implementation that answers a FIN within `--hold`, without
   waiting for the data, fails `byte-by-byte` and `data-with-fin` as side a, even when it's the only
   one given and is slow to start.
8. The probe keeps the protocol, whatever its peer does. It's never blamed for a frame, and a correct
   implementation that finishes in time passes against it.
9. However a side's writes are cut, no byte is handed over before its holds and splits allow, no
   chunk runs across a split, and every wait ends by itself. Only a FIN that's to cross waits longer,
   for a side that needs nothing from behind it.
10. Every rule for the built-in scenarios' bytes, verdicts, blame and transcripts holds for any
    scenario that a file can describe.
11. Without a scenario file, nothing that files add shows in a run or its answer.
12. If a run whose FINs are to cross passes, and the pass doesn't list that they didn't, each side
    wrote its FIN before it was handed any byte of its peer's FIN.
13. A side is never blamed for acknowledging bytes that it was handed, even if their frame isn't whole.
14. A side that exits with 0 is never blamed for a frame that's still coming through its filter, until
    its output has ended or has been silent for `--hold`.
15. Within its size limit, a transcript has all that a side wrote to standard error before its faulty
    frame.
16. A side's own waiting frames never hide a final acknowledgment that it wrote 100 ms or more too
    early. A sender is still held up, and a flood can't use up memory.

## Other rules
- The relay judges a final acknowledgment, and never holds an early one back until it's due.
- A side isn't read while 16 KiB of its frames wait, except just before the chunk that makes its final
  acknowledgment due. Its pipe is emptied then, up to 1 MiB. If that leaves it held up, the chunk waits
  100 ms, once, while the side is read until 256 KiB wait. That time counts against the run's limit.
- A frame that's still in a side's own queue isn't written yet, and one in its filter counts from when
  it comes out.
- A side that never reads, and writes the right frames after a sleep, can pass.
- Once the probe has closed, it doesn't acknowledge repeats that it reads later, and doesn't linger.
- The wait for an exited side's output counts against the run's limit. That side is handed nothing
  more, and a fault of its peer's meanwhile is the one that's reported. What the side started is killed
  as soon as its final acknowledgment has come, and no frame is unfinished.
- A run that timed out isn't run again, whatever the load was.
- A run ends at its first fault, and both processes are killed, along with whatever they started.
- A side also fails if it skips ahead in its data, acknowledges bytes that weren't delivered, writes
  anything but whole frames, or sends DATA or FIN while it's meant to be waiting for its peer.
- A program that can't be started fails each of its runs, with the system's reason. That includes
  a limit on processes, and a limit on open files that leaves no room for even one run.
- A frame starts on its way only once the relay has read all of it. Chunks are at least 1 ms apart,
  but a receiver that's busy may still read several together.
- Once both final acknowledgments are delivered, a side is handed the whole frames that are already on
  their way to it, and then its input ends. Whatever its peer writes later is too late.
- Frames for a side that takes no more input can't be delivered. They're still judged and recorded,
  but their writer is only read every 100 ms, or when it exits.
- A transcript is named `A.B.SCENARIO.txt`, and a pass removes the one from an earlier failure. One
  that can't be saved is printed below the matrix.
- A transcript shows 12 bytes of each payload, the first and last 50,000 lines, and the last 16 KiB
  of each side's standard error. It marks what it leaves out, which is never a file's hold or split.
  Standard error that's still in a side's own filter at the verdict is lost.
- A name has only ASCII letters, digits, `-`, `_` and `+`, and two can't differ just in case.
- A command is split into words as a shell would, but no shell runs it and nothing is expanded.
- Ctrl-C kills the implementations and prints no matrix. Transcripts that were saved stay.
- `-s` takes a name as it's written, capitals included. A built-in one may also have `_` for `-`,
  unless a file has a scenario of just that name.
- A scenario file's numbers are plain digits, and its TIME is one word. Its lines may end in CR LF,
  and a comment may have any bytes. Only the first mistake that's found is reported.
- A hold is timed from when the relay read its frame, so it also runs while frames ahead of it wait.
- A frame that's written too late to be delivered still uses its holds and splits. So does one that
  has a longer wait at the same place. A run that fails doesn't list its unused lines.
- A transcript gives a file's lines without their comments, and with each default TIME written out.
- The `--hold` before a kept FIN is let go starts once that FIN could otherwise go, and the other side's
  new data has all been handed over. Repeats don't start it again, and nor do other frames.
- An empty DATA counts as new data if it's further on than its side's earlier empty ones. It never
  counts as acknowledged, since its ACK looks like any other.
- While that data can't be handed over, the FIN is only let go if its own side takes nothing for
  `--hold` and has 16 KiB of frames waiting, since it may then be stuck in a write.
- A run's limit has `--hold` added while a FIN is kept from a side with unacknowledged data, and for
  good once it's let go. The rest of the time that a FIN is kept counts against the limit.
- Once a FIN is let go, `fins cross` is unused, even if the other FIN comes before it's handed over.
