# Notes

## What must always hold
These hold for the built-in scenarios, and for any that a file can describe.

1. A run never passes unless all the data that a side sent before it closed reached the peer before
   that side got its final acknowledgment.
2. What a side receives is always a prefix of what its peer wrote: no byte is altered, dropped,
   duplicated or reordered.
3. A byte stream gives the same frames wherever it's split into chunks.
4. Every pair and scenario ends with exactly one verdict, and a timeout is a failure.
5. Every failure comes with a transcript of its frames. Within its size limit, that has all that a side
   wrote to standard error before its faulty frame.
6. A correct implementation that finishes in time passes, against the probe too. It's never failed for
   a choice that the protocol leaves to it, such as its frame size, its window, when it retransmits, or
   acknowledging bytes that it was handed before their frame is whole.
7. A side that exits with 0 is never blamed for a frame that's still coming through its filter, until
   its output has ended or has been silent for `--hold`.
8. The probe keeps the protocol, whatever its peer does, and is never blamed for a frame.
9. Unless the probe is left out, an implementation that answers a FIN within `--hold`, without
   waiting for the data, fails `byte-by-byte` and `data-with-fin` as side a, even when it's the only
   one given and is slow to start.
10. A side's own waiting frames never hide a final acknowledgment that it wrote 100 ms or more too
    early. A sender is still held up, and a flood can't use up memory.
11. However a side's writes are cut, no byte is handed over before its holds and splits allow, no
    chunk runs across a split, and every wait ends by itself. Only a FIN that's to cross waits longer,
    for a side that needs nothing from behind it.
12. If a run whose FINs are to cross passes, and the pass doesn't list that they didn't, each side
    wrote its FIN before it was handed any byte of its peer's FIN.

## Other rules
- The relay judges a final acknowledgment, and never holds an early one back until it's due.
- Just before the chunk that makes a side's final acknowledgment due, its pipe is emptied, up to 1 MiB.
  If that leaves it held up, the chunk's extra 100 ms is spent reading it until 256 KiB of its frames
  wait. That happens once, and counts against the run's limit.
- Once the probe has closed, it doesn't acknowledge repeats that it reads later.
- The wait for an exited side's output counts against the run's limit. That side is handed nothing
  more, and a fault of its peer's meanwhile is the one that's reported. What the side started is killed
  as soon as its final acknowledgment has come, and no frame is unfinished.
- A run that timed out isn't run again, whatever the load was.
- A run ends at its first fault, and both processes are killed, along with whatever they started.
- A side also fails if it skips ahead in its data, acknowledges bytes that weren't delivered, writes
  anything but whole frames, or sends DATA or FIN while it's meant to be waiting for its peer.
- A program that can't be started fails each of its runs, with the system's reason. That includes
  a limit on processes, and a limit on open files that leaves no room for even one run.
- A frame starts on its way only once the relay has read all of it. A receiver that's busy may read
  several chunks together.
- Once both final acknowledgments are delivered, a side is handed the whole frames that are already on
  their way to it, and then its input ends. Whatever its peer writes later is too late.
- Frames for a side that takes no more input can't be delivered. They're still judged and recorded,
  but their writer is only read every 100 ms, or when it exits.
- A transcript is named `A.B.SCENARIO.txt`, and a pass removes the one from an earlier failure. One
  that can't be saved is printed below the matrix.
- A transcript shows 12 bytes of each payload, the first and last 50,000 lines, and just the last
  16 KiB of each side's standard error, even if all of that came after the fault. It marks what it leaves
  out, which is never a file's hold or split. Standard error that's still in a side's own filter at the
  verdict is lost.
- A name has only ASCII letters, digits, `-`, `_` and `+`, and two can't differ just in case.
- A command is split into words as a shell would, but no shell runs it and nothing is expanded.
- Ctrl-C kills the implementations and prints no matrix. Transcripts that were saved stay.
- `-s` takes a name as it's written, capitals included. A built-in one may also have `_` for `-`,
  unless a file has a scenario of just that name.
- A scenario file's numbers are plain digits, and its TIME is one word. Its lines may end in CR LF,
  and a comment may have any bytes. Only the first mistake that's found is reported.
- A hold is timed from when the relay read its frame, so it also runs while frames ahead of it wait.
- A frame that's written too late to be delivered still uses its holds and splits. So does one that
  has a longer wait at the same place. A run that fails doesn't list its unused lines.
- A transcript gives a file's lines without their comments, and with each default TIME written out.
- The `--hold` before a kept FIN is let go starts once that FIN could otherwise go, and the other side's
  new data has all been handed over. Repeats don't start it again, and nor do other frames.
- An empty DATA counts as new data if it's further on than its side's earlier empty ones.
- While new data can't be handed over, a kept FIN is only let go if its own side takes nothing for
  `--hold` and has 16 KiB of frames waiting, since it may then be stuck in a write.
- A run's limit has `--hold` added while a FIN is kept from a side with unacknowledged data, and for
  good once it's let go. The rest of the time that a FIN is kept counts against the limit.
- Once a FIN is let go, `fins cross` is unused, even if the other FIN comes before it's handed over.
