// The holds and splits that a scenario file gives one side, and which of its frames each is for.
import ./frames { Frame, Kind }

pub type Ordinal = Int where it >= 1
pub type Offset = Int where it >= 0

pub type Target =
  | nth(Kind, Ordinal)  // The first frame of a kind is number 1, and repeats count.
  | byte(Offset)        // The first DATA that carries the byte at this offset.

// A hold or a split. `after` is how many of the frame's bytes go before the wait, so a hold has 0.
pub data Wait { line: Int, target: Target, after: Offset, time: Duration }

// Whether the wait is for this frame, which its side wrote next after the earlier ones.
pub spec fn is_for(wait: Wait, earlier: [Frame], frame: Frame) -> Bool {
  wait.after < 7 + frame.payload.size and match wait.target {
    :nth(kind, number) => frame.kind == kind and earlier.count(it => it.kind == kind) == number - 1
    :byte(offset) => carries(frame, offset) and not any other in earlier { carries(other, offset) }
  }
}

spec fn carries(frame: Frame, offset: Int) -> Bool {
  frame.kind is :payload and 0 <= offset - frame.sequence < frame.payload.size
}

pub spec fn is_used(wait: Wait, frames: [Frame]) -> Bool {
  any at, frame in frames { is_for(wait, frames[..at], frame) }
}

// A target is one of the frames that it counts, and its `ordinal` says which.
fn Target.counts(self, frame: Frame) -> Bool {
  match self {
    :nth(kind, _) => frame.kind == kind
    :byte(offset) =>
      frame.kind is :payload and frame.sequence <= offset < frame.sequence + frame.payload.size
  }
}

fn Target.ordinal(self) -> Ordinal {
  match self {
    :nth(_, number) => number
    :byte(_) => 1
  }
}

type Progress { counted: Size = 0, is_used: Bool = false }

// Follows the frames that one side writes.
pub type Tracker {
  pub readonly waits: List<Wait>,
  progress: List<Progress>,
  pub readonly frames: ProofOnly<List<Frame>> = proof_only([]),
}
  claim @progress.size == @waits.size
    and every at, wait in @waits { sums_up(@progress[at], wait, @frames) }

spec fn sums_up(progress: Progress, wait: Wait, frames: [Frame]) -> Bool {
  progress.counted == frames.count(frame => wait.target.counts(frame))
    and progress.is_used == is_used(wait, frames)
}

pub fn Tracker.new(take waits: List<Wait>) -> Tracker {
  Tracker { progress: List.filled(waits.size, Progress {}), waits }
}

// Takes the side's next frame, and returns the waits that are for it.
pub fn Tracker.follow(edit self, frame: Frame) -> List<Wait> {
  claim result == @waits.filter(wait => is_for(wait, old @frames, frame))
  claim @frames == old @frames + [frame] and @waits == old @waits

  var found = List<Wait>()
  for at, wait in @waits {
    if not wait.target.counts(frame) { continue }
    edit progress = @progress[at]
    progress.counted += 1
    if progress.counted == wait.target.ordinal() and wait.after < frame.wire_size() {
      progress.is_used = true
      found.push(wait)
    }
  }

  @frames = proof_only(@frames + [frame])
  found
}

// The lines of the waits whose frames haven't been written, or were too short to split.
pub fn Tracker.unused_lines(self) -> List<Int> {
  claim result == @waits.filter(wait => not is_used(wait, @frames)).map(wait => wait.line)

  var lines = List<Int>()
  for at, wait in @waits {
    if not @progress[at].is_used { lines.push(wait.line) }
  }

  lines
}
