// Decides when the frames in one direction may go, and where they're cut. It only sees their sizes.
import ./frames { Kind }

// The pause between two chunks, which lets the receiver read them separately.
pub const chunk_gap = 1ms

pub type Cut =
  | by_frame    // Each chunk is one whole frame.
  | up_to(Int)  // Each chunk has up to this many bytes, whatever frames they belong to.

// Frames keep their order, so a hold also delays those behind the one that's held.
pub type Hold =
  | nothing
  | first(Kind)  // The first frame of this kind waits for `hold_time`.
  | fins_cross   // A FIN waits until both sides have sent one.

pub data Pace { cut: Cut, hold: Hold }

type Waiting { kind: Kind, bytes_left: Size, due: Duration }

// Times are measured from the start of the run.
pub type Pacer {
  pace: Pace,
  delay: Duration,
  hold_time: Duration,
  waiting: Deque<Waiting> = Deque(),
  has_held: Bool = false,
  both_closed: Bool = false,
  next_chunk_at: Duration = 0s,
}

pub fn Pacer.new(pace: Pace, delay: Duration, hold_time: Duration) -> Pacer {
  Pacer { pace, delay, hold_time }
}

// Queues a frame, and returns the least time that it will wait.
pub fn Pacer.add(edit self, kind: Kind, size: Size, now: Duration) -> Duration {
  var delay = @delay
  if @pace.hold == :first(kind) and not @has_held {
    @has_held = true
    delay += @hold_time
  }

  if @waiting.last() is some(ahead) { delay = max(delay, ahead.due - now) }
  @waiting.push_back(Waiting { kind, bytes_left: size, due: now + delay })
  delay
}

// Notes that both sides have sent a FIN.
pub fn Pacer.release_fins(edit self) { @both_closed = true }

pub fn Pacer.is_empty(self) -> Bool { @waiting.is_empty() }

pub fn Pacer.waits_for_peer(self, kind: Kind) -> Bool {
  @pace.hold is :fins_cross and kind is :fin and not @both_closed
}

// When the next chunk may go, or none if no passing of time will release one.
pub fn Pacer.next_due(self) -> Duration? {
  next = try @waiting.first()
  if @waits_for_peer(next.kind) { none } else { max(next.due, @next_chunk_at) }
}

// The size of the chunk that may go now, which is 0 if there's none.
pub fn Pacer.due_size(self, now: Duration) -> Size {
  if now < @next_chunk_at { return 0 }
  var size: Size = 0
  for frame in @waiting {
    if frame.due > now or @waits_for_peer(frame.kind) { break }
    size += frame.bytes_left
    match @pace.cut {
      :by_frame => break
      :up_to(limit) => if size >= limit { return limit }
    }
  }

  size
}

// Notes that a chunk of this size has gone.
pub fn Pacer.advance(edit self, size: Size, now: Duration) {
  @next_chunk_at = now + chunk_gap
  var left = size
  while left > 0 {
    edit frame = @waiting.first() else panic("a chunk only has bytes that were waiting")
    taken = min(left, frame.bytes_left)
    frame.bytes_left -= taken
    left -= taken
    if frame.bytes_left == 0 { @waiting.pop_front() }
  }
}
