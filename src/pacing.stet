// Decides when the frames in one direction may go, and where they're cut. It doesn't see their
// bytes.
import ./frames { Kind }
import ./waits { Wait }

// The pause between two chunks, which lets the receiver read them separately.
pub const chunk_gap = 1ms

pub type Delay = Duration where it >= 0s

// The times that the command line gives every run.
pub data Timing { delay: Duration, hold: Delay, timeout: Duration }

// A chunk of no bytes would never get a frame anywhere.
pub type ChunkLimit = Int where it >= 1

pub type Cut =
  | by_frame           // Each chunk is one whole frame.
  | up_to(ChunkLimit)  // Each chunk has up to this many bytes, whatever frames they belong to.

// Frames keep their order, so a hold also delays those behind the one that's held.
pub type Hold =
  | nothing
  | first(Kind)  // The first frame of this kind waits for `hold_time`.

// Only a built-in scenario holds the `first` of a kind, and only one from a file has `waits`.
pub data Pace { cut: Cut, hold: Hold, waits: List<Wait> = [] }

// A frame's place in the stream, the time from which it may go, and the waits that are for it.
pub data Slot { kind: Kind, start: Size, end: Size, due: Duration, waits: List<Wait> }

// The position at which one of its waits splits it, or none for a hold.
spec fn Slot.split_by(self, wait: Wait) -> Int? {
  if 0 < wait.after < @end - @start { @start + wait.after } else { none }
}

// The first position after `from` at which the frame is split, or else its end.
fn Slot.next_stop(self, from: Size) -> Size {
  require from < @end and @start < @end
  claim from < result <= @end and @start < result
  claim result == @end or any wait in @waits { @split_by(wait) == result }
  claim every wait in @waits { not (@split_by(wait) is some(at) and from < at < result) }

  var stop = @end
  for wait in @waits {
    if max(from - @start, 0) < wait.after < stop - @start { stop = @start + wait.after }
  }

  stop
}

// How long to wait after this many of a frame's bytes, or none if there's no wait at that place.
pub fn longest_wait(waits: [Wait], after: Int) -> Duration? {
  claim every wait in waits {
    wait.after != after or result is some(time) and wait.time <= time
  }

  claim if result is some(time) {
    any wait in waits { wait.after == after and wait.time == time }
  }

  waits.filter(wait => wait.after == after).map(wait => wait.time).max()
}

// Times are measured from the start of the run, and positions from the start of the stream.
pub type Pacer {
  pub readonly pace: Pace,
  pub readonly delay: Duration,
  pub readonly hold_time: Delay,
  pub readonly bytes_added: Size = 0,
  pub readonly bytes_gone: Size = 0,
  // Whether a FIN is kept for the other side's. Unlike a hold, that has no set time.
  pub readonly keeps_fins: Bool,
  pub readonly next_chunk_at: Duration = 0s,
  pub readonly waiting: Deque<Slot> = Deque(),
  has_held: Bool = false,
  // The kind of every frame that has been added.
  pub readonly kinds: ProofOnly<List<Kind>> = proof_only([]),
}
  // Every byte that hasn't gone is in a waiting frame.
  claim spans(@waiting.items(), @bytes_gone, @bytes_added)
  claim @has_held == (@pace.hold is :first(kind) and @kinds.has(kind))
  claim every method {
    @pace == old @pace and @delay == old @delay and @hold_time == old @hold_time
  }

// Whether the slots follow each other up to `end`, and the first of them has the byte at `from`.
spec fn spans(slots: [Slot], from: Int, end: Int) -> Bool {
  if slots.size == 0 { return from == end }
  slots[0].start <= from
    and slots[slots.size - 1].end == end
    and (every slot in slots { slot.start < slot.end and from < slot.end <= end })
    and (every at in 1..slots.size { slots[at].start == slots[at - 1].end })
    and every later in 0..slots.size {
      every at in 0..later { slots[at].end <= slots[later].start }
    }
}

pub fn Pacer.new(pace: Pace, delay: Duration, hold_time: Delay, keeps_fins: Bool = false) -> Pacer {
  Pacer { pace, delay, hold_time, keeps_fins }
}

// Queues a frame, and returns the least time that it will wait.
pub fn Pacer.add(edit self, kind: Kind, size: Size, now: Duration, waits: [Wait] = []) -> Duration {
  require size > 0

  // It waits for the delay, for the hold too if it's the first of the kind that's held, for the
  // longest hold among its waits, and for the frame ahead of it, but no longer.
  spec is_held = (old @pace).hold == :first(kind) and not (old @kinds).has(kind)
  spec paced = if is_held { old @delay + old @hold_time } else { old @delay }
  spec own_wait = if longest_wait(waits, 0) is some(time) { paced + time } else { paced }
  claim result
    == if (old @waiting).last() is some(ahead) { max(own_wait, ahead.due - now) } else { own_wait }
  claim @waiting.items()
    == (old @waiting).items()
      + [Slot { kind, start: old @bytes_added, end: @bytes_added, due: now + result, waits }]
  claim @bytes_added == old @bytes_added + size and @kinds == old @kinds + [kind]
  claim @bytes_gone == old @bytes_gone and @next_chunk_at == old @next_chunk_at

  var delay = @delay
  if @pace.hold == :first(kind) and not @has_held {
    @has_held = true
    delay += @hold_time
  }

  if longest_wait(waits, 0) is some(time) { delay += time }
  if @waiting.last() is some(ahead) { delay = max(delay, ahead.due - now) }
  @waiting.push_back(Slot {
    kind,
    start: @bytes_added,
    end: @bytes_added + size,
    due: now + delay,
    waits,
  })

  @bytes_added += size
  @kinds = proof_only(@kinds + [kind])
  delay
}

pub fn Pacer.release_fins(edit self) { @keeps_fins = false }

pub fn Pacer.is_empty(self) -> Bool { @waiting.is_empty() }

pub fn Pacer.keeps(self, kind: Kind) -> Bool { kind is :fin and @keeps_fins }

// If a FIN is next and is kept, the time from which it could otherwise go.
pub fn Pacer.kept_from(self) -> Duration? {
  next = try @waiting.first()
  if @keeps(next.kind) { max(next.due, @next_chunk_at) } else { none }
}

// Whether nothing holds this frame back, apart from those ahead of it.
pub spec fn Pacer.is_free(self, slot: Slot, now: Duration) -> Bool {
  slot.due <= now and (slot.kind is not :fin or not @keeps_fins)
}

spec fn Pacer.is_split_at(self, position: Int) -> Bool {
  any slot in @waiting {
    any wait in slot.waits { slot.split_by(wait) == position }
  }
}

// How long the rest of a frame waits, if the bytes that have gone end at one of its splits.
pub fn Pacer.split_wait(self) -> Duration? {
  claim (result is not none) == @is_split_at(@bytes_gone)
  claim if result is some(time) {
    time == longest_wait(@waiting[0].waits, @bytes_gone - @waiting[0].start)
  }

  next = try @waiting.first()
  if next.start < @bytes_gone { longest_wait(next.waits, @bytes_gone - next.start) } else { none }
}

// When the next chunk may go, or none if no passing of time will release one.
pub fn Pacer.next_due(self) -> Duration? {
  // A waiting byte always comes due, unless it's behind a FIN that's kept.
  claim (result is none)
    == (@bytes_gone == @bytes_added or @waiting[0].kind is :fin and @keeps_fins)
  claim every now: Duration { (@due_size(now) > 0) == (result is some(due) and due <= now) }

  next = try @waiting.first()
  if @keeps(next.kind) { none } else { max(next.due, @next_chunk_at) }
}

// The size of the chunk that may go now, which is 0 if there's none.
pub fn Pacer.due_size(self, now: Duration) -> Size {
  spec end = @bytes_gone + result
  claim end <= @bytes_added
  claim (result > 0)
    == (now >= @next_chunk_at and @waiting.first() is some(next) and @is_free(next, now))

  // No byte goes before its time.
  claim every slot in @waiting {
    if result > 0 and slot.start < end { @is_free(slot, now) }
  }

  // No chunk runs across a split.
  claim every position in @bytes_gone + 1..end { not @is_split_at(position) }

  // Unless it ends at a split, a chunk is all that's left of one frame, or else as many bytes as
  // are free to go, up to the limit.
  claim if result > 0 {
    match @pace.cut {
      :by_frame => @waiting[0].end == end or @waiting[0].end > end and @is_split_at(end)
      :up_to(limit) => result == limit
        or result < limit
          and (end == @bytes_added
            or @is_split_at(end)
            or any slot in @waiting { slot.start == end and not @is_free(slot, now) })
    }
  }

  if now < @next_chunk_at { return 0 }
  var size: Size = 0
  for at, frame in @waiting {
    invariant size == if at == 0 { 0 } else { @waiting[at - 1].end - @bytes_gone }
    invariant match @pace.cut {
      :by_frame => at == 0
      :up_to(limit) => size < limit
    }

    if frame.due > now or @keeps(frame.kind) { break }
    stop = frame.next_stop(@bytes_gone)
    size = stop - @bytes_gone
    match @pace.cut {
      :by_frame => break
      :up_to(limit) => if size >= limit { return limit }
    }

    if stop < frame.end { break }
  }

  size
}

// Notes that this many bytes of the chunk that's due have gone.
pub fn Pacer.advance(edit self, size: Size, now: Duration) {
  proved require size <= @due_size(now)
  claim @bytes_gone == old @bytes_gone + size

  // The next chunk waits for the gap, or for the longest split that this one ended at.
  claim @next_chunk_at == now + max(chunk_gap, @split_wait() else 0s)

  // The frames that are left keep their places and times.
  claim @waiting.size <= old @waiting.size
    and @waiting.items() == (old @waiting).items()[old @waiting.size - @waiting.size..]

  @bytes_gone += size
  while @waiting.first() is some(frame) and frame.end <= @bytes_gone { @waiting.pop_front() }
  @next_chunk_at = now + max(chunk_gap, @split_wait() else 0s)
}
