// Decides when the frames in one direction may go, and where they're cut. It only sees their sizes.
import ./frames { Kind }

// The pause between two chunks, which lets the receiver read them separately.
pub const chunk_gap = 1ms

// A chunk of no bytes would never get a frame anywhere.
pub type ChunkLimit = Int where it >= 1

pub type Cut =
  | by_frame           // Each chunk is one whole frame.
  | up_to(ChunkLimit)  // Each chunk has up to this many bytes, whatever frames they belong to.

// Frames keep their order, so a hold also delays those behind the one that's held.
pub type Hold =
  | nothing
  | first(Kind)  // The first frame of this kind waits for `hold_time`.
  | fins_cross   // A FIN waits until both sides have sent one.

pub data Pace { cut: Cut, hold: Hold }

// A frame's place in the stream, and the time from which it may go.
pub data Slot { kind: Kind, start: Size, end: Size, due: Duration }

// Times are measured from the start of the run, and positions from the start of the stream.
pub type Pacer {
  pub readonly pace: Pace,
  pub readonly delay: Duration,
  pub readonly hold_time: Duration,
  pub readonly bytes_added: Size = 0,
  pub readonly bytes_gone: Size = 0,
  pub readonly both_closed: Bool = false,
  pub readonly next_chunk_at: Duration = 0s,
  pub readonly waiting: Deque<Slot> = Deque(),
  has_held: Bool = false,
  // The kind of every frame that has been added.
  pub readonly kinds: ProofOnly<List<Kind>> = proof_only([]),
}
  // Every byte that hasn't gone is in a waiting frame.
  claim spans(@waiting.items(), @bytes_gone, @bytes_added)
  claim @has_held == (@pace.hold is :first(kind) and @kinds.has(kind))
  claim every method {
    @pace == old @pace and @delay == old @delay and @hold_time == old @hold_time
  }

// Whether the slots follow each other up to `end`, and the first of them has the byte at `from`.
spec fn spans(slots: [Slot], from: Int, end: Int) -> Bool {
  if slots.size == 0 { return from == end }
  slots[0].start <= from
    and slots[slots.size - 1].end == end
    and (every slot in slots { slot.start < slot.end and from < slot.end <= end })
    and (every at in 1..slots.size { slots[at].start == slots[at - 1].end })
    and every later in 0..slots.size {
      every at in 0..later { slots[at].end <= slots[later].start }
    }
}

pub fn Pacer.new(pace: Pace, delay: Duration, hold_time: Duration) -> Pacer {
  Pacer { pace, delay, hold_time }
}

// Queues a frame, and returns the least time that it will wait.
pub fn Pacer.add(edit self, kind: Kind, size: Size, now: Duration) -> Duration {
  require size > 0

  // It waits for the delay, for the hold too if it's the first of the kind that's held, and for the
  // frame ahead of it, but no longer.
  spec is_held = (old @pace).hold == :first(kind) and not (old @kinds).has(kind)
  spec own_wait = if is_held { old @delay + old @hold_time } else { old @delay }
  claim result
    == if (old @waiting).last() is some(ahead) { max(own_wait, ahead.due - now) } else { own_wait }
  claim @waiting.items()
    == (old @waiting).items()
      + [Slot { kind, start: old @bytes_added, end: @bytes_added, due: now + result }]
  claim @bytes_added == old @bytes_added + size and @kinds == old @kinds + [kind]
  claim @bytes_gone == old @bytes_gone and @next_chunk_at == old @next_chunk_at

  var delay = @delay
  if @pace.hold == :first(kind) and not @has_held {
    @has_held = true
    delay += @hold_time
  }

  if @waiting.last() is some(ahead) { delay = max(delay, ahead.due - now) }
  @waiting.push_back(Slot { kind, start: @bytes_added, end: @bytes_added + size, due: now + delay })
  @bytes_added += size
  @kinds = proof_only(@kinds + [kind])
  delay
}

// Notes that both sides have sent a FIN.
pub fn Pacer.release_fins(edit self) { @both_closed = true }

pub fn Pacer.is_empty(self) -> Bool { @waiting.is_empty() }

pub fn Pacer.waits_for_peer(self, kind: Kind) -> Bool {
  @pace.hold is :fins_cross and kind is :fin and not @both_closed
}

// Whether nothing holds this frame back, apart from those ahead of it.
pub spec fn Pacer.is_free(self, slot: Slot, now: Duration) -> Bool {
  slot.due <= now and (slot.kind is not :fin or @pace.hold is not :fins_cross or @both_closed)
}

// When the next chunk may go, or none if no passing of time will release one.
pub fn Pacer.next_due(self) -> Duration? {
  // A waiting byte always comes due, unless it's behind a FIN that's waiting for the other side's.
  claim (result is none)
    == (@bytes_gone == @bytes_added
      or @pace.hold is :fins_cross and @waiting[0].kind is :fin and not @both_closed)
  claim every now: Duration { (@due_size(now) > 0) == (result is some(due) and due <= now) }

  next = try @waiting.first()
  if @waits_for_peer(next.kind) { none } else { max(next.due, @next_chunk_at) }
}

// The size of the chunk that may go now, which is 0 if there's none.
pub fn Pacer.due_size(self, now: Duration) -> Size {
  spec end = @bytes_gone + result
  claim end <= @bytes_added
  claim (result > 0)
    == (now >= @next_chunk_at and @waiting.first() is some(next) and @is_free(next, now))

  // No byte goes before its time.
  claim every slot in @waiting {
    if result > 0 and slot.start < end { @is_free(slot, now) }
  }

  // A chunk is all that's left of one frame, or else as many bytes as are free to go, up to the
  // limit.
  claim if result > 0 {
    match @pace.cut {
      :by_frame => @waiting[0].end == end
      :up_to(limit) => result == limit
        or result < limit
          and (end == @bytes_added
            or any slot in @waiting { slot.start == end and not @is_free(slot, now) })
    }
  }

  if now < @next_chunk_at { return 0 }
  var size: Size = 0
  for at, frame in @waiting {
    invariant size == if at == 0 { 0 } else { @waiting[at - 1].end - @bytes_gone }
    invariant match @pace.cut {
      :by_frame => at == 0
      :up_to(limit) => size < limit
    }

    if frame.due > now or @waits_for_peer(frame.kind) { break }
    size = frame.end - @bytes_gone
    match @pace.cut {
      :by_frame => break
      :up_to(limit) => if size >= limit { return limit }
    }
  }

  size
}

// Notes that this many bytes of the chunk that's due have gone.
pub fn Pacer.advance(edit self, size: Size, now: Duration) {
  proved require size <= @due_size(now)
  claim @bytes_gone == old @bytes_gone + size and @next_chunk_at == now + chunk_gap

  // The frames that are left keep their places and times.
  claim @waiting.size <= old @waiting.size
    and @waiting.items() == (old @waiting).items()[old @waiting.size - @waiting.size..]

  @next_chunk_at = now + chunk_gap
  @bytes_gone += size
  while @waiting.first() is some(frame) and frame.end <= @bytes_gone { @waiting.pop_front() }
}
