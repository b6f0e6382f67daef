// The way from one side to its peer. The bytes are parsed at both ends, so the referee hears what
// was really handed over.
import ./frames { Frame, Parser, encoded, frames_follow_bytes, frames_in, size_of }
import ./link { Link }
import ./pacing { Delay, Pace, Pacer, Slot, longest_wait }
import ./protocol { ends_before_fin }
import ./waits { Tracker, Wait, is_for }

// The relay stops reading from a side while this many bytes of its whole frames are waiting.
const read_ahead = 16 << 10

// What will become of a frame, and the least time that it will wait. That includes any `hold` that
// a scenario file gave it.
pub type Fate =
  | delayed(Duration, hold: Duration?)
  | kept(Duration, hold: Duration?)  // It's a FIN, which also waits for the other side's.
  | too_late

pub type Route {
  // Its stream is all that the side has written.
  pub readonly as_sent: Parser = Parser.new(),
  link: Link = Link.new(),
  pub readonly tracker: Tracker,
  pub readonly pacer: Pacer,
  // Its stream is all that the peer has been handed.
  pub readonly as_delivered: Parser = Parser.new(),
  // False once the peer takes no more input. Frames are still judged after that.
  pub readonly is_open: Bool = true,
}
  // The peer has been handed the start of what was written, as bytes and as frames.
  claim @as_delivered.stream.is_prefix_of(@as_sent.stream)
  claim @as_delivered.frames.is_prefix_of(@as_sent.frames)

  // The link has the rest of the bytes, for as long as they can be delivered.
  claim @link.delivered == @as_delivered.stream
  claim if @is_open { @link.sent == @as_sent.stream }

  // Every frame is matched with the side's waits, even one that's too late to be delivered.
  claim @tracker.frames == @as_sent.frames and @tracker.waits == @pacer.pace.waits

  // The pacer knows of just the whole frames among them.
  claim @pacer.bytes_gone == @as_delivered.stream.size
  claim if @is_open {
    @pacer.bytes_added + @as_sent.rest.size == @as_sent.stream.size
      and is_pacing(@pacer, @as_sent.frames)
  }

  claim if @is_open {
    have_their_waits(@pacer.waiting.items(), @tracker.waits, @as_sent.frames)
  }

  // No byte of a FIN that's to cross is handed over until FINs are released.
  claim @as_delivered.stream.size <= size_of(@as_sent.frames)
  claim if @pacer.keeps_fins { ends_before_fin(@as_sent.frames, @as_delivered.stream.size) }

// Whether the pacer was given these frames, and its slots fit the last of them.
spec fn is_pacing(pacer: Pacer, frames: [Frame]) -> Bool {
  gone = frames.size - pacer.waiting.size
  gone >= 0
    and pacer.kinds == frames.map(frame => frame.kind)
    and every at, slot in pacer.waiting.items() {
      slot.kind == frames[gone + at].kind and slot.end - slot.start == frames[gone + at].wire_size()
    }
}

// The chunk that's due stops short of a FIN that's being kept.
proof fn stops_before_fin(pacer: Pacer, frames: [Frame], now: Duration) {
  require is_pacing(pacer, frames) and pacer.bytes_added == size_of(frames)
  require pacer.keeps_fins
  require ends_before_fin(frames, pacer.bytes_gone)
  claim ends_before_fin(frames, pacer.bytes_gone + pacer.due_size(now))

  gone = frames.size - pacer.waiting.size
  prove every at, frame in frames {
    frame.kind is not :fin or pacer.bytes_gone + pacer.due_size(now) <= size_of(frames[..at])
  } by {
    if at >= gone { starts_after_earlier(pacer, frames, at - gone) }
  }
}

proof fn starts_after_earlier(pacer: Pacer, frames: [Frame], at: Int) {
  require is_pacing(pacer, frames) and pacer.bytes_added == size_of(frames)
  require 0 <= at < pacer.waiting.size
  claim pacer.waiting[at].start == size_of(frames[..frames.size - pacer.waiting.size + at])
  decreases pacer.waiting.size - at

  if at + 1 < pacer.waiting.size { starts_after_earlier(pacer, frames, at + 1) }
}

// Whether the slots have just the waits that are for the last of these frames.
spec fn have_their_waits(slots: [Slot], waits: [Wait], frames: [Frame]) -> Bool {
  last = slots.last() else return true
  frame = frames.last() else return false
  earlier = frames[..frames.size - 1]
  last.waits == waits.filter(wait => is_for(wait, earlier, frame))
    and have_their_waits(slots[..slots.size - 1], waits, earlier)
}

proof fn keep_their_waits(slots: [Slot], gone: Int, waits: [Wait], frames: [Frame]) {
  require 0 <= gone <= slots.size and have_their_waits(slots, waits, frames)
  claim have_their_waits(slots[gone..], waits, frames)

  if gone < slots.size {
    keep_their_waits(slots[..slots.size - 1], gone, waits, frames[..frames.size - 1])
  }
}

pub fn Route.new(pace: Pace, delay: Duration, hold_time: Delay, keeps_fins: Bool = false) -> Route {
  Route { tracker: Tracker.new(pace.waits), pacer: Pacer.new(pace, delay, hold_time, keeps_fins) }
}

// Takes bytes that the side wrote, and returns the frames that they complete.
pub fn Route.receive(edit self, bytes: [u8], now: Duration) -> List<(Frame, Fate)> {
  claim @as_sent.stream == old @as_sent.stream + bytes
  claim @as_sent.frames == old @as_sent.frames + result.map(((frame, _)) => frame)
  claim @as_delivered == old @as_delivered and @is_open == old @is_open
  claim @pacer.pace == old @pacer.pace and @pacer.keeps_fins == old @pacer.keeps_fins

  completed = @as_sent.feed(bytes)
  if not @is_open {
    for at, frame in completed {
      invariant @tracker.frames == old @as_sent.frames + completed[..at]

      _ = @tracker.follow(frame)
    }

    return completed.map(frame => (frame, Fate.too_late))
  }

  @link.send(bytes)
  var scheduled = List<(Frame, Fate)>()
  spec all = completed
  for at, frame in take completed {
    invariant scheduled.map(((each, _)) => each) == all[..at]
    invariant is_pacing(@pacer, old @as_sent.frames + all[..at])
    invariant @tracker.frames == old @as_sent.frames + all[..at]
    invariant have_their_waits(@pacer.waiting.items(), @tracker.waits, @tracker.frames)
    invariant @pacer.bytes_added == old @pacer.bytes_added + all[..at].sum(each => each.wire_size())

    waits = @tracker.follow(frame)
    delay = @pacer.add(frame.kind, frame.wire_size(), now, waits)
    hold = longest_wait(waits, 0)
    fate: Fate = if @pacer.keeps(frame.kind) { :kept(delay, hold) } else { :delayed(delay, hold) }
    scheduled.push((frame, fate))
  }

  scheduled
}

// The chunk that should go to the peer now. It's empty if none is due.
pub fn Route.due_chunk(self, now: Duration) -> [u8] {
  claim never panics
  claim (@as_delivered.stream + result).is_prefix_of(@as_sent.stream)
  claim result.size == if @is_open { @pacer.due_size(now) } else { 0 }

  @link.in_transit[..if @is_open { @pacer.due_size(now) } else { 0 }]
}

// Notes that the peer was handed this many bytes of the chunk that's due, and returns the frames
// that they complete.
pub fn Route.deliver(edit self, size: Size, now: Duration) -> List<Frame> {
  proved require 0 < size <= @due_chunk(now).size
  claim @as_delivered.stream == old @as_delivered.stream + (old self).due_chunk(now)[..size]
  claim @as_delivered.frames == old @as_delivered.frames + result
  claim @as_sent == old @as_sent and @is_open
  claim @pacer.pace == old @pacer.pace and @pacer.keeps_fins == old @pacer.keeps_fins

  proof if @pacer.keeps_fins { stops_before_fin(@pacer, @as_sent.frames, now) }

  spec slots = @pacer.waiting.items()
  @pacer.advance(size, now)
  proof keep_their_waits(slots, slots.size - @pacer.waiting.size, @tracker.waits, @as_sent.frames)
  completed = @as_delivered.feed(@link.deliver(size))
  proof frames_follow_bytes(@as_delivered, @as_sent)
  completed
}

// When the next chunk is due, or none if that depends on something other than time.
pub fn Route.next_due(self) -> Duration? {
  claim every now: Duration {
    not @due_chunk(now).is_empty() == (result is some(due) and due <= now)
  }

  if @is_open { @pacer.next_due() } else { none }
}

// Whether to stop reading from the side. A partial frame doesn't count, since it can't leave until
// the rest has been read.
pub fn Route.is_backed_up(self) -> Bool {
  claim if result { @is_open and not @pacer.waiting.is_empty() }

  @is_open and @backlog() >= read_ahead
}

// How many bytes of whole frames are waiting, as long as the peer takes input.
pub fn Route.backlog(self) -> Int { @link.in_transit.size - @as_sent.rest.size }

// The frames that the chunk which is due would complete.
pub fn Route.due_frames(self, now: Duration) -> List<Frame> {
  claim frames_in(@as_delivered.stream + @due_chunk(now))
    == (@as_delivered.frames + result).map(frame => encoded(frame))

  var parser = copy @as_delivered
  parser.feed(@due_chunk(now))
}

// Whether the peer still takes input, and has had every whole frame so far.
pub fn Route.is_caught_up(self) -> Bool {
  claim result == (@is_open and @as_delivered.stream + @as_sent.rest == @as_sent.stream)

  @is_open and @pacer.is_empty()
}

pub fn Route.release_fins(edit self) { @pacer.release_fins() }

pub fn Route.close(edit self) { @is_open = false }
