// Follows the state of both sides of one run, and gives the verdict.
part proofs/referee

import ./frames { Frame, Kind }
import ./protocol {
  View, covers, end_of, has_all_data, has_kind, has_offset, is_empty_data, is_intact,
  is_whole_stream, keeps_protocol, may_await_ack, may_exit, may_send,
}
import ./scenario { Scenario, Side, byte_at }
import ./verdict { Exit, Fault, Verdict }

// The side in an event is always the one that wrote the frame.
pub type Event =
  | sent(Side, Frame)                // The relay has read the whole frame.
  | delivered(Side, Frame)           // The relay has handed the whole frame to the side's peer.
  | delivered_part(Side, end: Size)  // It has handed over data up to here, but not its whole frame.
  | exited(Side, Exit)
  | broke(Side, Fault)  // The relay saw a fault that isn't in any frame.
  | timed_out

// How far the stream that one side writes has got.
type Stream {
  bytes_sent: Size = 0,
  bytes_delivered: Size = 0,     // in whole frames
  part_end: Size = 0,            // the furthest that the data delivered in part of a frame has gone
  bytes_acknowledged: Size = 0,  // by the ACKs that the writer was handed
  // The offsets of the furthest empty DATA.
  empty_sent: u32? = none,
  empty_delivered: u32? = none,
  fin_sent: Bool = false,
  fin_delivered: Bool = false,
  final_ack_sent: Bool = false,       // by the peer
  final_ack_delivered: Bool = false,  // to the writer
  writer_exited: Bool = false,
}

// A side's state, under TCP's names.
pub type State = open | fin_wait_1 | fin_wait_2 | close_wait | closing | closed

pub table Duty | words: Str {
  send_data    | "send the rest of its data"
  close        | "send its FIN"
  acknowledge  | "give the final acknowledgment"
  exit         | "exit"
}

pub type Referee {
  pub readonly scenario: Scenario,
  pub readonly verdict: Verdict? = none,
  from_a: Stream = Stream {},
  from_b: Stream = Stream {},
  // Every event up to the verdict, except one that failed the run.
  history: ProofOnly<List<Event>> = proof_only([]),
}
  // No side gets its final acknowledgment until its peer has had all of its data, and its FIN.
  claim every at, event in @history {
    if event is :delivered(peer, frame) and frame.kind is :fin_ack {
      has_data(@history[..at], peer.peer(), @scenario.bytes_from(peer.peer()))
        and has_delivery(@history[..at], peer.peer(), :fin)
    }
  }

  // A run only passes if both sides got a final acknowledgment, and exited with 0.
  claim if @verdict is some(:passed) {
    every side: Side {
      has_delivery(@history, side.peer(), :fin_ack) and @history.has(:exited(side, :code(0)))
    }
  }

  // The counts and flags sum up the history, in which both sides have kept the protocol.
  claim agrees(@from_a, :a, @history) and agrees(@from_b, :b, @history)
  claim sums_up(@from_a, @view(:a), @view(:b)) and sums_up(@from_b, @view(:b), @view(:a))
  claim is_sound(@scenario, :a, @view(:a), @view(:b))
    and is_sound(@scenario, :b, @view(:b), @view(:a))
  claim (@verdict is some(:passed)) == (@from_a.writer_exited and @from_b.writer_exited)

// What the referee has heard of one side.
pub spec fn Referee.view(self, side: Side) -> View { view_of(@history, side) }

spec fn view_of(events: [Event], side: Side) -> View {
  last = events.last() else return View { wrote: [], got: [], part_end: 0, has_exited: false }
  view_after(view_of(events[..events.size - 1], side), side, last)
}

pub spec fn view_after(view: View, side: Side, event: Event) -> View {
  match event {
    :sent(writer, frame) if writer == side => View { ..view, wrote: view.wrote + [frame] }
    :delivered(writer, frame) if writer != side => View { ..view, got: view.got + [frame] }
    :delivered_part(writer, end) if writer != side => View {
      ..view,
      part_end: max(view.part_end, end),
    }
    :exited(leaver, _) if leaver == side => View { ..view, has_exited: true }
    else => view
  }
}

// Whether the events delivered each of the first `count` bytes of the writer's stream, intact.
spec fn has_data(events: [Event], writer: Side, count: Int) -> Bool {
  every offset in 0..count {
    any event in events { delivers_byte(event, writer, offset) }
  }
}

spec fn delivers_byte(event: Event, writer: Side, offset: Int) -> Bool {
  event is :delivered(side, frame)
    and side == writer
    and frame.kind is :payload
    and frame.payload.get(offset - frame.sequence) is some(byte)
    and byte == offset % 251
}

spec fn has_delivery(events: [Event], writer: Side, kind: Kind) -> Bool {
  any event in events {
    event is :delivered(side, frame) and side == writer and frame.kind == kind
  }
}

// A side's frames can only be delivered in the order that it sent them.
pub spec fn Referee.can_happen(self, event: Event) -> Bool {
  :delivered(side, frame) = event else return true
  @verdict is not none or (@view(side.peer()).got + [frame]).is_prefix_of(@view(side).wrote)
}

// Whether the event calls for this verdict. A side is blamed just when it breaks the protocol, and
// never for what its peer or the relay did.
spec fn Referee.is_fair(self, event: Event, verdict: Verdict?) -> Bool {
  match event {
    :sent(side, frame) => if may_send(@scenario, side, @view(side), frame) {
      verdict is none
    } else {
      blames(verdict, side)
    }
    :delivered(_, _) | :delivered_part(_, _) => verdict is none
    :exited(side, exit) => if not may_exit(@view(side), exit) {
      blames(verdict, side)
    } else if @view(side.peer()).has_exited {
      verdict is some(:passed)
    } else {
      verdict is none
    }
    :broke(side, fault) => verdict == :failed(side, fault)
    :timed_out => verdict is some(:timed_out)
  }
}

pub spec fn blames(verdict: Verdict?, side: Side) -> Bool {
  verdict is some(:failed(blamed, _)) and blamed == side
}

pub fn Referee.new(scenario: Scenario) -> Referee { Referee { scenario } }

pub fn Referee.observe(edit self, event: Event) {
  proved require @can_happen(event)

  claim if old @verdict is none { (old self).is_fair(event, @verdict) }

  // The first verdict stands.
  claim if old @verdict is not none { identical(self, old self) }

  // Unless the run has failed, nothing is left out of the history.
  claim if old @verdict is none and @verdict is none | some(:passed) {
    @history == old @history + [event] and every side: Side {
      @view(side) == view_after((old self).view(side), side, event)
    }
  }

  claim if @verdict is some(:failed(_, _) | :timed_out) { @history == old @history }
  claim @scenario == old @scenario

  if @verdict is not none { return }
  proof if event is :delivered(side, frame) { delivery_is_allowed(self, side, frame) }
  if @failure_at(event) is some(failure) {
    @verdict = failure
    return
  }

  proof stays_sound(@scenario, :a, @view(:a), @view(:b), event)
  proof stays_sound(@scenario, :b, @view(:b), @view(:a), event)
  @from_a.follow(:a, event, @history)
  @from_b.follow(:b, event, @history)
  @history = proof_only(@history + [event])
  if @from_a.writer_exited and @from_b.writer_exited { @verdict = :passed }
}

pub fn Referee.state_of(self, side: Side) -> State {
  own = @stream(side)
  peers = @stream(side.peer())
  if @is_closed(side) { return :closed }
  if peers.fin_delivered {
    return if own.fin_sent { :closing } else { :close_wait }
  }

  if own.final_ack_delivered { :fin_wait_2 } else if own.fin_sent { :fin_wait_1 } else { :open }
}

// What a side ought to do next, or none if it's waiting for its peer or has finished.
pub fn Referee.duty_of(self, side: Side) -> Duty? {
  own = @stream(side)
  if @has_ended(side.peer()) and not @stream(side.peer()).final_ack_sent { return :acknowledge }
  if @fault_in_turn(side) is not none { return none }
  if own.bytes_sent < @scenario.bytes_from(side) { return :send_data }
  if not own.fin_sent { return :close }
  if @is_closed(side) and not own.writer_exited { :exit } else { none }
}

pub fn Referee.have_both_sent_fin(self) -> Bool {
  claim result == (has_kind(@view(:a).wrote, :fin) and has_kind(@view(:b).wrote, :fin))

  @from_a.fin_sent and @from_b.fin_sent
}

// Whether the side has written data that no ACK it was handed covers, or an empty DATA. It may be
// waiting for an ACK.
pub fn Referee.is_owed_ack(self, side: Side) -> Bool {
  claim result == may_await_ack(@view(side))

  sent = @stream(side).bytes_sent
  prove sent == 0 or has_offset(@view(side).wrote, sent - 1)
  @stream(side).bytes_acknowledged < sent or @stream(side).empty_sent is not none
}

// Whether the side has written data, or an empty DATA, that its peer hasn't been handed. Repeats
// don't count.
pub fn Referee.has_undelivered_data(self, side: Side) -> Bool {
  claim result == not has_all_data(@view(side.peer()).got, @view(side).wrote)

  stream = @stream(side)
  stream.bytes_delivered < stream.bytes_sent or stream.empty_delivered != stream.empty_sent
}

// Whether delivering these frames next would make the peer's final acknowledgment due.
pub fn Referee.is_ended_by(self, writer: Side, frames: [Frame]) -> Bool {
  spec got = @view(writer.peer()).got
  spec length = @scenario.bytes_from(writer)
  claim if is_whole_stream(got, length) {
    not result
  } else if is_whole_stream(got + frames, length) {
    result
  }

  stream = @stream(writer)
  total = @scenario.bytes_from(writer)
  has_fin = stream.fin_delivered or frames.any(it => it.kind is :fin)
  has_last_byte = stream.bytes_delivered >= total
    or frames.any(it => it.kind is :payload and Int(it.sequence) + it.payload.size >= total)
  has_fin and has_last_byte and not @has_ended(writer)
}

pub fn Referee.has_given_final_ack(self, side: Side) -> Bool {
  claim result == has_kind(@view(side).wrote, :fin_ack)

  @stream(side.peer()).final_ack_sent
}

pub fn Referee.is_handshake_over(self) -> Bool {
  @from_a.final_ack_delivered and @from_b.final_ack_delivered
}

fn Referee.stream(self, writer: Side) -> read Stream {
  match writer {
    :a => @from_a
    :b => @from_b
  }
}

// Whether the side has both received a final acknowledgment and given one.
fn Referee.is_closed(self, side: Side) -> Bool {
  @stream(side).final_ack_delivered and @stream(side.peer()).final_ack_sent
}

// Whether all of the writer's data, and its FIN, have reached its peer.
fn Referee.has_ended(self, writer: Side) -> Bool {
  stream = @stream(writer)
  stream.fin_delivered and stream.bytes_delivered >= @scenario.bytes_from(writer)
}

// Takes account of an event, if it concerns the stream that `writer` writes.
fn Stream.follow(edit self, writer: Side, event: Event, earlier: ProofOnly<List<Event>>) {
  proved require agrees(self, writer, earlier)
  proved require sums_up(self, view_of(earlier, writer), view_of(earlier, writer.peer()))
  proved require leaves_no_gap(self, writer, event)
  proved require if event is :delivered(_, frame) and frame.kind is :payload { is_intact(frame) }
  proved require if event is :exited(side, exit) and side == writer {
    exit is :code(0) and @final_ack_delivered
  }

  claim agrees(self, writer, earlier + [event])
  claim sums_up(self, view_of(earlier + [event], writer), view_of(earlier + [event], writer.peer()))

  proof view_follows(earlier, event, writer)
  proof view_follows(earlier, event, writer.peer())

  match event {
    :sent(side, frame) => match frame.kind {
      :payload => if side == writer {
        @bytes_sent = extended(@bytes_sent, frame)
        @empty_sent = furthest_empty(@empty_sent, frame)
      }
      :ack => {}
      :fin => if side == writer { @fin_sent = true }
      :fin_ack => if side != writer { @final_ack_sent = true }
    }
    :delivered(side, frame) => match frame.kind {
      :payload => if side == writer {
        @bytes_delivered = extended(@bytes_delivered, frame)
        @empty_delivered = furthest_empty(@empty_delivered, frame)
      }
      :ack => if side != writer {
        @bytes_acknowledged = max(@bytes_acknowledged, frame.sequence)
      }
      :fin => if side == writer { @fin_delivered = true }
      :fin_ack => if side != writer { @final_ack_delivered = true }
    }
    :delivered_part(side, end) => if side == writer { @part_end = max(@part_end, end) }
    :exited(side, _) => if side == writer { @writer_exited = true }
    :broke(_, _) | :timed_out => {}
  }
}

// A byte is delivered once it's handed over, even if its frame isn't whole yet.
fn Stream.bytes_handed(self) -> Size { max(@bytes_delivered, @part_end) }

// How many bytes there are without a gap, once this frame's are added to the first `count`.
fn extended(count: Size, frame: Frame) -> Size {
  if frame.sequence > count { count } else { max(count, Int(frame.sequence) + frame.payload.size) }
}

fn furthest_empty(earlier: u32?, frame: Frame) -> u32? {
  if frame.payload.is_empty() { max(earlier else 0, frame.sequence) } else { earlier }
}

fn Referee.failure_at(self, event: Event) -> Verdict? {
  match event {
    :sent(side, frame) => :failed(side, try @fault_in_frame(side, frame))
    // A frame was judged when it was sent, and `delivery_is_allowed` proves that it still passes.
    :delivered(_, _) | :delivered_part(_, _) => none
    :exited(side, exit) => :failed(side, try @fault_in_exit(side, exit))
    :broke(side, fault) => :failed(side, fault)
    :timed_out => :timed_out
  }
}

// Any frame may be repeated, and a FIN may overtake data, since it states the stream's length.
fn Referee.fault_in_frame(self, side: Side, frame: Frame) -> Fault? {
  claim (result is none) == may_send(@scenario, side, @view(side), frame)
  claim if result is none and frame.kind is :payload {
    is_intact(frame) and frame.sequence <= @stream(side).bytes_sent
  }

  proof covers_what_it_reaches(
    @view(side).got,
    @stream(side.peer()).bytes_delivered,
    @scenario.bytes_from(side.peer()),
  )
  if frame.kind is not :payload and not frame.payload.is_empty() {
    return :stray_payload(frame.kind)
  }

  match frame.kind {
    :payload => @fault_in_turn(side) else @fault_in_data(side, frame)
    :ack => @fault_in_ack(side.peer(), frame.sequence)
    :fin => @fault_in_turn(side) else @fault_in_fin(side, frame.sequence)
    :fin_ack => @fault_in_final_ack(side.peer(), frame.sequence)
  }
}

fn Referee.fault_in_turn(self, side: Side) -> Fault? {
  must_wait = @scenario.turn_of(side) is :after_peer and not @has_ended(side.peer())
  if must_wait { :out_of_turn } else { none }
}

fn Referee.fault_in_data(self, writer: Side, frame: Frame) -> Fault? {
  claim (result is none)
    == (frame.sequence <= @stream(writer).bytes_sent
      and end_of(frame) <= @scenario.bytes_from(writer)
      and is_intact(frame))

  next = @stream(writer).bytes_sent
  total = @scenario.bytes_from(writer)
  start = Int(frame.sequence)
  if start > next { return :skipped_data(next, start) }
  if start + frame.payload.size > total { return :too_much_data(total) }
  for at, byte in frame.payload {
    if byte != byte_at(start + at) { return :wrong_byte(start + at) }
  }

  none
}

fn Referee.fault_in_fin(self, writer: Side, stated: u32) -> Fault? {
  total = @scenario.bytes_from(writer)
  if stated != total { :wrong_length(stated, total) } else { none }
}

fn Referee.fault_in_ack(self, writer: Side, acknowledged: u32) -> Fault? {
  delivered = @stream(writer).bytes_handed()
  if acknowledged > delivered { :early_ack(acknowledged, delivered) } else { none }
}

fn Referee.fault_in_final_ack(self, writer: Side, stated: u32) -> Fault? {
  stream = @stream(writer)
  total = @scenario.bytes_from(writer)
  if stream.bytes_delivered < total { return :final_ack_before_data(stream.bytes_handed(), total) }
  if not stream.fin_delivered { return :final_ack_before_fin }
  if stated != total { :wrong_final_ack(stated, total) } else { none }
}

fn Referee.fault_in_exit(self, side: Side, exit: Exit) -> Fault? {
  if exit is not :code(0) { return :bad_exit(exit) }
  if @is_closed(side) { none } else { :early_exit }
}
