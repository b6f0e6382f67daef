// Follows the state of both sides of one run, and gives the verdict.
import ./frames { Frame }
import ./scenario { Scenario, Side, byte_at }
import ./verdict { Exit, Fault, Verdict }

// The side in an event is always the one that wrote the frame.
pub type Event =
  | sent(Side, Frame)       // The relay has read the whole frame.
  | delivered(Side, Frame)  // The relay has handed the whole frame to the side's peer.
  | exited(Side, Exit)
  | broke(Side, Fault)  // The relay saw a fault that isn't in any frame.
  | timed_out

// How far the stream that one side writes has got.
type Stream {
  bytes_sent: Size = 0,
  bytes_delivered: Size = 0,
  fin_sent: Bool = false,
  fin_delivered: Bool = false,
  final_ack_sent: Bool = false,       // by the peer
  final_ack_delivered: Bool = false,  // to the writer
  writer_exited: Bool = false,
}

// A side's state, under TCP's names.
pub type State = open | fin_wait_1 | fin_wait_2 | close_wait | closing | closed

pub type Referee {
  pub readonly scenario: Scenario,
  pub readonly verdict: Verdict? = none,
  from_a: Stream = Stream {},
  from_b: Stream = Stream {},
}

pub fn Referee.new(scenario: Scenario) -> Referee { Referee { scenario } }

pub fn Referee.observe(edit self, event: Event) {
  if @verdict is not none { return }
  @verdict = @failure_at(event)
  if @verdict is not none { return }
  match event {
    :sent(side, frame) => @note_sent(side, frame)
    :delivered(side, frame) => @note_delivered(side, frame)
    :exited(side, _) => @stream(side).writer_exited = true
    :broke(_, _) | :timed_out => {}
  }

  if @from_a.writer_exited and @from_b.writer_exited { @verdict = :passed }
}

pub fn Referee.state_of(self, side: Side) -> State {
  own = @stream(side)
  peers = @stream(side.peer())
  if @is_closed(side) { return :closed }
  if peers.fin_delivered {
    return if own.fin_sent { :closing } else { :close_wait }
  }

  if own.final_ack_delivered { :fin_wait_2 } else if own.fin_sent { :fin_wait_1 } else { :open }
}

pub fn Referee.have_both_sent_fin(self) -> Bool { @from_a.fin_sent and @from_b.fin_sent }

pub fn Referee.is_handshake_over(self) -> Bool {
  @from_a.final_ack_delivered and @from_b.final_ack_delivered
}

fn Referee.stream(self, writer: Side) -> edit Stream {
  match writer {
    :a => @from_a
    :b => @from_b
  }
}

// Whether the side has both received a final acknowledgment and given one.
fn Referee.is_closed(self, side: Side) -> Bool {
  @stream(side).final_ack_delivered and @stream(side.peer()).final_ack_sent
}

// Whether all of the writer's data, and its FIN, have reached its peer.
fn Referee.has_ended(self, writer: Side) -> Bool {
  stream = @stream(writer)
  stream.fin_delivered and stream.bytes_delivered >= @scenario.bytes_from(writer)
}

fn Referee.note_sent(edit self, side: Side, frame: Frame) {
  match frame.kind {
    :payload => @stream(side).bytes_sent = extended(@stream(side).bytes_sent, frame)
    :ack => {}
    :fin => @stream(side).fin_sent = true
    :fin_ack => @stream(side.peer()).final_ack_sent = true
  }
}

fn Referee.note_delivered(edit self, side: Side, frame: Frame) {
  match frame.kind {
    :payload => @stream(side).bytes_delivered = extended(@stream(side).bytes_delivered, frame)
    :ack => {}
    :fin => @stream(side).fin_delivered = true
    :fin_ack => @stream(side.peer()).final_ack_delivered = true
  }
}

// How many bytes there are without a gap, once this frame's are added to the first `count`.
fn extended(count: Size, frame: Frame) -> Size {
  if frame.sequence > count { count } else { max(count, Int(frame.sequence) + frame.payload.size) }
}

fn Referee.failure_at(self, event: Event) -> Verdict? {
  match event {
    // A frame is judged again as it's delivered, so that what a pass says about deliveries doesn't
    // rest on the relay's having reported the same frames as sent.
    :sent(side, frame) | :delivered(side, frame) => :failed(side, try @fault_in_frame(side, frame))
    :exited(side, exit) => :failed(side, try @fault_in_exit(side, exit))
    :broke(side, fault) => :failed(side, fault)
    :timed_out => :timed_out
  }
}

// Any frame may be repeated, and a FIN may overtake data, since it states the stream's length.
fn Referee.fault_in_frame(self, side: Side, frame: Frame) -> Fault? {
  if frame.kind is not :payload and not frame.payload.is_empty() {
    return :stray_payload(frame.kind)
  }

  match frame.kind {
    :payload => @fault_in_turn(side) else @fault_in_data(side, frame)
    :ack => @fault_in_ack(side.peer(), frame.sequence)
    :fin => @fault_in_turn(side) else @fault_in_fin(side, frame.sequence)
    :fin_ack => @fault_in_final_ack(side.peer(), frame.sequence)
  }
}

fn Referee.fault_in_turn(self, side: Side) -> Fault? {
  must_wait = @scenario.turn_of(side) is :after_peer and not @has_ended(side.peer())
  if must_wait { :out_of_turn } else { none }
}

fn Referee.fault_in_data(self, writer: Side, frame: Frame) -> Fault? {
  next = @stream(writer).bytes_sent
  total = @scenario.bytes_from(writer)
  start = Int(frame.sequence)
  if start > next { return :skipped_data(next, start) }
  if start + frame.payload.size > total { return :too_much_data(total) }
  for at, byte in frame.payload {
    if byte != byte_at(start + at) { return :wrong_byte(start + at) }
  }

  none
}

fn Referee.fault_in_fin(self, writer: Side, stated: u32) -> Fault? {
  total = @scenario.bytes_from(writer)
  if stated != total { :wrong_length(stated, total) } else { none }
}

fn Referee.fault_in_ack(self, writer: Side, acknowledged: u32) -> Fault? {
  delivered = @stream(writer).bytes_delivered
  if acknowledged > delivered { :early_ack(acknowledged, delivered) } else { none }
}

fn Referee.fault_in_final_ack(self, writer: Side, stated: u32) -> Fault? {
  stream = @stream(writer)
  total = @scenario.bytes_from(writer)
  if stream.bytes_delivered < total { return :final_ack_before_data(stream.bytes_delivered, total) }
  if not stream.fin_delivered { return :final_ack_before_fin }
  if stated != total { :wrong_final_ack(stated, total) } else { none }
}

fn Referee.fault_in_exit(self, side: Side, exit: Exit) -> Fault? {
  if exit is not :code(0) { return :bad_exit(exit) }
  if @is_closed(side) { none } else { :early_exit }
}
