// The relay's own implementation of the protocol. It uses the freedoms that a sender has, to
// provoke bugs that a tamer peer would leave hidden. This module only decides which frames it
// writes.
import ./frames { Frame }
import ./protocol { View, covers, end_of, has_kind, is_intact, keeps_protocol, may_exit, may_send }
import ./scenario { Role, Scenario, Side, byte_at }

const frame_size = 1024

// The ways in which the peer's stream can differ from the one that was expected.
pub table WrongStream | message: LogLine {
  gap                 | "some data was skipped"
  wrong_byte          | "a byte was wrong"
  wrong_length        | "the stream had the wrong length"
  unfinished          | "the input ended before the connection was closed"
}

pub WrongStream is Shown {
  fn text(self) -> LogLine { @message }
}

pub type Probe {
  pub readonly role: Role,
  // How many of the peer's bytes have arrived.
  arrived: u32 = 0,
  has_fin: Bool = false,
  has_final_ack: Bool = false,
  gave_final_ack: Bool = false,
  // Every frame that it has returned, and every frame that it has accepted.
  wrote: ProofOnly<List<Frame>>,
  got: ProofOnly<List<Frame>> = proof_only([]),
}
  // It keeps the protocol, whatever frames it's given.
  claim every scenario: Scenario, side: Side {
    if @role == scenario.role_of(side) { keeps_protocol(scenario, side, @view()) }
  }

  // It has given the final acknowledgment as soon as that's due, and has sent its whole stream as
  // soon as it's its turn.
  claim has_kind(@wrote, :fin_ack) == @is_final_ack_due()
  claim if @role.turn is :first or @is_final_ack_due() {
    has_kind(@wrote, :fin) and covers(@wrote, @role.sends)
  }

  // The count and the flags sum up what it has got.
  claim @arrived <= @role.expects and covers(@got, @arrived)
  claim every frame in @got { frame.kind is not :payload or end_of(frame) <= @arrived }
  claim @has_fin == has_kind(@got, :fin) and @has_final_ack == has_kind(@got, :fin_ack)
  claim @gave_final_ack == has_kind(@wrote, :fin_ack)

spec fn Probe.view(self) -> View {
  View { wrote: @wrote, got: @got, part_end: 0, has_exited: false }
}

spec fn Probe.is_final_ack_due(self) -> Bool {
  has_kind(@got, :fin) and covers(@got, @role.expects)
}

// Returns a new probe, and the frames that it writes before it has read any.
pub fn start(role: Role) -> (Probe, List<Frame>) {
  claim result.0.role == role and result.0.wrote == result.1 and result.0.got == []

  frames: List<Frame> = if role.turn is :first { own_stream(role.sends) } else { [] }
  (Probe { role, wrote: proof_only(frames) }, frames)
}

// Takes the peer's next frame, and returns those to write in reply.
pub fn Probe.answer(edit self, frame: Frame) -> List<Frame> {
  claim @role == old @role
  claim if succeeds { @got == old @got + [frame] and @wrote == old @wrote + result }

  // It accepts all that the protocol allows its peer, whatever that peer has received.
  claim every scenario: Scenario, side: Side, peer: View {
    if @role == scenario.role_of(side)
        and peer.wrote == old @got
        and may_send(scenario, side.peer(), peer, frame) {
      succeeds
    }
  }

  // It accepts no byte but those that it expects, and acknowledges each DATA at once.
  claim if succeeds and frame.kind is :payload {
    is_intact(frame)
      and end_of(frame) <= @role.expects
      and result.first() is some(ack)
      and ack.kind is :ack
      and ack.sequence == @arrived
  }

  var reply = List<Frame>()
  match frame.kind {
    :payload => {
      @arrived = max(@arrived, @checked_end(frame))
      reply.push(Frame { kind: :ack, sequence: @arrived })
    }
    :ack => {}
    :fin => {
      if frame.sequence != @role.expects { fail WrongStream.wrong_length }
      @has_fin = true
    }
    :fin_ack => @has_final_ack = true
  }

  if @has_fin and @arrived == @role.expects and not @gave_final_ack {
    @gave_final_ack = true
    reply.push(Frame { kind: :fin_ack, sequence: @role.expects })
    if @role.turn is :after_peer { reply.append(own_stream(@role.sends)) }
  }

  @got = proof_only(@got + [frame])
  @wrote = proof_only(@wrote + reply)
  reply
}

// Whether it may exit with 0, once its replies have been written.
pub fn Probe.is_closed(self) -> Bool {
  claim result == may_exit(@view(), :code(0))

  @gave_final_ack and @has_final_ack
}

// Checks a DATA frame, which may repeat or overlap earlier ones, and returns where it ends.
fn Probe.checked_end(self, frame: Frame) -> u32 {
  end = Int(frame.sequence) + frame.payload.size
  if frame.sequence > @arrived { fail WrongStream.gap }
  if end > @role.expects { fail WrongStream.wrong_length }
  for at, byte in frame.payload {
    if byte != byte_at(frame.sequence + at) { fail WrongStream.wrong_byte }
  }

  u32(end)
}

// The FIN twice, and then the data. The last byte is alone and isn't repeated, so a peer has to
// deal with every repeat before it has the whole stream.
fn own_stream(length: u32) -> List<Frame> {
  claim is_stream(result, length) and has_kind(result, :fin) and covers(result, length)

  fin = Frame { kind: :fin, sequence: length }
  var frames: List<Frame> = [fin, fin]
  if length == 0 { return frames }
  last = length - 1
  var sent: u32 = 0
  while sent < last {
    invariant has_kind(frames, :fin) and covers(frames, sent)

    size = min(last - sent, frame_size)
    frame = data_frame(sent, size)
    frames.append([frame, frame])
    sent += size
  }

  frames.push(data_frame(last, 1))
  frames
}

// Whether each frame is the FIN of a stream of this length, or its DATA with no gap before it.
spec fn is_stream(frames: [Frame], length: Int) -> Bool {
  every at, frame in frames {
    frame.kind is :fin and frame.sequence == length and frame.payload.size == 0
      or frame.kind is :payload
        and covers(frames[..at], frame.sequence)
        and end_of(frame) <= length
        and is_intact(frame)
  }
}

fn data_frame(sequence: u32, size: u32) -> Frame {
  claim result.kind is :payload and result.sequence == sequence and result.payload.size == size
  claim is_intact(result)

  Frame { kind: :payload, sequence, payload: List.filled_by(size, at => byte_at(sequence + at)) }
}
