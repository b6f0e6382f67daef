// The relay's own implementation of the protocol. It uses the freedoms that a sender has, to
// provoke bugs that a tamer peer would leave hidden. This module only decides which frames it
// writes.
import ./frames { Frame }
import ./scenario { Role, byte_at }

const frame_size = 1024

// The ways in which the peer's stream can differ from the one that was expected.
pub table WrongStream | message: LogLine {
  gap                 | "some data was skipped"
  wrong_byte          | "a byte was wrong"
  wrong_length        | "the stream had the wrong length"
  unfinished          | "the input ended before the connection was closed"
}

pub WrongStream is Shown {
  fn text(self) -> LogLine { @message }
}

pub type Probe {
  pub readonly role: Role,
  // How many of the peer's bytes have arrived.
  arrived: u32 = 0,
  has_fin: Bool = false,
  has_final_ack: Bool = false,
}

// Returns a new probe, and the frames that it writes before it has read any.
pub fn start(role: Role) -> (Probe, List<Frame>) {
  (Probe { role }, if role.turn is :first { own_stream(role.sends) } else { [] })
}

// Takes the peer's next frame, and returns those to write in reply.
pub fn Probe.answer(edit self, frame: Frame) -> List<Frame> {
  had_peer_ended = @has_peer_ended()
  var reply = List<Frame>()
  match frame.kind {
    :payload => {
      @arrived = max(@arrived, @checked_end(frame))
      reply.push(Frame { kind: :ack, sequence: @arrived })
    }
    :ack => {}
    :fin => {
      if frame.sequence != @role.expects { fail WrongStream.wrong_length }
      @has_fin = true
    }
    :fin_ack => @has_final_ack = true
  }

  if @has_peer_ended() and not had_peer_ended {
    reply.push(Frame { kind: :fin_ack, sequence: @role.expects })
    if @role.turn is :after_peer { reply.append(own_stream(@role.sends)) }
  }

  reply
}

// Whether it may exit with 0, once its replies have been written.
pub fn Probe.is_closed(self) -> Bool { @has_peer_ended() and @has_final_ack }

fn Probe.has_peer_ended(self) -> Bool { @has_fin and @arrived == @role.expects }

// Checks a DATA frame, which may repeat or overlap earlier ones, and returns where it ends.
fn Probe.checked_end(self, frame: Frame) -> u32 {
  end = Int(frame.sequence) + frame.payload.size
  if frame.sequence > @arrived { fail WrongStream.gap }
  if end > @role.expects { fail WrongStream.wrong_length }
  for at, byte in frame.payload {
    if byte != byte_at(frame.sequence + at) { fail WrongStream.wrong_byte }
  }

  u32(end)
}

// The FIN twice, and then the data. The last byte is alone and isn't repeated, so a peer has to
// deal with every repeat before it has the whole stream.
fn own_stream(length: u32) -> List<Frame> {
  fin = Frame { kind: :fin, sequence: length }
  var frames: List<Frame> = [fin, fin]
  if length == 0 { return frames }
  last = length - 1
  var sent: u32 = 0
  while sent < last {
    size = min(last - sent, frame_size)
    frame = data_frame(sent, size)
    frames.append([frame, frame])
    sent += size
  }

  frames.push(data_frame(last, 1))
  frames
}

fn data_frame(sequence: u32, size: u32) -> Frame {
  Frame { kind: :payload, sequence, payload: List.filled_by(size, at => byte_at(sequence + at)) }
}
