// Implementations of the protocol for simulated runs. A program's name says how it behaves.
import io
import tasks
import ./frames { Frame, Parser }
import ./helpers { ack, data_frame, encode, fin, fin_ack }

pub type Style =
  // These are correct.
  | plain      // writes everything at once, and exits as soon as it has closed
  | windowed   // waits for an ACK after each frame, and lingers until its input ends
  | repeating  // sends every frame twice, and its FIN ahead of its data
  // These aren't.
  | hasty      // acknowledges a FIN without waiting for the data that it overtook
  | lossy      // discards what's outside its window when it closes
  | impatient  // exits without waiting for its final acknowledgment
  | deaf       // ignores a FIN once it has sent its own, unless that has been acknowledged
  | doubling   // hands repeated DATA to its application again
  | strict     // takes a repeated FIN for an error
  | forgetful  // forgets a FIN that overtook data

pub type CorrectStyle = Style where it is :plain | :windowed | :repeating

pub type FrameSize = Int where 1 <= it <= 0xffff

pub const usual_frame_size = 2000

type Amount = Int where 0 <= it <= 1_000_000  // more than any scenario has

type Peer {
  style: Style,
  frame_size: FrameSize,
  to_send: Int,
  waits_for_peer: Bool,
  sent: Int = 0,
  acknowledged: Int = 0,
  fin_sent: Bool = false,
  fin_acknowledged: Bool = false,
  received: List<u8> = [],
  has_failed: Bool = false,
  peer_length: Int? = none,
  final_ack_sent: Bool = false,
  output: List<u8> = [],
}

fn Peer.emit(edit self, frame: Frame) {
  @output.append(encode(frame))
  if @style is :repeating { @output.append(encode(frame)) }
}

fn Peer.close(edit self, length: Int) {
  if not @fin_sent { @emit(fin(length)) }
  @fin_sent = true
}

fn Peer.send_what_it_can(edit self) {
  if @fin_sent or (@waits_for_peer and not @final_ack_sent) { return }
  if @style is :repeating { @close(@to_send) }
  has_window = @style is :windowed | :lossy
  while @sent < @to_send and (not has_window or @acknowledged == @sent) {
    end = min(@sent + @frame_size, @to_send)
    @emit(data_frame(@sent, end))
    @sent = end
  }

  if @style is not :windowed or @acknowledged == @to_send { @close(@sent) }
}

fn Peer.take_frame(edit self, frame: Frame) {
  match frame.kind {
    :payload => {
      if @style is :doubling and frame.sequence < @received.size { @has_failed = true }
      if frame.sequence == @received.size { @received.extend(frame.payload) }
      @emit(ack(@received.size))
    }
    :ack => @acknowledged = frame.sequence
    :fin => match @style {
      :deaf if @fin_sent and not @fin_acknowledged => {}
      :forgetful if @received.size < frame.sequence => {}
      :strict if @peer_length is not none => @has_failed = true
      else => @peer_length = Int(frame.sequence)
    }
    :fin_ack => @fin_acknowledged = true
  }

  length = @peer_length else return
  if not @final_ack_sent and (@received.size == length or @style is :hasty) {
    @emit(fin_ack(length))
    @final_ack_sent = true
  }
}

fn Peer.is_done(self) -> Bool {
  @style is not :windowed and @final_ack_sent and (@fin_acknowledged or @style is :impatient)
}

pub fn run(program: Str) -> u8 {
  style = Style.from_name(program) else panic("the test named an unknown peer")
  run_tapped(style, usual_frame_size, _ => {}, _ => {})
}

// Also passes on each chunk that the peer is about to write, and each that it has read.
pub fn run_tapped(
  style: Style,
  frame_size: FrameSize,
  on_write: fn([u8]),
  on_read: fn([u8]),
) -> u8 {
  [.., send, _, wanted, _, turn] = Env.args() else return 2
  to_send = Amount.of(send.to_int() else return 2) else return 2
  to_expect = Amount.of(wanted.to_int() else return 2) else return 2
  var peer = Peer { style, frame_size, to_send, waits_for_peer: turn == "after-peer" }
  var parser = Parser.new()
  loop {
    peer.send_what_it_can()
    on_write(peer.output)
    io.write_stdout(replace(edit peer.output, [])) catch _ { return 3 }
    if peer.is_done() { break }
    chunk = (io.read_stdin_chunk() catch _ { return 3 }) else break
    on_read(chunk)
    for frame in parser.feed(chunk) { peer.take_frame(frame) }
  }

  is_intact = peer.received == List.filled_by(to_expect, at => u8(at % 251))
  if is_intact and not peer.has_failed { 0 } else { 1 }
}
