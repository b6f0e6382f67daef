import ./helpers { ack, data_frame, encode, fin, fin_ack, scenario_from }
import ./scenario { BuiltIn }

fn session_of(built_in: BuiltIn) -> Session { Session.new(built_in.scenario(), 2ms, 300ms) }
fn session_from(lines: Str) -> Session { Session.new(scenario_from(lines), 2ms, 300ms) }

// Delivers all of the writer's chunks that time will release, and returns their bytes.
fn Session.flush(edit self, writer: Side) -> List<u8> {
  var bytes = List<u8>()
  while @next_due(writer) is some(due) {
    chunk = copy @due_chunk(writer, due)
    @deliver(writer, chunk.size, due)
    bytes.extend(chunk)
  }

  bytes
}

fn Session.relay(edit self, writer: Side, frame: Frame, now: Duration) {
  @receive(writer, encode(frame), now)
  expect @flush(writer) == encode(frame)
}

fn Session.exit(edit self, side: Side, exit: Exit, now: Duration) {
  @note_exit(side, exit, now)
  @judge_exit(side, exit, now)
}

fn closed_session() -> Session {
  var session = session_of(:empty_close)
  session.relay(:a, fin(0), 0ms)
  session.relay(:b, fin_ack(0), 10ms)
  session.relay(:b, fin(0), 20ms)
  expect not session.should_close_input(:a) and not session.should_close_input(:b)
  session.relay(:a, fin_ack(0), 30ms)
  session
}

test "a transcript has each frame, delay, chunk and change of state" {
  var session = session_of(:empty_close)
  session.relay(:a, fin(0), 1ms)
  session.receive(:b, encode(ack(1)) + [2, 0], 5ms)
  expect session.render_transcript().lines() == [
    "      ms  event",
    "     1.0  a sent FIN seq=0 (delayed 2ms)",
    "     1.0  a enters fin_wait_1",
    "     3.0  b is handed 7 bytes",
    "     3.0  b received FIN seq=0",
    "     3.0  b enters close_wait",
    "     5.0  b sent ACK seq=1 (delayed 2ms)",
    "     5.0  VERDICT: b acknowledged 1 byte when 0 had been delivered",
    "",
    "a ended in state fin_wait_1",
    "b ended in state close_wait, with 2 bytes unparsed: 0200",
  ]
}

test "the peer gets the same bytes however they were written" (scenario: BuiltIn, sizes: List<u8>) {
  total = min(Int(scenario.a_sends), 2000)
  stream = encode(data_frame(0, total / 2)) + encode(ack(0)) + encode(data_frame(total / 2, total))
  var session = session_of(scenario), at = 0, received = List<u8>()
  for size in sizes {
    chunk = stream[at..].first_items(size)
    session.receive(:a, chunk, 0s)
    at += chunk.size
    received.append(session.flush(:a))
    expect stream[..at].starts_with(received)
  }

  session.receive(:a, stream[at..], 0s)
  expect received + session.flush(:a) == stream
}

test "in a simultaneous close, neither FIN arrives until both are sent" {
  var session = session_of(:simultaneous_close)
  first = each(Side.all)
  session.receive(first, encode(fin(0)), 0s)
  expect session.due_chunk(first, 1h) == [] and session.next_due(first) is none
  session.relay(first.peer(), fin(0), 5s)
  expect session.flush(first) == encode(fin(0))
}

test "reading stops while whole frames are waiting, but never for a partial one" {
  var session = session_of(:unsent_data)
  largest = encode(data_frame(0, 0xffff))
  session.receive(:a, largest[..0xffff], 0s)
  expect not session.should_pause(:a)
  session.receive(:a, largest[0xffff..], 0s)
  expect session.should_pause(:a)
  expect session.flush(:a) == largest and not session.should_pause(:a)
}

test "a side's input is closed after the handshake, once it has had everything" {
  var session = closed_session()
  session.receive(:a, encode(fin(0)), 40ms)
  expect session.should_close_input(:a) and not session.should_close_input(:b)
  expect session.flush(:a) == encode(fin(0)) and session.should_close_input(:b)
}

test "a repeat that comes after the peer has exited does no harm" {
  var session = closed_session()
  session.exit(:b, :code(0), 40ms)
  session.receive(:a, encode(fin(0)), 41ms)
  expect session.flush(:a) == []
  session.exit(:a, :code(0), 42ms)
  expect session.verdict() == :passed
}

test "output that isn't a whole frame fails, even after the handshake" {
  var garbled = closed_session(), truncated = closed_session(), crashed = closed_session()
  garbled.receive(:a, "bye\n", 40ms)
  expect garbled.verdict() == :failed(:a, :unknown_type('b'))
  truncated.receive(:a, [2, 0], 40ms)
  truncated.exit(:a, :code(0), 41ms)
  expect truncated.verdict() == :failed(:a, :partial_frame(2))
  crashed.receive(:a, [2, 0], 40ms)
  crashed.exit(:a, :signal(11), 41ms)
  expect crashed.verdict() == :failed(:a, :bad_exit(:signal(11)))
}

test "a side that has exited isn't handed its final acknowledgment while its output is awaited" {
  var session = session_of(:simultaneous_close)
  session.receive(:a, encode(fin(0)), 0s)
  session.relay(:b, fin(0), 0s)
  _ = session.flush(:a)
  session.receive(:b, encode(fin_ack(0)), 10ms)
  session.note_exit(:a, :code(0), 11ms)
  expect session.owes_output(:a) and session.flush(:b) == []
  session.relay(:a, fin_ack(0), 60ms)
  expect not session.owes_output(:a)
  session.judge_exit(:a, :code(0), 62ms)
  expect session.verdict() == :failed(:a, :early_exit)
}

test "after the handshake, reading waits for the frames on their way, but not for part of one" {
  var session = closed_session()
  session.receive(:a, encode(fin(0)) + [3, 0], 40ms)
  expect session.should_pause(:a) and not session.should_pause(:b)
  expect session.flush(:a) == encode(fin(0))
  expect session.should_close_input(:b) and not session.should_pause(:a)
}

// The verdict if side b were to write this frame next.
fn verdict_after(take session: Session, frame: Frame) -> Verdict? {
  session.receive(:b, encode(frame), 1h)
  session.verdict()
}

type Few = Int where 0 <= it <= 12

// A DATA that begins this far before the end of the earlier ones, or an ACK if it has no size.
data DrawnFrame { overlap: Few, size: Few? }

// The model labels each byte on the wire with how far into the stream it takes its reader.
test "wherever frames are cut, a side may acknowledge just the bytes that it was handed" (
  drawn: List<DrawnFrame>,
  cuts: List<Few>,
) {
  var wire = List<u8>(), labels = List<Int>(), end = 0
  for it in drawn.first_items(8) {
    start = max(end - it.overlap, 0)
    frame = if it.size is some(size) { data_frame(start, start + size) } else { ack(0) }
    wire.append(encode(frame))
    labels.append(List.filled(7, 0) + List.filled_by(frame.payload.size, at => start + at + 1))
    end = max(end, start + frame.payload.size)
  }

  var session = session_from("a sends 1000\na chunks 1000"), handed = 0
  session.receive(:a, wire, 0s)
  for at, cut in cuts {
    size = min(cut, wire.size - handed)
    if size > 0 { session.deliver(:a, size, 1s * (at + 1)) }
    handed += size
    arrived = labels[..handed].max() else 0
    expect verdict_after(session, ack(arrived)) is none
    expect verdict_after(session, ack(arrived + 1)) == :failed(:b, :early_ack(arrived + 1, arrived))
    expect verdict_after(session, fin_ack(1000))
      == :failed(:b, :final_ack_before_data(arrived, 1000))
  }
}
