import ./helpers { ack, fin, fin_ack }

fn bytes(from: Int, to: Int) -> Frame { helpers.data_frame(from, to) }

fn opening(sends: u32) -> List<Frame> { start(Role { sends, expects: 0, turn: :first }).1 }

// A probe that has 2 bytes to send, once its peer's have all arrived.
fn waiting_for(expects: u32) -> Probe {
  (probe, frames) = start(Role { sends: 2, expects, turn: :after_peer })
  expect frames == []
  probe
}

test "it writes its FIN twice, then each DATA twice, and then the last byte once" {
  expect opening(0) == [fin(0), fin(0)]
  expect opening(1) == [fin(1), fin(1), bytes(0, 1)]
  expect opening(20) == [fin(20), fin(20), bytes(0, 19), bytes(0, 19), bytes(19, 20)]
  full = bytes(0, 1024)
  expect opening(1025) == [fin(1025), fin(1025), full, full, bytes(1024, 1025)]
  rest = bytes(1024, 1025)
  expect opening(1026) == [fin(1026), fin(1026), full, full, rest, rest, bytes(1025, 1026)]
}

test "it acknowledges each DATA, whether it's new, repeated, overlapping or empty" {
  var probe = waiting_for(10)
  expect probe.answer(bytes(0, 0)) == [ack(0)]
  expect probe.answer(bytes(0, 4)) == [ack(4)]
  expect probe.answer(bytes(0, 4)) == [ack(4)]
  expect probe.answer(bytes(2, 7)) == [ack(7)]
  expect probe.answer(bytes(1, 3)) == [ack(7)]
  expect probe.answer(bytes(0, 10)) == [ack(10)]
}

test "its final acknowledgment and its turn come with the later of the FIN and the last byte" {
  var probe = waiting_for(3)
  own: List<Frame> = [fin_ack(3), fin(2), fin(2), bytes(0, 1), bytes(0, 1), bytes(1, 2)]
  if each(true, false) {
    expect probe.answer(fin(3)) == [] and probe.answer(bytes(0, 2)) == [ack(2)]
    expect probe.answer(bytes(2, 3)) == [ack(3)] + own
  } else {
    expect probe.answer(bytes(0, 3)) == [ack(3)] and probe.answer(fin(3)) == own
  }

  // Nothing makes it write them again.
  expect probe.answer(fin(3)) == [] and probe.answer(bytes(0, 3)) == [ack(3)]
  expect probe.answer(ack(2)) == [] and not probe.is_closed()
  expect probe.answer(fin_ack(2)) == [] and probe.is_closed()
}

test "its own final acknowledgment doesn't close it while its peer is still sending" {
  var probe = start(Role { sends: 0, expects: 1, turn: :first }).0
  expect probe.answer(fin_ack(0)) == [] and probe.answer(fin(1)) == [] and not probe.is_closed()
  expect probe.answer(bytes(0, 1)) == [ack(1), fin_ack(1)] and probe.is_closed()
}

test "it refuses any stream but the one that it expects" {
  var probe = waiting_for(3)
  expect probe.answer(bytes(1, 2)) fails :gap
  expect probe.answer(each(bytes(0, 4), fin(2), fin(4))) fails :wrong_length
  expect probe.answer(Frame { kind: :payload, sequence: 0, payload: [0, 2] }) fails :wrong_byte
}
