import ./helpers { ack, data_frame, encode, fin }

fn crossing_session(lines: Str) -> Session { session_from("fins cross\n{lines}") }

test "a long transcript keeps the wait for 'fins cross', but not for the built-in scenario" {
  is_from_file = each(true, false)
  var session = if is_from_file { crossing_session("") } else { session_of(:simultaneous_close) }
  session.journal = Journal.new(session.referee.scenario, Transcript.new(lines_kept: 1))
  session.receive(:a, [ack(0), fin(0), ack(0)].flat_map(frame => encode(frame)), 0s)
  expect session.render_transcript().contains("held until both have closed") == is_from_file
}

test "a FIN is only given up on while the other side has data that isn't acknowledged" {
  var session = crossing_session("b sends 30")
  session.relay(:b, data_frame(0, 10), 0s)
  session.relay(:a, ack(10), 10ms)
  session.relay(:a, ack(0), 20ms)
  session.receive(:a, encode(fin(0)), 30ms)
  expect session.give_up_at(:a) is none and session.extra_time() == 0s
  session.relay(:b, data_frame(10, 20), 1s)
  expect session.give_up_at(:a) == 1303ms and session.give_up_at(:b) is none
  session.give_up_if_due(:a, 1303ms - 1us)
  expect session.flush(:a) == [] and session.unused_lines() == []
  session.give_up_if_due(:a, 1303ms)
  expect session.flush(:a) == encode(fin(0)) and session.unused_lines() == [2]
  expect session.extra_time() == 300ms
}

test "new data puts off giving up, and repeats don't" {
  var session = crossing_session("b sends 30\nb hold byte 10 for 1h")
  session.receive(:a, encode(fin(0)), 0s)
  session.relay(:b, data_frame(0, 10), 0s)
  session.relay(:b, data_frame(0, 10), 100ms)
  session.relay(:b, ack(0), 150ms)
  expect session.give_up_at(:a) == 303ms
  session.receive(:b, encode(data_frame(5, 20)), 200ms)
  expect session.give_up_at(:a) is none
  _ = session.flush(:b)
  expect session.give_up_at(:a) == 1h + 503ms
  session.relay(:b, fin(30), 1h + 400ms)
  expect session.give_up_at(:a) is none and session.extra_time() == 0s
  expect session.flush(:a) == encode(fin(0)) and session.unused_lines() == []
}

test "an empty DATA starts the pause once it's handed over, and only a further one starts it again" {
  var session = crossing_session("b sends 30\nb hold DATA 1 for 1h")
  session.receive(:a, encode(fin(0)), 0s)
  session.receive(:b, encode(data_frame(0, 0)), 1s)
  expect session.give_up_at(:a) is none
  _ = session.flush(:b)
  session.relay(:b, data_frame(0, 0), 1h + 1100ms)
  expect session.give_up_at(:a) == 1h + 1303ms
  session.relay(:b, data_frame(0, 30), 1h + 1200ms)
  session.relay(:b, data_frame(30, 30), 1h + 1300ms)
  expect session.give_up_at(:a) == 1h + 1603ms
}

test "the time to give up only starts once the FIN could otherwise go" {
  var session = crossing_session("b sends 30\na hold ACK 1 for 1m\na hold FIN 1 for 1h")
  session.relay(:b, data_frame(0, 10), 0s)
  session.receive(:a, encode(ack(5)) + encode(fin(0)), 1s)
  expect session.give_up_at(:a) is none and session.flush(:a) == encode(ack(5))
  expect session.give_up_at(:a) == 1h + 1302ms
}

test "data that's left untaken only ends the wait if the FIN's side may be stuck in a write" {
  var session = crossing_session("a sends 20000\nb sends 30")
  session.receive(:a, encode(fin(20_000)), 0s)
  session.receive(:b, encode(data_frame(0, 10)), 1s)
  expect session.give_up_at(:a) is none
  session.receive(:a, encode(data_frame(0, 20_000)), 1s)
  expect session.give_up_at(:a) == 1302ms
  session.deliver(:b, 5, 1200ms)
  expect session.give_up_at(:a) == 1501ms
}
