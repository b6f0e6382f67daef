// Why the referee's counts and flags are enough to judge by.
part of referee

spec fn agrees(stream: Stream, writer: Side, events: [Event]) -> Bool {
  has_data(events, writer, stream.bytes_delivered)
    and (not stream.fin_delivered or has_delivery(events, writer, :fin))
    and (not stream.final_ack_delivered or has_delivery(events, writer.peer(), :fin_ack))
    and (not stream.writer_exited
      or stream.final_ack_delivered and events.has(:exited(writer, :code(0))))
}

// Whether a stream's counts and flags are exactly what its writer and its reader have done.
spec fn sums_up(stream: Stream, writer: View, reader: View) -> Bool {
  reaches(writer.wrote, stream.bytes_sent)
    and reaches(reader.got, stream.bytes_delivered)
    and stream.part_end == reader.part_end
    and acknowledges(writer.got, stream.bytes_acknowledged)
    and is_furthest_empty(writer.wrote, stream.empty_sent)
    and is_furthest_empty(reader.got, stream.empty_delivered)
    and stream.fin_sent == has_kind(writer.wrote, :fin)
    and stream.fin_delivered == has_kind(reader.got, :fin)
    and stream.final_ack_sent == has_kind(reader.wrote, :fin_ack)
    and stream.final_ack_delivered == has_kind(writer.got, :fin_ack)
    and stream.writer_exited == writer.has_exited
}

// Whether the frames have the first `count` bytes of a stream, and no others.
spec fn reaches(frames: [Frame], count: Int) -> Bool {
  covers(frames, count)
    and every frame in frames { frame.kind is not :payload or end_of(frame) <= count }
}

// Whether `count` is the most that any ACK among the frames covers.
spec fn acknowledges(frames: [Frame], count: Int) -> Bool {
  (count == 0 or any frame in frames { frame.kind is :ack and frame.sequence == count })
    and every frame in frames { frame.kind is not :ack or frame.sequence <= count }
}

spec fn is_furthest_empty(frames: [Frame], offset: u32?) -> Bool {
  (offset is none or any frame in frames { is_empty_data(frame) and frame.sequence == offset })
    and every frame in frames {
      not is_empty_data(frame) or offset is some(furthest) and frame.sequence <= furthest
    }
}

// Whether the side has kept the protocol, and its peer has got the start of what it wrote.
spec fn is_sound(scenario: Scenario, side: Side, own: View, peers: View) -> Bool {
  keeps_protocol(scenario, side, own) and peers.got.is_prefix_of(own.wrote)
}

spec fn leaves_no_gap(stream: Stream, writer: Side, event: Event) -> Bool {
  match event {
    :sent(side, frame) =>
      side != writer or frame.kind is not :payload or frame.sequence <= stream.bytes_sent
    :delivered(side, frame) =>
      side != writer or frame.kind is not :payload or frame.sequence <= stream.bytes_delivered
    else => true
  }
}

proof fn covers_what_it_reaches(frames: [Frame], reached: Int, count: Int) {
  require reached >= 0 and reaches(frames, reached)
  claim covers(frames, count) == (count <= reached)
}

proof fn view_follows(events: [Event], event: Event, side: Side) {
  claim view_of(events + [event], side) == view_after(view_of(events, side), side, event)
}

// A frame that was allowed stays allowed, whatever its side writes or gets later.
proof fn stays_allowed(scenario: Scenario, side: Side, earlier: View, later: View, frame: Frame) {
  require earlier.wrote.is_prefix_of(later.wrote) and earlier.got.is_prefix_of(later.got)
  require earlier.part_end <= later.part_end and may_send(scenario, side, earlier, frame)
  claim may_send(scenario, side, later, frame)
}

proof fn delivery_is_allowed(referee: Referee, side: Side, frame: Frame) {
  require referee.verdict is none and referee.can_happen(:delivered(side, frame))
  claim may_send(referee.scenario, side, referee.view(side), frame)
  claim frame.kind is not :payload or frame.sequence <= referee.stream(side).bytes_delivered

  own = referee.view(side)
  gone = referee.view(side.peer()).got
  stays_allowed(referee.scenario, side, View { ..own, wrote: gone }, own, frame)
}

proof fn stays_sound(scenario: Scenario, side: Side, own: View, peers: View, event: Event) {
  require is_sound(scenario, side, own, peers)
  require if event is :sent(writer, frame) and writer == side {
    may_send(scenario, side, own, frame)
  }

  require if event is :delivered(writer, frame) and writer == side {
    (peers.got + [frame]).is_prefix_of(own.wrote)
  }

  claim is_sound(
    scenario,
    side,
    view_after(own, side, event),
    view_after(peers, side.peer(), event),
  )
}
