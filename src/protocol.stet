// What the protocol lets one side do, written from README.md for the claims to use. None of it
// runs. It shares only the scenarios and the frames' layout with the referee, which is proved to
// agree with it.
import ./frames { Frame, Kind, rest_of, size_of }
import ./scenario { Scenario, Side }
import ./verdict { Exit }

// All that a side is judged by: the frames that it wrote, and those that it was handed. `part_end`
// is the furthest that its peer's data has gone in a frame that wasn't whole yet.
pub spec data View { wrote: [Frame], got: [Frame], part_end: Int, has_exited: Bool }

// Whether the side may write this frame next. Any size, any window and any repeat will do.
pub spec fn may_send(scenario: Scenario, side: Side, view: View, frame: Frame) -> Bool {
  own_length = scenario.bytes_from(side)
  peer_length = scenario.bytes_from(side.peer())
  has_peer_ended = is_whole_stream(view.got, peer_length)
  is_its_turn = scenario.turn_of(side) is :first or has_peer_ended
  match frame.kind {
    :payload => is_its_turn
      and covers(view.wrote, frame.sequence)
      and end_of(frame) <= own_length
      and is_intact(frame)
    :ack => frame.payload.size == 0
      and (covers(view.got, frame.sequence) or frame.sequence <= view.part_end)
    :fin => frame.payload.size == 0 and is_its_turn and frame.sequence == own_length
    :fin_ack => frame.payload.size == 0 and has_peer_ended and frame.sequence == peer_length
  }
}

pub spec fn is_whole_stream(frames: [Frame], length: Int) -> Bool {
  has_kind(frames, :fin) and covers(frames, length)
}

// Whether each frame that it wrote was allowed after those before it, given what it has got.
pub spec fn keeps_protocol(scenario: Scenario, side: Side, view: View) -> Bool {
  every at, frame in view.wrote {
    may_send(scenario, side, View { ..view, wrote: view.wrote[..at] }, frame)
  }
}

pub spec fn may_exit(view: View, exit: Exit) -> Bool {
  exit is :code(0) and has_kind(view.got, :fin_ack) and has_kind(view.wrote, :fin_ack)
}

// The spec's main rule. If a side has got its final acknowledgment, its peer has got all of its
// data and its FIN.
pub spec fn closes_in_order(scenario: Scenario, side: Side, own: View, peers: View) -> Bool {
  not has_kind(own.got, :fin_ack)
    or covers(peers.got, scenario.bytes_from(side)) and has_kind(peers.got, :fin)
}

// Whether the side has written a byte of data that no ACK it was handed covers, or an empty DATA,
// whose ACK looks like any other. That's all that a side which closes first can be waiting for.
pub spec fn may_await_ack(view: View) -> Bool {
  any frame in view.wrote {
    is_empty_data(frame)
      or frame.kind is :payload
        and every ack in view.got { ack.kind is not :ack or ack.sequence < end_of(frame) }
  }
}

// Whether the first `count` bytes of the stream that has these frames include no byte of a FIN.
pub spec fn ends_before_fin(frames: [Frame], count: Int) -> Bool {
  every at, frame in frames { frame.kind is not :fin or count <= size_of(frames[..at]) }
}

// Whether a side's output has something other than a frame's type where a frame should begin.
pub spec fn is_garbled(output: [u8]) -> Bool {
  rest_of(output).first() is some(code) and code is not 1..=4
}

pub spec fn has_kind(frames: [Frame], kind: Kind) -> Bool {
  any frame in frames { frame.kind == kind }
}

// Whether the DATA among these frames has each of a stream's first `count` bytes.
pub spec fn covers(frames: [Frame], count: Int) -> Bool {
  every offset in 0..count { has_offset(frames, offset) }
}

// Whether the DATA that was got has each byte of the DATA that was written, and an empty DATA
// that's as far on as each empty one.
pub spec fn has_all_data(got: [Frame], wrote: [Frame]) -> Bool {
  (every offset: Int { not has_offset(wrote, offset) or has_offset(got, offset) })
    and every frame in wrote {
      not is_empty_data(frame)
        or any other in got { is_empty_data(other) and other.sequence >= frame.sequence }
    }
}

pub spec fn is_empty_data(frame: Frame) -> Bool {
  frame.kind is :payload and frame.payload.size == 0
}

pub spec fn has_offset(frames: [Frame], offset: Int) -> Bool {
  any frame in frames {
    frame.kind is :payload and frame.sequence <= offset < end_of(frame)
  }
}

pub spec fn end_of(frame: Frame) -> Int { frame.sequence + frame.payload.size }

pub spec fn is_intact(frame: Frame) -> Bool {
  every at, byte in frame.payload { byte == (frame.sequence + at) % 251 }
}

pub proof fn has_kind_later(earlier: [Frame], later: [Frame], kind: Kind) {
  require earlier.is_prefix_of(later)
  claim if has_kind(earlier, kind) { has_kind(later, kind) }
}
