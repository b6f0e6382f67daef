// The terms that a session's claims use, and what follows from those claims.
part of session

// Whether the referee has been told of just the frames that a side wrote, and just those that it
// was handed, in order. The referee stops listening at its verdict, and after a pass nothing more
// is handed over.
spec fn has_heard(referee: Referee, side: Side, outward: Route, inward: Route) -> Bool {
  view = referee.view(side)
  if referee.verdict is some(:failed(_, _) | :timed_out) { return true }
  view.got == inward.as_delivered.frames
    and (view.wrote == outward.as_sent.frames or referee.verdict is some(:passed))
    and has_heard_part(view, inward.as_delivered.rest)
    and not (view.has_exited and inward.is_open)
}

// Whether the view has the data in this start of a frame, and beyond that only a whole frame's.
spec fn has_heard_part(view: View, part: [u8]) -> Bool {
  view.part_end == end_of_part(part)
    or view.part_end > end_of_part(part)
      and any frame in view.got { has_data_up_to(frame, view.part_end) }
}

// All the bytes that a side has written.
pub spec fn Session.written(self, side: Side) -> [u8] { @route(side).as_sent.stream }

// All the bytes that it has been handed.
pub spec fn Session.handed(self, side: Side) -> [u8] { @route(side.peer()).as_delivered.stream }

pub spec fn Session.has_same_written(self, other: Session) -> Bool {
  @written(:a) == other.written(:a) and @written(:b) == other.written(:b)
}

pub spec fn Session.has_same_handed(self, other: Session) -> Bool {
  @handed(:a) == other.handed(:a) and @handed(:b) == other.handed(:b)
}

// The frames in those bytes.
spec fn Session.view(self, side: Side) -> View {
  View {
    wrote: @route(side).as_sent.frames,
    got: @route(side.peer()).as_delivered.frames,
    part_end: @referee.view(side).part_end,
    has_exited: @referee.view(side).has_exited,
  }
}

spec fn Session.have_both_got_final_ack(self) -> Bool {
  has_kind(@view(:a).got, :fin_ack) and has_kind(@view(:b).got, :fin_ack)
}

// These hold between any two chunks, and are about the bytes themselves.
pub proof fn deliveries_are_in_order(session: Session, side: Side) {
  claim session.handed(side).is_prefix_of(session.written(side.peer()))
  claim if session.verdict() is none | some(:passed) {
    closes_in_order(session.referee.scenario, side, session.view(side), session.view(side.peer()))
  }

  claim if session.verdict() is some(:passed) { has_kind(session.view(side).got, :fin_ack) }
}

// A side may acknowledge just the bytes that it has been handed, in whole frames or in part of one.
pub proof fn acks_go_by_bytes(session: Session, side: Side, ack: Frame) {
  require session.verdict() is none and ack.kind is :ack and ack.payload.size == 0
  claim may_send(session.referee.scenario, side, session.view(side), ack)
    == (covers(session.view(side).got, ack.sequence)
      or ack.sequence <= end_of_part(rest_of(session.handed(side))))
}
