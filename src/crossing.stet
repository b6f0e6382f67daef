// When FINs are to cross, each is kept until both sides have written one. This decides when to give
// up on that, and let one go.
part of session

// Unless the relay gives up, which a pass then reports, a side has written its FIN before it's
// handed any byte of its peer's. This holds between any two chunks.
pub proof fn fins_cross(session: Session, side: Side) {
  require session.referee.scenario.crossing is not none
  require session.verdict() is none and not session.gave_up
  claim has_kind(session.view(side).wrote, :fin)
    or ends_before_fin(session.view(side.peer()).wrote, session.handed(side).size)
}

// When to let the writer's FIN go without its peer's, if nothing changes. A correct peer may wait
// for an ACK before it closes, and that ACK would be behind the FIN. It looks just like a peer
// that's slow, so it gets the hold time to go on. Waiting for the relay's pacing doesn't count.
pub fn Session.give_up_at(self, writer: Side) -> Duration? {
  // It never gives up on a side that has written no DATA, or only bytes that are all acknowledged,
  // and never until the FIN has been kept for the hold time beyond its own waits.
  claim if @verdict() is none and result is some(due) {
    may_await_ack(@view(writer.peer()))
      and @is_keeping_fin(writer)
      and due >= @route(writer).pacer.waiting[0].due + @route(writer).pacer.hold_time
  }

  // There's a time for any side that may need an ACK, once its data has been handed over, or if the
  // writer may be too stuck to take that.
  claim if @verdict() is none and @is_keeping_fin(writer) and may_await_ack(@view(writer.peer())) {
    (result is not none)
      == (has_all_data(@view(writer).got, @view(writer.peer()).wrote)
        or @route(writer).is_backed_up() and @next_due(writer.peer()) is not none)
  }

  route = @route(writer)
  kept_from = try route.pacer.kept_from()
  if not @referee.is_owed_ack(writer.peer()) { return none }
  stalled_from = if not @referee.has_undelivered_data(writer.peer()) {
    @data_moved_until
  } else if route.is_backed_up() {
    // The writer isn't being read, so it may be stuck in a write, and never take that data.
    try @next_due(writer.peer())
  } else {
    return none
  }

  max(kept_from, stalled_from) + route.pacer.hold_time
}

// Whether the writer's next frame is a FIN that's to cross, and its peer has yet to write one.
spec fn Session.is_keeping_fin(self, writer: Side) -> Bool {
  @referee.scenario.crossing is not none
    and @route(writer).pacer.waiting.first() is some(next)
    and next.kind is :fin
    and not @gave_up
    and not (has_kind(@view(:a).wrote, :fin) and has_kind(@view(:b).wrote, :fin))
}

pub fn Session.give_up_if_due(edit self, writer: Side, now: Duration) {
  claim @gave_up == (old @gave_up or (old self).give_up_at(writer) is some(due) and due <= now)
  claim @has_same_written(old self) and @has_same_handed(old self)
  claim @verdict() == (old self).verdict()

  if not (@give_up_at(writer) is some(due) and due <= now) { return }
  @gave_up = true
  @from_a.release_fins()
  @from_b.release_fins()
  @journal.fin_let_go(writer, now)
}

// What to add to the run's limit, so that the time it takes to give up on a side never fails it.
pub fn Session.extra_time(self) -> Duration {
  may_give_up = Side.all.any(
    side => @route(side).pacer.kept_from() is not none and @referee.is_owed_ack(side.peer())
  )
  if @gave_up or may_give_up { @from_a.pacer.hold_time } else { 0s }
}
