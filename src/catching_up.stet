// A frame is judged when it's read. So the relay catches up with all that a side has written before
// it hands over the chunk that makes that side's final acknowledgment due, or an early one would
// look timely.
//
// If emptying the side's pipe leaves it held up, more may be stuck in a filter behind that pipe.
// The chunk then waits, once, while the side is read further than it otherwise would be.
part of runner

// How long that wait is, and the backlog up to which the side is read. That has room for a filter's
// buffer, and for a full pipe on each side of it.
const catch_up_time = 100ms
const catch_up_backlog = 256 << 10

// Feeds a side the chunk that's due to it, unless the relay has yet to catch up with that side.
fn Runner.serve(edit self, side: Side) {
  claim before Runner.feed(_, fed, at) {
    fed == side
      and (Runner.catch_up(_, side, _) returned true
        or not (old @session).is_last_chunk_due(side.peer(), at))
  }

  if @session.verdict() is not none { return }
  now = @now()
  if not @session.is_last_chunk_due(side.peer(), now) {
    @feed(side, now)
  } else if @catch_up(side, now) {
    @feed(side, @now())
  }
}

// When `serve` is next worth calling, or none if no chunk is on its way to the side.
fn Runner.next_serving(self, side: Side, now: Duration) -> Duration? {
  due = try @session.next_due(side.peer())
  next_try = if @state(side).is_blocked { now + retry_pause } else { due }
  max(next_try, @caught_up_at(side))
}

// Whether the side's waiting frames keep its output from being read.
fn Runner.is_held_up(self, side: Side, now: Duration) -> Bool {
  has_leeway = now < @caught_up_at(side) and @session.backlog(side) < catch_up_backlog
  @session.should_pause(side) and not has_leeway
}

// Reads what the side has written, even if it's held up. Returns whether it may now be fed.
fn Runner.catch_up(edit self, side: Side, now: Duration) -> Bool {
  claim if result { Runner.read_output(_, side, whole_pipe) called }

  // A flood would be read without end if that went on while the chunk can't go.
  if now < @caught_up_at(side) or @state(side).is_blocked and not @has_room(side) { return false }
  _ = @read_output(side, whole_pipe)
  if @session.should_pause(side) and @state(side).catch_up_ends is none {
    @state(side).catch_up_ends = now + catch_up_time
    return false
  }

  @session.verdict() is none
}

fn Runner.caught_up_at(self, side: Side) -> Duration { @state(side).catch_up_ends else 0s }

fn Runner.has_room(self, side: Side) -> Bool {
  input = @state(side).input else return false
  tasks.limit_waits(retry_pause, () => Net.wait_for_any([], [input.id()])) is :ready(_)
}
