// One run of one scenario: takes what the two sides write, and says what to hand to each, and when.
// It knows nothing of processes or clocks. Times are measured from the start of the run.
part crossing, proofs/session

import ./frames { Frame, end_of_part, has_data_up_to, part_is_kept, rest_of }
import ./journal { Journal, Standing }
import ./pacing { Delay, Pacer }
import ./protocol {
  View, closes_in_order, covers, ends_before_fin, has_all_data, has_kind, has_kind_later,
  is_garbled, keeps_protocol, may_await_ack, may_exit, may_send,
}
import ./referee { Event, Referee, blames }
import ./route { Fate, Route }
import ./scenario { Scenario, Side }
import ./transcript { Transcript }
import ./verdict { Exit, Fault, Shortfall, Verdict }
import ./waits { is_used }

pub type Session {
  referee: Referee,
  from_a: Route,
  from_b: Route,
  journal: Journal,
  // Whether a FIN that was to cross was let go without the other.
  gave_up: Bool = false,
  // The end of the pause after the last chunk that brought new data nearer to being delivered.
  // `give_up_at` counts from here.
  data_moved_until: Duration = 0s,
}
  claim has_heard(@referee, :a, @from_a, @from_b) and has_heard(@referee, :b, @from_b, @from_a)

  // Both directions are paced as the scenario says, and FINs that are to cross are released just
  // when both sides have sent one, or the relay has given up.
  claim @from_a.pacer.pace == @referee.scenario.pace(:a)
    and @from_b.pacer.pace == @referee.scenario.pace(:b)
  claim if @referee.verdict is none {
    @from_b.pacer.keeps_fins == @from_a.pacer.keeps_fins
      and @from_a.pacer.keeps_fins
        == (@referee.scenario.crossing is not none
          and not @gave_up
          and not (has_kind(@from_a.as_sent.frames, :fin)
            and has_kind(@from_b.as_sent.frames, :fin)))
  }

  // The relay only keeps FINs, or gives up on them, if they're to cross.
  claim if @from_a.pacer.keeps_fins or @from_b.pacer.keeps_fins or @gave_up {
    @referee.scenario.crossing is not none
  }

  // Nothing else gives up, or forgets that the relay did.
  claim every method except [route, give_up_if_due] { @gave_up == old @gave_up }

pub fn Session.new(scenario: Scenario, delay: Duration, hold_time: Delay) -> Session {
  claim result.referee.scenario == scenario and result.verdict() is none and not result.gave_up
  claim every side: Side {
    result.route(side).pacer.delay == delay and result.route(side).pacer.hold_time == hold_time
  }

  Session {
    referee: Referee.new(scenario),
    from_a: Route.new(scenario.pace(:a), delay, hold_time, scenario.crosses_fins()),
    from_b: Route.new(scenario.pace(:b), delay, hold_time, scenario.crosses_fins()),
    journal: Journal.new(scenario, Transcript.new()),
  }
}

pub fn Session.verdict(self) -> Verdict? { @referee.verdict }

// Takes bytes that a side wrote to its standard output.
pub fn Session.receive(edit self, side: Side, bytes: [u8], now: Duration) {
  claim @written(side) == (old self).written(side) + bytes
  claim @written(side.peer()) == (old self).written(side.peer()) and @has_same_handed(old self)

  // A frame's wait is counted from when it was read.
  claim before Pacer.add(_, _, _, read_at, _) { read_at == now }

  // The run goes on if the side has kept the protocol. Otherwise it's that side that fails.
  claim if (old self).verdict() is none {
    if keeps_protocol(@referee.scenario, side, @view(side)) and not is_garbled(@written(side)) {
      @verdict() is none
    } else {
      blames(@verdict(), side)
    }
  } else {
    @verdict() == (old self).verdict()
  }

  completed = @route(side).receive(bytes, now)
  judge_sent(edit @referee, edit @journal, side, completed, now)
  prove if old @referee.verdict is none and @referee.verdict is not none {
    not keeps_protocol(@referee.scenario, side, @view(side))
  }

  prove if @referee.verdict is none {
    @referee.view(:a).wrote == @from_a.as_sent.frames
      and @referee.view(:b).wrote == @from_b.as_sent.frames
  }

  proof has_kind_later((old @from_a).as_sent.frames, @from_a.as_sent.frames, :fin)
  proof has_kind_later((old @from_b).as_sent.frames, @from_b.as_sent.frames, :fin)
  if @referee.have_both_sent_fin() {
    @from_a.release_fins()
    @from_b.release_fins()
  }

  if @route(side).as_sent.unknown_type() is some(code) { @blame(side, :unknown_type(code), now) }
}

pub fn Session.receive_error_output(edit self, side: Side, bytes: [u8]) {
  @journal.wrote_error(side, bytes)
}

// The chunk of the writer's bytes that should go to its peer now. It's empty if none is due.
pub fn Session.due_chunk(self, writer: Side, now: Duration) -> [u8] {
  @route(writer).due_chunk(now)
}

// Whether that chunk would make the peer's final acknowledgment due.
pub fn Session.is_last_chunk_due(self, writer: Side, now: Duration) -> Bool {
  @referee.is_ended_by(writer, @route(writer).due_frames(now))
}

// Notes that the peer was handed this many bytes of the chunk that `due_chunk` returned.
pub fn Session.deliver(edit self, writer: Side, size: Size, now: Duration) {
  proved require 0 < size <= @due_chunk(writer, now).size

  claim @handed(writer.peer())
    == (old self).handed(writer.peer()) + (old self).due_chunk(writer, now)[..size]
  claim @handed(writer) == (old self).handed(writer) and @has_same_written(old self)

  // A split's wait is counted from when the bytes before it were handed over.
  claim before Pacer.advance(_, _, handed_at) { handed_at == now }

  // Nobody is blamed for a delivery.
  claim @verdict() == (old self).verdict()

  completed = @route(writer).deliver(size, now)
  proof part_is_kept((old self).route(writer).as_delivered, @route(writer).as_delivered)
  if @referee.has_undelivered_data(writer) {
    @data_moved_until = max(@data_moved_until, @route(writer).pacer.next_chunk_at)
  }

  @journal.handed_over(writer, size, now)
  judge_delivered(edit @referee, edit @journal, writer, completed, now)
  @referee.observe(:delivered_part(writer, @route(writer).as_delivered.part_end()))
  if @route(writer).pacer.split_wait() is some(time) { @journal.split(writer, time, now) }
}

// When the writer's next chunk is due, or none if that depends on something other than time.
pub fn Session.next_due(self, writer: Side) -> Duration? {
  claim every now: Duration {
    not @due_chunk(writer, now).is_empty() == (result is some(due) and due <= now)
  }

  // While the peer takes input, every whole frame comes due, unless a FIN is kept for the
  // peer's, and the relay hasn't given up on that.
  claim if result is none and @verdict() is none and @route(writer).is_open {
    @handed(writer.peer()) + rest_of(@written(writer)) == @written(writer)
      or @referee.scenario.crossing is not none
        and has_kind(@view(writer).wrote, :fin)
        and not has_kind(@view(writer.peer()).wrote, :fin)
        and not @gave_up
  }

  @route(writer).next_due()
}

// Whether to stop reading from the writer.
pub fn Session.should_pause(self, writer: Side) -> Bool {
  // After the handshake, nothing more is read that could put off the end of the peer's input.
  claim if @verdict() is none and @route(writer).is_open and @have_both_got_final_ack() {
    result or @should_close_input(writer.peer())
  }

  // Only frames that are waiting can hold a writer up.
  claim if result { @route(writer).is_open and not @route(writer).is_caught_up() }

  route = @route(writer)
  route.is_backed_up()
    or @referee.is_handshake_over() and route.is_open and not route.is_caught_up()
}

pub fn Session.backlog(self, writer: Side) -> Int { @route(writer).backlog() }

pub fn Session.takes_input(self, side: Side) -> Bool { @route(side.peer()).is_open }

// Whether it's time to close a side's input, which tells one that lingers that it may exit.
pub fn Session.should_close_input(self, side: Side) -> Bool {
  // That never cuts off a whole frame or a handshake, and is never put off once both are complete.
  claim if @verdict() is none {
    result
      == (@route(side.peer()).is_open
        and @handed(side) + rest_of(@written(side.peer())) == @written(side.peer())
        and @have_both_got_final_ack())
  }

  @route(side.peer()).is_caught_up() and @referee.is_handshake_over()
}

pub fn Session.note_input_closed(edit self, side: Side, now: Duration) {
  claim @has_same_written(old self) and @has_same_handed(old self)
  claim @verdict() == (old self).verdict()
  claim not @should_close_input(side)
  claim @should_close_input(side.peer()) == (old self).should_close_input(side.peer())

  @route(side.peer()).close()
  @journal.input_closed(side, now)
}

// Nothing more is handed to the side. What it wrote may still be on its way, so the exit is only
// judged by `judge_exit`.
pub fn Session.note_exit(edit self, side: Side, exit: Exit, now: Duration) {
  claim @has_same_written(old self) and @has_same_handed(old self)
  claim @verdict() == (old self).verdict() and not @takes_input(side)

  @route(side.peer()).close()
  @journal.exited(side, exit, now)
}

// Whether the side's final acknowledgment, or the rest of a frame, has yet to come.
pub fn Session.owes_output(self, side: Side) -> Bool {
  claim if @verdict() is none {
    result == (not has_kind(@view(side).wrote, :fin_ack) or rest_of(@written(side)).size > 0)
  }

  not @referee.has_given_final_ack(side) or not @route(side).as_sent.rest.is_empty()
}

pub fn Session.judge_exit(edit self, side: Side, exit: Exit, now: Duration) {
  require not @takes_input(side)
  claim @has_same_written(old self) and @has_same_handed(old self)

  // A side that has closed may exit with 0 after a whole frame, and the run passes once both have.
  claim if (old self).verdict() is none {
    if not may_exit(@view(side), exit) or rest_of(@written(side)).size > 0 {
      blames(@verdict(), side)
    } else if (old self).view(side.peer()).has_exited {
      @verdict() is some(:passed)
    } else {
      @verdict() is none and @view(side).has_exited
    }
  } else {
    @verdict() == (old self).verdict()
  }

  unparsed = @route(side).as_sent.rest.size

  // A crash explains a partial frame, so it's the better thing to report.
  if exit is :code(0) and unparsed > 0 { @blame(side, :partial_frame(unparsed), now) }
  judge(edit @referee, edit @journal, :exited(side, exit), now)
}

pub fn Session.blame(edit self, side: Side, fault: Fault, now: Duration) {
  claim @verdict() == ((old self).verdict() else :failed(side, fault))

  judge(edit @referee, edit @journal, :broke(side, fault), now)
}

pub fn Session.time_out(edit self, now: Duration) {
  claim @verdict() == ((old self).verdict() else :timed_out)

  judge(edit @referee, edit @journal, :timed_out, now)
}

pub fn Session.shortfall(self) -> Shortfall? {
  claim (result is some(:fins_not_crossed)) == (@gave_up and @unused_lines().is_empty())
  claim (result is some(:unused_lines(_))) == not @unused_lines().is_empty()
  claim if result is some(:unused_lines(lines)) { lines == @unused_lines() }

  // A FIN that was let go is never passed over in silence.
  claim not @gave_up or result is not none

  unused = @unused_lines()
  if not unused.is_empty() { return :unused_lines(unused) }
  if @gave_up { :fins_not_crossed } else { none }
}

// The lines of the holds and splits that no frame has used, and of a `fins cross` that the relay
// gave up on, rising.
fn Session.unused_lines(self) -> List<Int> {
  claim result.is_sorted()
  claim every line: Int {
    result.has(line)
      == (@has_unused(:a, line)
        or @has_unused(:b, line)
        or @gave_up and @referee.scenario.crossing is some(:line(number)) and number == line)
  }

  var lines = @from_a.tracker.unused_lines() + @from_b.tracker.unused_lines()
  if @gave_up and @referee.scenario.crossing is some(:line(line)) { lines.push(line) }
  lines.sorted()
}

spec fn Session.has_unused(self, side: Side, line: Int) -> Bool {
  any wait in @referee.scenario.pace(side).waits {
    wait.line == line and not is_used(wait, @view(side).wrote)
  }
}

pub fn Session.render_transcript(self) -> Text {
  @journal.render(Side.all.map(side => @standing_of(side)))
}

fn Session.standing_of(self, side: Side) -> Standing {
  Standing {
    side,
    state: @referee.state_of(side),
    duty: if @verdict() is some(:timed_out) { @referee.duty_of(side) } else { none },
    unparsed: @route(side).as_sent.rest,
  }
}

fn Session.route(self, writer: Side) -> edit Route {
  match writer {
    :a => @from_a
    :b => @from_b
  }
}

// Records the frames that a side has just written, and shows them to the referee.
fn judge_sent(
  edit referee: Referee,
  edit journal: Journal,
  side: Side,
  completed: [(Frame, Fate)],
  now: Duration,
) {
  spec before = (old referee).view(side)
  spec after = View { ..before, wrote: before.wrote + completed.map(((frame, _)) => frame) }
  claim referee.scenario == old referee.scenario
  claim if old referee.verdict is not none {
    identical(referee, old referee)
  } else if keeps_protocol(referee.scenario, side, after) {
    referee.verdict is none
      and referee.view(side) == after
      and referee.view(side.peer()) == (old referee).view(side.peer())
  } else {
    blames(referee.verdict, side) and referee.view(side).part_end == before.part_end
  }

  for at, (frame, fate) in completed {
    invariant referee.scenario == old referee.scenario
    invariant referee.view(side).part_end == before.part_end
    invariant if old referee.verdict is not none {
      identical(referee, old referee)
    } else if referee.verdict is none {
      referee.view(side) == View { ..before, wrote: after.wrote[..before.wrote.size + at] }
        and referee.view(side.peer()) == (old referee).view(side.peer())
    } else {
      blames(referee.verdict, side) and not keeps_protocol(referee.scenario, side, after)
    }

    prove after.wrote[before.wrote.size + at] == frame
    journal.sent(side, frame, fate, now)
    judge(edit referee, edit journal, :sent(side, frame), now)
  }
}

// The same, for the writer's frames that its peer has just been handed.
fn judge_delivered(
  edit referee: Referee,
  edit journal: Journal,
  writer: Side,
  completed: [Frame],
  now: Duration,
) {
  proved require if referee.verdict is none {
    (referee.view(writer.peer()).got + completed).is_prefix_of(referee.view(writer).wrote)
  }

  spec before = (old referee).view(writer.peer())
  claim referee.scenario == old referee.scenario
  claim if old referee.verdict is not none {
    identical(referee, old referee)
  } else {
    referee.verdict is none
      and referee.view(writer) == (old referee).view(writer)
      and referee.view(writer.peer()) == View { ..before, got: before.got + completed }
  }

  for at, frame in completed {
    invariant if old referee.verdict is not none {
      identical(referee, old referee)
    } else {
      referee.verdict is none
        and referee.view(writer) == (old referee).view(writer)
        and referee.view(writer.peer()) == View { ..before, got: before.got + completed[..at] }
    }

    journal.delivered(writer, frame, now)
    judge(edit referee, edit journal, :delivered(writer, frame), now)
  }
}

// Shows the referee an event, and writes down what came of it.
fn judge(edit referee: Referee, edit journal: Journal, event: Event, now: Duration) {
  proved require referee.can_happen(event)

  if referee.verdict is not none { return }
  before = Side.all.map(side => referee.state_of(side))
  referee.observe(event)
  for side in Side.all {
    state = referee.state_of(side)
    if state != before[Int(side)] { journal.entered(side, state, now) }
  }

  if referee.verdict is some(verdict) { journal.judged(verdict, now) }
}
