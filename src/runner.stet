// Runs a pair of implementations as processes, and carries bytes between them through a session.
import children { Children }
import exec
import logging
import net
import tasks
import ./implementation { Implementation }
import ./scenario { Scenario, Side }
import ./session { Session }
import ./verdict { Verdict }

pub data Timing { delay: Duration, hold: Duration, timeout: Duration }
pub data Report { verdict: Verdict, transcript: Text }

type Runner {
  session: Session,
  // With no room to queue, a chunk is only taken once the one before it is in the pipe.
  processes: Children<Side> = Children<Side>.new(0),
  began: MonotonicTime,
  // The sides whose input can't take a chunk until it's reported as writable.
  blocked: Set<Side> = Set(),
}

pub fn run(a: Implementation, b: Implementation, scenario: Scenario, timing: Timing) -> Report {
  claim Runner.relay(_, timing.timeout) returned result.verdict
  claim before Session.new(played, delay, hold) {
    played == scenario and delay == timing.delay and hold == timing.hold
  }

  // Only `feed` writes to a process, and only `handle` tells the session what a process did.
  claim never uses Children.send except [Runner.feed]
  claim never uses Session.deliver except [Runner.feed]
  claim never uses Session.receive except [Runner.handle]
  claim never uses Session.note_exit except [Runner.handle]
  claim never uses Session.blame except [Runner.handle]

  session = Session.new(scenario, timing.delay, timing.hold)
  var runner = Runner { session, began: Clock.monotonic() }
  runner.add(:a, a.start(scenario.arguments(:a)))
  runner.add(:b, b.start(scenario.arguments(:b)))
  fields: List<(LogLine, LogLine)> = [
    ("a", "{a.name}"),
    ("b", "{b.name}"),
    ("scenario", "{scenario.label()}"),
  ]
  verdict = with Log = logging.ExtraFields { fields } {
    reached = runner.relay(timing.timeout)
    result = if reached.is_pass() { "pass" } else { "fail" }
    logging.info("verdict", [("result", "{result}"), ("reason", "{reached.describe()}")])
    reached
  }

  runner.processes.stop_all()

  heading = """
    Scenario: {scenario.label()}, with --delay {timing.delay} --hold {timing.hold} --timeout {timing.timeout}
    Side a:   {a.name}, run as {a.command_line(scenario.arguments(:a))}
    Side b:   {b.name}, run as {b.command_line(scenario.arguments(:b))}
    Verdict:  {verdict.describe()}
    """
  Report { verdict, transcript: "{heading}\n\n{runner.session.render_transcript()}" }
}

fn Runner.now(self) -> Duration { Clock.monotonic() - @began }

fn Runner.add(edit self, side: Side, take started: exec.StartResult) {
  if not @processes.add(side, started) { panic("each side is only started once") }
}

fn Runner.relay(edit self, timeout: Duration) -> Verdict {
  claim @session.verdict() == result
  claim before Session.time_out(_, now) { now >= timeout }

  loop {
    now = @now()
    if now >= timeout { @session.time_out(now) }
    if @session.verdict() is some(verdict) { return verdict }
    for side in Side.all { @feed(side) }
    for side in Side.all { @processes.pause(side, :output, @session.is_backed_up(side)) }

    // A time that has passed still lets `wait` poll once.
    time_left = max(@next_wake(timeout) - @now(), 0s)
    tasks.limit_waits(time_left, () => @processes.wait())
    while @processes.next() is some(event) { @handle(event) }
  }
}

// Hands a side the chunk that's due to it, if there is one.
fn Runner.feed(edit self, side: Side) {
  // Nothing counts as handed over until the system has taken it for the process's input.
  claim before Session.deliver(_, _, size, _) { last Net.write_some(_, _) returned :sent(size) }

  // What the session counts as handed over is just what the process's input took.
  claim Children<Side>.send.calls.size <= 1
  claim every Children<Side>.send(_, to, bytes) returned sent {
    to == side
      and (sent is not :queued or @session.handed(side) == (old @session).handed(side) + bytes)
  }

  claim Children<Side>.send returned :queued or @session.handed(side) == (old @session).handed(side)
  claim @session.handed(side.peer()) == (old @session).handed(side.peer())
  claim @session.has_same_written(old @session) and @session.verdict() == (old @session).verdict()

  now = @now()
  chunk = @session.due_chunk(side.peer(), now)
  size = chunk.size
  if size > 0 and not @blocked.has(side) {
    match @processes.send(side, chunk) {
      :queued => @session.deliver(side.peer(), size, now)
      :full => @blocked.add(side)
      :closed => @session.note_input_closed(side, now)
    }
  }

  if @session.should_close_input(side) {
    @processes.close(side)
    @session.note_input_closed(side, now)
  }
}

fn Runner.next_wake(self, timeout: Duration) -> Duration {
  // The relay never sleeps past the timeout, or past a chunk that a side could take.
  claim result <= timeout
  claim every side: Side {
    if not @blocked.has(side) and @session.next_due(side.peer()) is some(due) { result <= due }
  }

  var wake = timeout
  for side in Side.all {
    if not @blocked.has(side) and @session.next_due(side.peer()) is some(due) {
      wake = min(wake, due)
    }
  }

  wake
}

fn Runner.handle(edit self, event: children.Event<Side>) {
  // What the session counts as written is just what the process wrote to its standard output.
  claim if event is :output(side, bytes) {
    @session.written(side) == (old @session).written(side) + bytes
      and @session.written(side.peer()) == (old @session).written(side.peer())
  } else {
    @session.has_same_written(old @session)
  }

  claim @session.has_same_handed(old @session)

  // A fault names the side whose output or exit it was.
  claim if (old @session).verdict() is none and @session.verdict() is some(:failed(blamed, _)) {
    event is :output(side, _) | :exited(side, _) and side == blamed
  }

  match event {
    :output(side, bytes) => @session.receive(side, bytes, @now())
    :error(side, bytes) => @session.receive_error_output(side, bytes)
    :writable(side) => @blocked.swap_remove(side)
    :exited(side, result) => @handle_exit(side, result.status)
  }
}

fn Runner.handle_exit(edit self, side: Side, status: exec.ExitStatus) {
  // A clean exit is reported as one, and nothing else is.
  claim (status is :exited(0)) == Session.note_exit(_, side, :code(0), _) called

  now = @now()
  match status {
    :exited(code) => @session.note_exit(side, :code(code), now)
    :killed(signal) => @session.note_exit(side, :signal(signal), now)
    :not_runnable => @session.blame(side, :not_started("it isn't a program"), now)
    :failed(cause) => @session.blame(side, :not_started("{cause}"), now)
    :needs_terminal => @session.blame(side, :used_terminal, now)
    :timed_out | :too_large | :canceled =>
      panic("a child has no limits, and is only stopped after the verdict")
  }
}
