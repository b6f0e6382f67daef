// Runs a pair of implementations as processes, and carries bytes between them through a session.
import children { Children }
import exec
import logging
import tasks
import ./implementation { Implementation }
import ./scenario { Scenario, Side }
import ./session { Session }
import ./verdict { Verdict }

pub data Timing { delay: Duration, hold: Duration, timeout: Duration }
pub data Report { verdict: Verdict, transcript: Text }

type Runner {
  session: Session,
  // With no room to queue, a chunk is only taken once the one before it is in the pipe.
  processes: Children<Side> = Children<Side>.new(0),
  began: MonotonicTime,
  // The sides whose input can't take a chunk until it's reported as writable.
  blocked: Set<Side> = Set(),
}

pub fn run(a: Implementation, b: Implementation, scenario: Scenario, timing: Timing) -> Report {
  session = Session.new(scenario, timing.delay, timing.hold)
  var runner = Runner { session, began: Clock.monotonic() }
  runner.add(:a, a.start(scenario.arguments(:a)))
  runner.add(:b, b.start(scenario.arguments(:b)))
  fields: List<(LogLine, LogLine)> = [
    ("a", "{a.name}"),
    ("b", "{b.name}"),
    ("scenario", "{scenario.label()}"),
  ]
  verdict = with Log = logging.ExtraFields { fields } {
    reached = runner.relay(timing.timeout)
    result = if reached.is_pass() { "pass" } else { "fail" }
    logging.info("verdict", [("result", "{result}"), ("reason", "{reached.describe()}")])
    reached
  }

  runner.processes.stop_all()

  heading = """
    Scenario: {scenario.label()}, with --delay {timing.delay} --hold {timing.hold} --timeout {timing.timeout}
    Side a:   {a.name}, run as {a.command_line(scenario.arguments(:a))}
    Side b:   {b.name}, run as {b.command_line(scenario.arguments(:b))}
    Verdict:  {verdict.describe()}
    """
  Report { verdict, transcript: "{heading}\n\n{runner.session.render_transcript()}" }
}

fn Runner.now(self) -> Duration { Clock.monotonic() - @began }

fn Runner.add(edit self, side: Side, take started: exec.StartResult) {
  if not @processes.add(side, started) { panic("each side is only started once") }
}

fn Runner.relay(edit self, timeout: Duration) -> Verdict {
  loop {
    if @now() >= timeout { @session.time_out(@now()) }
    if @session.verdict() is some(verdict) { return verdict }
    for side in Side.all { @feed(side) }
    for side in Side.all { @processes.pause(side, :output, @session.is_backed_up(side)) }

    // A time that has passed still lets `wait` poll once.
    time_left = max(@next_wake(timeout) - @now(), 0s)
    tasks.limit_waits(time_left, () => @processes.wait())
    while @processes.next() is some(event) { @handle(event) }
  }
}

// Hands a side the chunk that's due to it, if there is one.
fn Runner.feed(edit self, side: Side) {
  now = @now()
  chunk = @session.due_chunk(side.peer(), now)
  size = chunk.size
  if size > 0 and not @blocked.has(side) {
    match @processes.send(side, chunk) {
      :queued => @session.deliver(side.peer(), size, now)
      :full => @blocked.add(side)
      :closed => @session.note_input_closed(side, now)
    }
  }

  if @session.should_close_input(side) {
    @processes.close(side)
    @session.note_input_closed(side, now)
  }
}

fn Runner.next_wake(self, timeout: Duration) -> Duration {
  var wake = timeout
  for side in Side.all {
    if not @blocked.has(side) and @session.next_due(side.peer()) is some(due) {
      wake = min(wake, due)
    }
  }

  wake
}

fn Runner.handle(edit self, event: children.Event<Side>) {
  match event {
    :output(side, bytes) => @session.receive(side, bytes, @now())
    :error(side, bytes) => @session.receive_error_output(side, bytes)
    :writable(side) => @blocked.swap_remove(side)
    :exited(side, result) => @handle_exit(side, result.status)
  }
}

fn Runner.handle_exit(edit self, side: Side, status: exec.ExitStatus) {
  now = @now()
  match status {
    :exited(code) => @session.note_exit(side, :code(code), now)
    :killed(signal) => @session.note_exit(side, :signal(signal), now)
    :not_runnable => @session.blame(side, :not_started("it isn't a program"), now)
    :failed(cause) => @session.blame(side, :not_started("{cause}"), now)
    :needs_terminal => @session.blame(side, :used_terminal, now)
    :timed_out | :too_large | :canceled =>
      panic("a child has no limits, and is only stopped after the verdict")
  }
}
