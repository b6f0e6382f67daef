// Runs a pair of implementations as processes, and carries bytes between them through a session.
part catching_up

import exec
import logging
import net
import tasks
import ./implementation { Implementation }
import ./journal
import ./keeper { Ending }
import ./pacing { Delay, Timing }
import ./scenario { Scenario, Side }
import ./session { Session }
import ./side_process { SideProcess, Source, usual_read, whole_pipe }
import ./verdict { Shortfall, Verdict }

pub data Report { verdict: Verdict, shortfall: Shortfall?, transcript: Text }

// How soon to try again an input whose pipe was full.
const retry_pause = 1ms

// How long to leave a side's output unread after bytes that can't be delivered. No waiting frames
// hold such a side up, and one that spins would take the core that all the runs share.
const discard_pause = 100ms

type Runner {
  session: Session,
  began: MonotonicTime,
  hold: Delay,
  a: SideState = SideState {},
  b: SideState = SideState {},
}

// All that the runner keeps about one side. Times are measured from the start of the run.
type SideState {
  // It's none if the side couldn't be started.
  process: SideProcess? = none,
  // The pipe to its standard input, until that's closed.
  input: net.Conn? = none,
  // Whether that pipe had no room for the chunk that's due.
  is_blocked: Bool = false,
  // When its output may next be read.
  read_from: Duration = 0s,
  // When its time to catch up ends, once that has begun.
  catch_up_ends: Duration? = none,
  // If it has exited with 0 and has yet to be judged for it, since when its output has been silent.
  silent_from: Duration? = none,
}

fn SideState.is_leaving(self) -> Bool { @silent_from is not none }

pub fn run(a: Implementation, b: Implementation, scenario: Scenario, timing: Timing) -> Report {
  claim Runner.relay(_, scenario.time_limit(timing.timeout)) returned result.verdict
  claim any Session.shortfall(_) returned found { found == result.shortfall }
  claim before Session.new(played, delay, hold) {
    played == scenario and delay == timing.delay and hold == timing.hold
  }

  // Only `feed` writes to a process, and only these tell the session what a process did.
  claim never uses Net.write_some except [Runner.feed]
  claim never uses Session.deliver except [Runner.feed]
  claim never uses Runner.feed except [Runner.serve]
  claim never uses Session.receive except [Runner.read_output]
  claim never uses Session.note_exit except [Runner.note_ending]
  claim never uses Session.judge_exit except [Runner.note_ending, Runner.settle_exit]
  claim never uses Session.blame except [Runner.note_ending, Session.receive, Session.judge_exit]

  session = Session.new(scenario, timing.delay, timing.hold)
  var runner = Runner { session, began: Clock.monotonic(), hold: timing.hold }
  runner.start(:a, a.words(scenario.arguments(:a)), timing.timeout)
  runner.start(:b, b.words(scenario.arguments(:b)), timing.timeout)
  fields: List<(LogLine, LogLine)> = [
    ("a", "{a.name}"),
    ("b", "{b.name}"),
    ("scenario", "{scenario.name}"),
  ]
  verdict = with Log = logging.ExtraFields { fields } {
    reached = runner.relay(scenario.time_limit(timing.timeout))
    journal.log_verdict(reached)
    reached
  }

  for side in Side.all {
    if edit runner.state(side).process is some(process) { process.stop() }
  }

  heading = journal.heading(a, b, scenario, timing, verdict)
  Report {
    verdict,
    shortfall: runner.session.shortfall(),
    transcript: "{heading}{runner.session.render_transcript()}",
  }
}

fn Runner.now(self) -> Duration { Clock.monotonic() - @began }

fn Runner.state(self, side: Side) -> edit SideState {
  match side {
    :a => @a
    :b => @b
  }
}

// A side that can't be started is blamed at once, ahead of anything that its peer does.
fn Runner.start(edit self, side: Side, words: [Text], timeout: Duration) {
  (read_end, write_end) = match Exec.pipe() {
    :ok(near, far) => (near, far)
    :failed(cause) => return @note_ending(side, keeper.ending_of(:failed(cause)))
  }

  @state(side).input = write_end
  var process = SideProcess.start(words, read_end) catch ending {
    return @note_ending(side, ending)
  }

  has_started = process.await_start(timeout - @now())
  @state(side).process = process
  if not has_started { @read_ending(side) }
}

fn Runner.relay(edit self, timeout: Duration) -> Verdict {
  claim @session.verdict() == result
  claim before Session.time_out(_, now) { now >= timeout }

  loop {
    now = @now()
    if now >= timeout + @session.extra_time() { @session.time_out(now) }
    if @session.verdict() is some(verdict) {
      // What a side said before its fault is in the pipe by now, but may not have been read.
      @read_error(:a, whole_pipe)
      @read_error(:b, whole_pipe)
      return verdict
    }

    // Either delivery may end the handshake, so both come before either input is closed.
    @serve(:a)
    @serve(:b)
    if @session.verdict() is not none { continue }
    @session.give_up_if_due(:a, now)
    @session.give_up_if_due(:b, now)
    @close_if_due(:a)
    @close_if_due(:b)
    for (side, source) in @wait(now, timeout + @session.extra_time()) { @read(side, source) }
    @settle_exit(:a)
    @settle_exit(:b)
  }
}

// Waits until a process does something, or the relay has something to do. Returns the sources
// that are worth reading.
fn Runner.wait(self, now: Duration, timeout: Duration) -> List<(Side, Source)> {
  // No side is left waiting for an end of input that's already due.
  proved require every side: Side { not @session.should_close_input(side) }

  var watched = List<(Side, Source)>(), streams = List<net.ConnId>()
  for side in Side.all {
    process = @state(side).process else continue
    is_paused = @is_held_up(side, now) or now < @state(side).read_from
    for source in Source.all {
      if source is :output and is_paused { continue }
      streams.push(process.stream(source) else continue)
      watched.push((side, source))
    }
  }

  // If the time has already passed, none of them is looked at.
  time_left = max(@next_wake(now, timeout) - @now(), 0s)
  :ready(found) =
    tasks.limit_waits(time_left, () => Net.wait_for_any(streams, [])) else return watched

  found.map(at => watched[at])
}

// Hands a side the chunk that's due to it, or as much of that as its input has room for.
fn Runner.feed(edit self, side: Side, now: Duration) {
  // Nothing counts as handed over until the system has taken it for the process's input.
  claim before Session.deliver(_, _, size, _) { last Net.write_some(_, _) returned :sent(size) }

  // A side is only given up on once it has really closed its input.
  claim before Session.note_input_closed(_, closed, _) {
    closed == side and last Net.write_some(_, _) returned :closed
  }

  // What the session counts as handed over is just what the process's input took.
  claim Net.write_some.calls.size <= 1
  claim before Net.write_some(pipe, _) {
    (old self).state(side).input is some(own) and identical(pipe, own)
  }

  claim every Net.write_some(_, bytes) returned answer {
    @session.handed(side)
      == (old @session).handed(side) + bytes[..if answer is :sent(size) { size } else { 0 }]
  }

  claim Net.write_some called or @session.handed(side) == (old @session).handed(side)
  claim @session.handed(side.peer()) == (old @session).handed(side.peer())
  claim @session.has_same_written(old @session) and @session.verdict() == (old @session).verdict()

  @state(side).is_blocked = false
  chunk = @session.due_chunk(side.peer(), now)
  if not chunk.is_empty() and @state(side).input is some(input) {
    match Net.write_some(input, chunk) {
      :sent(0) => @state(side).is_blocked = true
      :sent(size) => @session.deliver(side.peer(), size, now)
      :closed => @session.note_input_closed(side, now)
      :secured => panic("a pipe has no TLS")
    }
  }
}

fn Runner.close_if_due(edit self, side: Side) {
  claim Session.note_input_closed called == (old @session).should_close_input(side)
  claim not @session.should_close_input(side)
  claim @session.should_close_input(side.peer()) == (old @session).should_close_input(side.peer())

  if not @session.should_close_input(side) { return }
  @state(side).input = none  // Dropping it closes it.
  @session.note_input_closed(side, @now())
}

fn Runner.next_wake(self, now: Duration, timeout: Duration) -> Duration {
  // The relay never sleeps past the timeout, the end of a pause, a chunk that a side could take,
  // the time to let a FIN go, or the end of a silence.
  claim result <= timeout
  claim every side: Side {
    @state(side).read_from <= now or result <= @state(side).read_from
  }

  claim every side: Side {
    if @session.next_due(side.peer()) is some(due) {
      result
        <= max(if @state(side).is_blocked { now + retry_pause } else { due }, @caught_up_at(side))
    }
  }

  claim every side: Side {
    if @session.give_up_at(side) is some(due) { result <= due }
  }

  claim every side: Side {
    if @silence_ends(side) is some(due) { result <= due }
  }

  var wake = timeout
  for side in Side.all {
    if @state(side).read_from > now { wake = min(wake, @state(side).read_from) }
    if @session.give_up_at(side) is some(due) { wake = min(wake, due) }
    if @silence_ends(side) is some(due) { wake = min(wake, due) }
    if @next_serving(side, now) is some(due) { wake = min(wake, due) }
  }

  wake
}

fn Runner.read(edit self, side: Side, source: Source) {
  match source {
    :output => _ = @read_output(side, usual_read)
    :report => @read_ending(side)
    :error => {
      @read_error(side, usual_read)

      // A keeper that's killed leaves no report, and the end of this stream is the sign of that.
      @read_ending(side)
    }
  }
}

fn Runner.read_ending(edit self, side: Side) {
  edit process = @state(side).process else return
  ending = process.read_ending() else return

  _ = @read_output(side, whole_pipe)  // The pipe may still hold the last that it wrote.
  @note_ending(side, ending)
  @settle_exit(side)
}

// Returns whether there was any.
fn Runner.read_output(edit self, side: Side, max_bytes: Size) -> Bool {
  // What the session counts as written is just what was read from the process's standard output.
  claim SideProcess.read.calls.size <= 1
  claim every SideProcess.read(_, source, _) returned bytes {
    source is :output and @session.written(side) == (old @session).written(side) + bytes
  }

  claim SideProcess.read called or @session.written(side) == (old @session).written(side)
  claim @session.written(side.peer()) == (old @session).written(side.peer())
  claim @session.has_same_handed(old @session)

  // A fault names the side whose output it was.
  claim if (old @session).verdict() is none and @session.verdict() is some(:failed(blamed, _)) {
    blamed == side
  }

  edit process = @state(side).process else return false
  bytes = process.read(:output, max_bytes)
  if bytes.is_empty() { return false }
  @session.receive(side, bytes, @now())
  if @state(side).is_leaving() { @state(side).silent_from = @now() }
  if not @session.takes_input(side.peer()) { @state(side).read_from = @now() + discard_pause }
  true
}

fn Runner.read_error(edit self, side: Side, max_bytes: Size) {
  edit process = @state(side).process else return
  bytes = process.read(:error, max_bytes)
  if not bytes.is_empty() { @session.receive_error_output(side, bytes) }
}

fn Runner.note_ending(edit self, side: Side, ending: Ending) {
  claim (ending is :exited(:code(0))) == Session.note_exit(_, side, :code(0), _) called

  // A clean exit is left to `settle_exit`, and any other ending ends the run.
  claim @state(side).is_leaving()
    == ((old self).state(side).is_leaving() or ending is :exited(:code(0)))
  claim Session.judge_exit(_, _, :code(0), _) never called
  claim ending is :exited(:code(0)) or @session.verdict() is not none
  claim @session.has_same_written(old @session) and @session.has_same_handed(old @session)

  // A fault names the side whose ending it was.
  claim if (old @session).verdict() is none and @session.verdict() is some(:failed(blamed, _)) {
    blamed == side
  }

  now = @now()
  match ending {
    :exited(exit) => {
      @session.note_exit(side, exit, now)
      if exit is :code(0) {
        @state(side).silent_from = now
      } else {
        @session.judge_exit(side, exit, now)
      }
    }
    :not_started(reason) => @session.blame(side, :not_started(reason), now)
    :used_terminal => @session.blame(side, :used_terminal, now)
  }
}

// Judges a side that has exited with 0, unless what it wrote may still be coming through a filter.
fn Runner.settle_exit(edit self, side: Side) {
  claim before Session.judge_exit(_, judged, _, _) {
    judged == side and (old self).state(side).is_leaving()
  }

  if not @state(side).is_leaving() { return }
  has_gone_silent = @check_silence(side)
  is_awaited = @session.owes_output(side) and not has_gone_silent
  edit process = @state(side).process else panic("a side that has exited was started")
  if is_awaited and process.stream(:output) is not none { return }

  process.kill()
  @state(side).silent_from = none
  @session.judge_exit(side, :code(0), @now())
}

// Returns whether the side's output has been silent for the hold time. Output that was left unread
// isn't silence, so this ends with one more read.
fn Runner.check_silence(edit self, side: Side) -> Bool {
  @silence_ends(side) is some(due) and due <= @now() and not @read_output(side, usual_read)
}

// When to stop waiting for the output of a side that has exited, if no more comes. It's none while
// that side is held up.
fn Runner.silence_ends(self, side: Side) -> Duration? {
  silent_from = try @state(side).silent_from
  if @session.should_pause(side) { none } else { max(silent_from + @hold, @state(side).read_from) }
}
