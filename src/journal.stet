// Words what happens in a run, for its transcript and the log. It decides nothing.
import logging
import ./frames { Frame }
import ./implementation { Implementation }
import ./pacing { Timing }
import ./referee { Duty, State }
import ./route { Fate }
import ./scenario { Scenario, Side }
import ./transcript { Transcript, describe_bytes, describe_frame }
import ./verdict { Exit, Verdict }

pub type Journal {
  transcript: Transcript,
  // Whether a scenario file asked for FINs to cross. A long transcript only keeps a file's waits.
  has_crossing_line: Bool,
}

// Where a side had got to when the run ended. It only has a `duty` if the run timed out.
pub data Standing { side: Side, state: State, duty: Duty?, unparsed: List<u8> }

pub fn Journal.new(scenario: Scenario, take transcript: Transcript) -> Journal {
  Journal { transcript, has_crossing_line: scenario.crossing is some(:line(_)) }
}

pub fn Journal.sent(edit self, writer: Side, frame: Frame, fate: Fate, now: Duration) {
  log_frame("frame sent", writer, frame)
  log_fate(writer, frame, fate)
  @transcript.add(
    now,
    "{writer.name} sent {describe_frame(frame)} ({describe_fate(fate)})",
    is_wait: fate is :delayed(_, some(_)) or fate is :kept(_, _) and @has_crossing_line,
  )
}

pub fn Journal.handed_over(edit self, writer: Side, size: Size, now: Duration) {
  @transcript.add(now, "{writer.peer().name} is handed {size.with_noun("byte", "bytes")}")
  logging.log(:debug, "chunk delivered", [("from", "{writer.name}")], [("size", size)])
}

pub fn Journal.delivered(edit self, writer: Side, frame: Frame, now: Duration) {
  log_frame("frame delivered", writer, frame)
  @transcript.add(now, "{writer.peer().name} received {describe_frame(frame)}")
}

pub fn Journal.split(edit self, writer: Side, time: Duration, now: Duration) {
  text = "{writer.name}'s frame is split here, and the rest waits {time}"
  @transcript.add(now, text, is_wait: true)
  logging.log(:debug, "frame split", [("from", "{writer.name}")], [("delay_us", time.micros())])
}

pub fn Journal.fin_let_go(edit self, writer: Side, now: Duration) {
  reason = "{writer.peer().name} may be waiting for an ACK"
  @transcript.add(now, "{writer.name}'s FIN is let go without crossing: {reason}", is_wait: true)
  logging.log(:debug, "FIN let go without crossing", [("from", "{writer.name}")])
}

pub fn Journal.input_closed(edit self, side: Side, now: Duration) {
  @transcript.add(now, "{side.name}'s input is closed")
}

pub fn Journal.exited(edit self, side: Side, exit: Exit, now: Duration) {
  @transcript.add(now, "{side.name} {exit.describe()}")
}

pub fn Journal.entered(edit self, side: Side, state: State, now: Duration) {
  @transcript.add(now, "{side.name} enters {state.name}")
}

pub fn Journal.judged(edit self, verdict: Verdict, now: Duration) {
  @transcript.add(now, "VERDICT: {verdict.describe()}")
}

pub fn Journal.wrote_error(edit self, side: Side, bytes: [u8]) {
  @transcript.add_error_output(side, bytes)
}

// The transcript, apart from its heading.
pub fn Journal.render(self, standings: [Standing]) -> Text {
  var text = "{@transcript.render()}\n"
  for standing in standings { text.add("{standing.describe()}\n") }
  text
}

pub fn heading(
  a: Implementation,
  b: Implementation,
  scenario: Scenario,
  timing: Timing,
  verdict: Verdict,
) -> Text {
  summary = """
    Scenario: {scenario.name}, with --delay {timing.delay} --hold {timing.hold} --timeout {timing.timeout}
    Side a:   {a.describe(scenario.arguments(:a))}
    Side b:   {b.describe(scenario.arguments(:b))}
    Verdict:  {verdict.describe()}
    """
  "{summary}\n\n{lines_to_paste(scenario)}"
}

pub fn log_verdict(verdict: Verdict) {
  result = if verdict.is_pass() { "pass" } else { "fail" }
  logging.info("verdict", [("result", "{result}"), ("reason", "{verdict.describe()}")])
}

fn Standing.describe(self) -> Text {
  var text = "{@side.name} ended in state {@state.name}"
  if @duty is some(duty) { text.add(", and had yet to {duty.words}") }
  if not @unparsed.is_empty() {
    size = @unparsed.size.with_noun("byte", "bytes")
    text.add(", with {size} unparsed: {describe_bytes(@unparsed)}")
  }

  text
}

fn lines_to_paste(scenario: Scenario) -> Text {
  if scenario.lines.is_empty() { return "" }
  "# To run it again, put these lines in a file for --scenario-file.\n{scenario.lines.join("\n")}\n\n"
}

fn log_frame(message: LogLine, writer: Side, frame: Frame) {
  logging.log(
    :debug,
    message,
    fields: [("from", "{writer.name}"), ("type", "{frame.kind.label}")],
    numbers: [("seq", Int(frame.sequence)), ("length", frame.payload.size)],
  )
}

fn log_fate(writer: Side, frame: Frame, fate: Fate) {
  :delayed(delay, _) | :kept(delay, _) = fate else return
  logging.log(
    :debug,
    if fate is :kept(_, _) { "frame held until both have closed" } else { "frame delayed" },
    fields: [("from", "{writer.name}"), ("type", "{frame.kind.label}")],
    numbers: [("seq", Int(frame.sequence)), ("delay_us", delay.micros())],
  )
}

// To a reader of the transcript or the log, a FIN that's kept is "held until both have closed".
fn describe_fate(fate: Fate) -> Text {
  match fate {
    :delayed(delay, none) => "delayed {delay}"
    :delayed(delay, some(hold)) => "delayed {delay}, with a hold of {hold}"
    :kept(_, none) => "held until both have closed"
    :kept(delay, some(hold)) =>
      "held until both have closed, and delayed {delay}, with a hold of {hold}"
    :too_late => "too late: the peer takes no more input"
  }
}
