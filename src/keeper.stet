// Starts one side's command, reports how it ended, and stays until it's killed. The relay runs it
// as a copy of its own program.
//
// All that a side starts is tracked as a tree of processes, so that none outlives the run. A tree
// only ends as a whole, so with the side at its top, the relay couldn't learn of the side's exit
// while anything else in it ran on.
import children { Children }
import exec
import io
import json { Json }
import tasks
import ./implementation
import ./verdict { Exit }

// The first argument of a copy that's to be a keeper. The command's words follow.
pub const flag = "--as-keeper"

// A keeper's report has two parts. It writes this byte as soon as its side has started, and leaves
// it out if the side couldn't be. The side's Ending follows, as JSON, once that's known.
pub const start_mark = "+"

pub type Ending = exited(Exit) | not_started(reason: Text) | used_terminal

Ending is Json

// The ending in as much of a report as has come, or none if that isn't whole yet.
pub fn ending_in(report: Str) -> Ending? { json.try_decode<Ending>(report.trim_prefix(start_mark)) }

// The command that these arguments ask a keeper to run, or none if they're not for a keeper.
pub fn requested_command(arguments: [Setting]) -> List<Text>? {
  if arguments.size < 2 or arguments[0] != flag { return none }
  arguments[1..].map(word => "{word}")
}

// The command gets the standard streams, and the report goes to descriptor 3.
pub fn run(words: [Text]) -> u8 {
  claim result != 0

  :ok(reports) =
    Exec.inherited("3") else return io.report(2, "close-relay: {flag} needs descriptor 3")
  options = exec.Start { input: :inherit, output: :inherit, error: :inherit, group: :new_group }
  var side = Children<Int>.new(0)
  started = exec.start(implementation.command_of(words), options)
  if started is :started(_) { _ = Net.write(reports, start_mark) }
  _ = side.add(0, started)

  // The relay can only tell that the side has closed a stream if it isn't also open here.
  for stream in [exec.Stream.input, exec.Stream.output] {
    if Exec.standard_stream(stream) is :ok(own) { Net.close(own) }
  }

  side.wait()
  some(:exited(_, outcome)) = side.next() else panic("an exit is all that can happen")
  if Net.write(reports, json.encode(ending_of(outcome.status))) is :sent {
    _ = tasks.sleep(forever)
  }

  1
}

// An exit status only becomes an Ending here, whether it's the side's or its keeper's.
pub fn ending_of(status: exec.ExitStatus) -> Ending {
  // A clean exit is reported as one, and nothing else is.
  claim (status is :exited(0)) == (result is :exited(:code(0)))

  match status {
    :exited(code) => :exited(:code(code))
    :killed(signal) => :exited(:signal(signal))
    :not_runnable => :not_started("it isn't a program")
    :failed(cause) => :not_started("{cause}")
    :needs_terminal => :used_terminal
    :timed_out | :too_large | :canceled =>
      panic("a side has no limits, and its keeper never stops it")
  }
}

test "a report gives its ending once it's whole, with or without the mark" (ending: Ending) {
  report = "{each(start_mark, "")}{json.encode(ending)}"
  expect ending_in(report) == ending
  for size in 0..report.size { expect ending_in(report.first_bytes(size)) is none }
}
