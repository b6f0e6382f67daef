// close-relay [OPTIONS] NAME=COMMAND...
//
// Runs every pair of implementations through every scenario, and prints a matrix of verdicts.
import cli
import io
import logging
import system
import tasks
import unix
import ./implementation { Implementation }
import ./keeper
import ./matrix { Combination, Outcome }
import ./pacing { Delay, Timing }
import ./probe_process
import ./runner { Report }
import ./scenario { BuiltIn, Scenario, have_own_names }
import ./scenario_file { Refusal }

// Checks that implementations of the stream protocol close connections correctly with each other.
data Options {
  implementations: Operands,  // NAME=COMMAND, as in py='python3 peer.py'
  // run only these scenarios: empty-close, half-close, byte-by-byte, data-with-fin,
  // simultaneous-close, simultaneous-data, unsent-data, late-final-ack or one from a file
  scenarios: List<Text>,
  scenario_files: List<cli.File>,  // add the scenarios in this file
  no_probe: Bool,  // leave out the relay's own implementation, which is named probe
  out: cli.File?,  // the folder for the transcripts of failures (transcripts by default)
  jobs: Jobs = 4,  // how many pairs to run at once
  delay: Delay = 2ms,  // how long every frame is delayed
  hold: Delay = 300ms,  // how long a scenario holds a frame back; allow for start-up
  timeout: Timeout = 10s,  // the time limit for each run, on top of a file's holds and splits
  log: logging.Level = :warn,  // as JSON on standard error: info has verdicts, and debug frames too
}

Options is cli.Cli {
  implementations as "IMPLEMENTATION"
  scenarios as "-s --scenario NAME"
  scenario_files as "-f --scenario-file FILE"
  out as "-o --out FOLDER"
  jobs as "-j --jobs"
  log as "--log LEVEL"
}

type Operands = List<Text> where it.size > 0
type Jobs = Int where it >= 1
type Timeout = Duration where it > 0s

// The built-in scenarios, and then each file's.
fn read_scenarios(files: [cli.File], hold_time: Duration) -> List<Scenario> {
  claim if succeeds {
    BuiltIn.all.map(it => it.scenario()).is_prefix_of(result) and have_own_names(result)
  } else {
    fails cli.Error { reason: :invalid, .. }
  }

  var known = BuiltIn.all.map(it => it.scenario())
  for file in files {
    bytes = io.read(file.path()) catch e { fail cli.invalid("close-relay", "{e}") }
    scenario_file.add_scenarios(edit known, bytes.utf8_lossy(), hold_time) catch e {
      name = system.unquoted_line(file.text())
      message: LogLine = match e {
        :at_line(number, problem) => "{name}:{number}: {problem.message}"
        :no_scenario => "{name}: the file has no scenario"
      }

      fail cli.invalid("close-relay", message)
    }
  }

  known
}

// The scenarios that were asked for, each once, or all of them if none was.
fn chosen_scenarios(known: [Scenario], asked: [Text]) -> List<Scenario> {
  claim if succeeds {
    result == known.filter(it => asked.is_empty() or asked.any(word => is_meant(it, word, known)))
  }

  claim fails == any word in asked { not known.any(it => is_meant(it, word, known)) }
  claim if succeeds and known.size > 0 { result.size > 0 }

  // None that was asked for by its name is left out, and none comes twice.
  claim every scenario in known {
    if succeeds and (asked.is_empty() or any word in asked { scenario.name == word }) {
      result.has(scenario)
    }
  }

  claim if succeeds and have_own_names(known) { have_own_names(result) }

  if asked.any(word => not known.any(it => is_meant(it, word, known))) {
    names = system.unquoted_line(known.map(it => Text(it.name)).join(", "))
    fail cli.invalid("close-relay", "--scenario has to be one of {names}")
  }

  known.filter(it => asked.is_empty() or asked.any(word => is_meant(it, word, known)))
}

// A built-in scenario may also be spelled with _ for -, unless that's another scenario's name.
fn is_meant(scenario: Scenario, word: Str, known: [Scenario]) -> Bool {
  scenario.name == word
    or BuiltIn.from_name(word.replace("-", "_")) is some(built_in)
      and scenario == built_in.scenario()
      and not known.any(it => it.name == word)
}

// Those that the operands name, and then the probe if it takes part.
fn read_implementations(operands: [Text], has_probe: Bool) -> List<Implementation> {
  claim if succeeds {
    result.size == operands.size + if has_probe { 1 } else { 0 }
  }

  claim if succeeds and has_probe { result.last() == implementation.probe }

  var all = List<Implementation>()
  for operand in operands {
    next = implementation.parse(operand) catch e {
      fail cli.invalid("close-relay", "{operand}: {e.message}")
    }

    // Some file systems ignore case, and two runs mustn't share a transcript's name.
    if has_probe and next.name.equals_no_case_ascii(implementation.probe.name) {
      fail cli.invalid(
        "close-relay",
        "the name {next.name} is taken by the relay's own probe: choose another, or pass --no-probe",
      )
    }

    if all.any(earlier => earlier.name.equals_no_case_ascii(next.name)) {
      fail cli.invalid("close-relay", "two implementations are named {next.name}")
    }

    all.push(next)
  }

  if has_probe { all.push(implementation.probe) }
  all
}

// A run keeps about 14 files open, and the relay itself about 10. These leave room to spare.
const files_per_run = 20
const files_reserved = 32

// A run that found no files to spare would fail its implementations for the relay's shortage.
fn jobs_that_fit(asked: Jobs) -> Jobs {
  :ok(limit, _) = Process.resource_limit(:files) else return asked
  if limit <= files_reserved + files_per_run { return 1 }
  min(asked, (limit - files_reserved) / files_per_run)
}

// What became of one combination.
type Finished {
  outcome: Outcome,
  // What to print below the matrix, which is nothing for a pass that went as its scenario says.
  notice: Text,
  had_file_error: Bool = false,
}

fn run_one(
  implementations: [Implementation],
  combination: Combination,
  timing: Timing,
  folder: Path,
) -> Finished {
  claim result.outcome.combination == combination

  // The verdict is that of one run of this pair and scenario. If it's a failure, that run's
  // transcript has been saved, or else is to be printed.
  claim runner.run.calls.size == 1
  claim every runner.run(a, b, scenario, _) returned report {
    a == implementations[combination.a]
      and b == implementations[combination.b]
      and scenario == combination.scenario
      and result.outcome.verdict == report.verdict
  }

  claim after runner.run(_, _, _, _) returned report {
    report.verdict is :passed
      or io.save(_, report.transcript, _) returned _
      or result.had_file_error and result.notice.ends_with(report.transcript)
  }

  claim result.had_file_error == (io.save failed _ or io.remove failed _)

  a = implementations[combination.a]
  b = implementations[combination.b]
  report = runner.run(a, b, combination.scenario, timing)
  outcome = Outcome { combination, verdict: report.verdict }
  scenario = combination.scenario.name
  name = "{a.name}.{b.name}.{scenario}.txt"
  file: Path = "{folder}/{name}"
  remark = remark_on(report, "a={a.name} b={b.name} {scenario}")
  keep_transcript(file, report) catch e {
    io.print_error("close-relay: {e}")

    // A failure is no use without its transcript, so one that can't be saved is printed.
    notice = if report.verdict.is_pass() { remark } else { "{remark}{report.transcript}" }
    return Finished { outcome, notice, had_file_error: true }
  }

  notice = if report.verdict.is_pass() { remark } else { "{remark}  see {file.display()}\n" }
  Finished { outcome, notice }
}

// A blank line and then a line about the run, or nothing if there's nothing to say.
fn remark_on(report: Report, run_name: Str) -> Text {
  if not report.verdict.is_pass() { return "\n{run_name}: {report.verdict.describe()}\n" }
  shortfall = report.shortfall else return ""
  "\n{run_name}: passed, {shortfall.describe()}\n"
}

// A pass removes the transcript of an earlier failure, which could be taken for a current one.
fn keep_transcript(file: Path, report: Report) {
  if report.verdict.is_pass() {
    io.remove(file, durable: false)
  } else {
    io.save(file, report.transcript, durable: false)
  }
}

// Whether there's one run for each pair and scenario, in the matrix's order.
spec fn is_complete(runs: [Finished], count: Int, scenarios: [Scenario]) -> Bool {
  matrix.is_in_order(runs.map(run => run.outcome.combination), count, scenarios)
}

fn run_all(
  implementations: [Implementation],
  scenarios: [Scenario],
  timing: Timing,
  folder: Path,
  jobs: Jobs,
) -> List<Finished> {
  claim is_complete(result, implementations.size, scenarios)
  claim every run in result {
    any run_one(given, _, _, _) returned finished { given == implementations and finished == run }
  }

  tasks.map(
    matrix.combinations(implementations.size, scenarios),
    max_tasks: jobs,
    combination => run_one(implementations, combination, timing, folder),
  )
}

// Prints the matrix, the notices and the totals, and returns the exit code.
fn show_results(names: [Text], scenarios: [Scenario], runs: [Finished]) -> u8 {
  proved require scenarios.size > 0 and is_complete(runs, names.size, scenarios)
  claim result
    == if io.write_stdout failed _ or any run in runs { run.had_file_error } {
      3
    } else if every run in runs { run.outcome.verdict is :passed } {
      0
    } else {
      1
    }

  claim io.write_stdout.calls.size == 1
  claim before io.write_stdout(output) {
    output
      == matrix.render(names, scenarios, runs.map(run => run.outcome)).bytes
        + runs.flat_map(run => run.notice.bytes)
        + "\n".bytes
        + matrix.summary(runs.map(run => run.outcome)).bytes
        + "\n".bytes
  }

  outcomes = runs.map(run => run.outcome)
  var output = matrix.render(names, scenarios, outcomes)
  spec grid = output
  for at, run in runs {
    invariant output == grid.bytes + runs[..at].flat_map(earlier => earlier.notice.bytes)

    output.add(run.notice)
  }

  output.add("\n{matrix.summary(outcomes)}\n")
  io.write_stdout(output) catch e { return io.report(3, "close-relay: the matrix was lost: {e}") }

  if runs.any(run => run.had_file_error) { return 3 }
  if outcomes.all(outcome => outcome.verdict.is_pass()) { 0 } else { 1 }
}

fn main() -> u8 {
  // It only exits with 0 after --help, as the probe, or if every pair passed every scenario that
  // was asked for. The probe is one of those that are paired, unless it was left out.
  claim if result == 0 {
    cli.read<Options> failed cli.Error { reason: :help, .. }
      or probe_process.run called
      or any cli.read<Options>(_, _, _, _, _) returned options {
        any run_all(players, played, _, _, _) returned runs {
          players.size == options.implementations.size + (if options.no_probe { 0 } else { 1 })
            and (options.no_probe or players.last() == implementation.probe)
            and (any read_scenarios(_, _) returned listed {
              chosen_scenarios(listed, options.scenarios) returned played
            })
            and is_complete(runs, players.size, played)
            and every run in runs { run.outcome.verdict is :passed }
        }
      }
  }

  // It's only the probe if its first argument says so.
  claim before probe_process.run(_) {
    any Env.args() returned words { words.size > 0 and words[0] == "--as-probe" }
  }

  // Once the runs are over, their results are shown, and decide the exit code.
  claim after run_all(_, _, _, _, _) returned _ { show_results returned result }

  // What it shows is those runs, under the names of the implementations that were run.
  claim before show_results(names, _, shown) {
    any run_all(implementations, _, _, _, _) returned runs {
      shown == runs and names == implementations.map(it => Text(it.name))
    }
  }

  if probe_process.requested_role(Env.args()) is some(role) { return probe_process.run(role) }
  if keeper.requested_command(Env.args()) is some(words) { return keeper.run(words) }

  options = cli.read<Options>("close-relay") catch e { return cli.report(e) }
  known = read_scenarios(options.scenario_files, options.hold) catch e { return cli.report(e) }
  scenarios = chosen_scenarios(known, options.scenarios) catch e { return cli.report(e) }
  implementations = read_implementations(options.implementations, not options.no_probe) catch e {
    return cli.report(e)
  }

  folder: Path = if options.out is some(named) { named.path() } else { "transcripts" }
  io.make_folders(folder) catch e { return io.report(2, "close-relay: {e}") }

  timing = Timing { delay: options.delay, hold: options.hold, timeout: options.timeout }
  runs = with Log = logging.JsonLogger.new(min_level: options.log) {
    run_all(implementations, scenarios, timing, folder, jobs_that_fit(options.jobs))
  }

  show_results(implementations.map(it => Text(it.name)), scenarios, runs)
}
