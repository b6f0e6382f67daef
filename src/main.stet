// close-relay [OPTIONS] NAME=COMMAND...
//
// Runs every pair of implementations through every scenario, and prints a matrix of verdicts.
import cli
import io
import tasks
import ./implementation { Implementation }
import ./matrix { Combination, Outcome }
import ./runner { Timing }
import ./scenario { Scenario }

// Checks that implementations of the stream protocol close connections correctly with each other.
data Options {
  implementations: Operands,  // NAME=COMMAND, as in py='python3 peer.py'
  scenarios: List<Scenario>,  // run only these scenarios
  jobs: Jobs = 4,             // how many pairs to run at once
  delay: Delay = 2ms,         // how long every frame is delayed
  timeout: Timeout = 10s,     // the time limit for each run
}

Options is cli.Cli {
  implementations as "IMPLEMENTATION"
  scenarios as "-s --scenario"
  jobs as "-j --jobs"
}

type Operands = List<Text> where it.size > 0
type Jobs = Int where it >= 1
type Delay = Duration where it >= 0s
type Timeout = Duration where it > 0s

// The scenarios that were asked for, each once, or all of them if none was.
fn chosen_scenarios(asked: [Scenario]) -> List<Scenario> {
  claim every scenario: Scenario {
    result.count(it => it == scenario)
      == if asked.is_empty() or asked.has(scenario) { 1 } else { 0 }
  }

  Scenario.all.filter(scenario => asked.is_empty() or asked.has(scenario))
}

fn read_implementations(operands: [Text]) -> List<Implementation> {
  var all = List<Implementation>()
  for operand in operands {
    next = implementation.parse(operand) catch e {
      fail cli.invalid("close-relay", "{operand}: {e.message}")
    }

    // Some file systems ignore case, and two runs mustn't share a transcript's name.
    if all.any(earlier => earlier.name.equals_no_case_ascii(next.name)) {
      fail cli.invalid("close-relay", "two implementations are named {next.name}")
    }

    all.push(next)
  }

  all
}

fn run_one(implementations: [Implementation], combination: Combination, timing: Timing) -> Outcome {
  claim result.combination == combination

  a = implementations[combination.a]
  b = implementations[combination.b]
  Outcome { combination, verdict: runner.run(a, b, combination.scenario, timing).verdict }
}

fn main() -> u8 {
  options = cli.read<Options>("close-relay") catch e { return cli.report(e) }
  implementations = read_implementations(options.implementations) catch e { return cli.report(e) }
  scenarios = chosen_scenarios(options.scenarios)
  timing = Timing { delay: options.delay, timeout: options.timeout }
  outcomes = tasks.map(
    matrix.combinations(implementations.size, scenarios),
    max_tasks: options.jobs,
    combination => run_one(implementations, combination, timing),
  )

  names = implementations.map(it => Text(it.name))
  io.write_stdout(
    "{matrix.render(names, scenarios, outcomes)}\n{matrix.summary(outcomes)}\n"
  ) catch e {
    return io.report(3, "close-relay: the matrix was lost: {e}")
  }

  if outcomes.all(outcome => outcome.verdict.is_pass()) { 0 } else { 1 }
}
