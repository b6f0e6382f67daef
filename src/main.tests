// These tests run the real main on a simulated machine, with the peers in fake_peer.tests.
// run_command takes a leading NAME=value for a variable, so some commands here begin with `--`.
import exec { Script }
import server/scenarios { CommandResult, run_command }
import ./fake_peer

fn with_tool(scene: fn()) {
  scenarios.run(main, autostart: false, other_programs: program => fake_peer.run(program), scene)
}

// The verdicts in one pair's row, in the order of the scenarios.
fn row(result: CommandResult, a: Str, b: Str) -> Text {
  rows = result.stdout.lines().map(line => line.words().list())
  found = rows.filter(words => words.size > 2 and words[0] == a and words[1] == b)
  expect found.size == 1
  found[0][2..].join(" ")
}

test "correct implementations pass with each other, whatever their style" with scenarios {
  with_tool(() => {
    result = run_command("-- p=plain w=windowed r=repeating")
    expect result.stdout.ends_with("\n72 passed, 0 failed\n")
    expect result.exit_code == 0 and result.stderr == ""
  })
}

test "the matrix has the scenarios that were asked for, once each" with scenarios {
  with_tool(() => {
    expect run_command("-s unsent-data -s half-close -s unsent-data p=plain") == CommandResult {
      stdout: "a  b  half-close  unsent-data\np  p  pass        pass\n\n2 passed, 0 failed\n",
    }
  })
}

test "each bug is caught by the scenarios that provoke it" with scenarios {
  with_tool(() => {
    expect row(run_command("-- r=repeating x=hasty"), "r", "x")
      == "pass FAIL FAIL FAIL pass FAIL FAIL FAIL"
    lossy = run_command("-- p=plain x=lossy")
    expect row(lossy, "x", "p") == "pass pass pass pass pass pass FAIL pass"
    expect row(lossy, "p", "x") == "pass FAIL pass pass pass pass pass pass"
    expect row(run_command("-s late-final-ack p=plain x=impatient"), "p", "x") == "FAIL"
    deaf = run_command("-- p=plain x=deaf")
    expect row(deaf, "x", "p") == "pass pass pass pass TIMEOUT TIMEOUT pass pass"
    expect row(deaf, "p", "p") == "pass pass pass pass pass pass pass pass" and deaf.exit_code == 1
  })
}

test "a run that hangs is stopped at the timeout, and --jobs says how many wait at once"
    with scenarios {
  with_tool(() => {
    Exec.register("stuck", Script { steps: [:sleep(24h)], ignores_signals: true })
    (jobs, expected) = each((1, 8m), (4, 2m), (100, 1m))
    began = Clock.monotonic()
    result = run_command("--timeout 1m --jobs {jobs} s=stuck")
    expect expected <= Clock.monotonic() - began < expected + 1s
    expect row(result, "s", "s") == ["TIMEOUT"; 8].join(" ") and result.exit_code == 1
  })
}

test "a wrong command line exits with 2, and starts nothing" with scenarios {
  with_tool(() => {
    (arguments, message) = each(
      ("", "IMPLEMENTATION"),
      ("plain", "expected NAME=COMMAND"),
      ("-- p=plain P=windowed", "two implementations are named"),
      ("-s sideways p=plain", "--scenario has to be one of"),
      ("--jobs 0 p=plain", "--jobs"),
      ("--timeout 0s p=plain", "--timeout"),
    )

    result = run_command(arguments)
    expect result.exit_code == 2 and result.stdout == "" and result.stderr.contains(message)
    expect Exec.calls.is_empty()
  })
}
