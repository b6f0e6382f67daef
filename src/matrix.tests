import ./scenario { BuiltIn }

test "the matrix has a row for each ordered pair, and counts a timeout as a failure" {
  scenarios = [BuiltIn.half_close.scenario(), BuiltIn.unsent_data.scenario()]
  outcomes = combinations(2, scenarios).map(combination => {
    verdict: Verdict = match (combination.a, combination.b, combination.scenario.name[..]) {
      (0, 1, "unsent-data") => :timed_out
      (1, 0, "half-close") => :failed(:a, :early_exit)
      else => :passed
    }

    Outcome { combination, verdict }
  })

  expect render(["go", "rust"], scenarios, outcomes).lines() == [
    "a     b     half-close  unsent-data",
    "go    go    pass        pass",
    "go    rust  pass        TIMEOUT",
    "rust  go    FAIL        pass",
    "rust  rust  pass        pass",
  ]
  expect summary(outcomes) == "6 passed, 2 failed"
}
