test "the matrix has a row for each ordered pair, and counts a timeout as a failure" {
  scenarios: List<Scenario> = [:half_close, :unsent_data]
  outcomes = combinations(2, scenarios).map(combination => {
    verdict: Verdict = match (combination.a, combination.b, combination.scenario) {
      (0, 1, :unsent_data) => :timed_out
      (1, 0, :half_close) => :failed(:a, :early_exit)
      else => :passed
    }

    Outcome { combination, verdict }
  })

  expect render(["go", "rust"], scenarios, outcomes).lines() == [
    "a     b     half-close  unsent-data",
    "go    go    pass        pass",
    "go    rust  pass        TIMEOUT",
    "rust  go    FAIL        pass",
    "rust  rust  pass        pass",
  ]
  expect summary(outcomes) == "6 passed, 2 failed"
}
