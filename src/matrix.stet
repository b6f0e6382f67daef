// The combinations of pair and scenario, and the table of their verdicts.
import unicode
import ./scenario { Scenario }
import ./verdict { Verdict }

// `a` and `b` are positions in the list of implementations.
pub data Combination { a: Size, b: Size, scenario: Scenario }

// Every implementation meets every one on both sides, itself included. A pair's runs are adjacent.
pub fn combinations(count: Size, scenarios: [Scenario]) -> List<Combination> {
  // Each combination is there as often as its scenario was asked for, and there's no other.
  claim every wanted: Combination {
    times(result, wanted) == times_if(wanted.a < count and wanted.b < count, scenarios, wanted)
  }

  claim is_in_order(result, count, scenarios)

  var all = List<Combination>()
  for a in 0..count {
    invariant every wanted: Combination {
      times(all, wanted) == times_if(wanted.a < a and wanted.b < count, scenarios, wanted)
    }

    spec earlier = all
    for b in 0..count {
      invariant every wanted: Combination {
        times(all, wanted)
          == times(earlier, wanted) + times_if(wanted.a == a and wanted.b < b, scenarios, wanted)
      }

      proof adds_pair(all, a, b, count, scenarios)
      all.append(runs_of_pair(a, b, scenarios))
    }
  }

  all
}

fn runs_of_pair(a: Size, b: Size, scenarios: [Scenario]) -> List<Combination> {
  claim every wanted: Combination {
    times(result, wanted) == times_if(wanted.a == a and wanted.b == b, scenarios, wanted)
  }

  scenarios.map(scenario => Combination { a, b, scenario })
}

// Whether the runs go by side a, then by side b, and then by scenario.
pub spec fn is_in_order(all: [Combination], count: Int, scenarios: [Scenario]) -> Bool {
  has_pairs(all, count * count, count, scenarios)
}

spec fn has_pairs(all: [Combination], pairs: Int, count: Int, scenarios: [Scenario]) -> Bool {
  all.size == pairs * scenarios.size and every at, run in all {
    run.a < count
      and run.b < count
      and scenarios.size > 0
      and run.a * count + run.b == at / scenarios.size
      and run.scenario == scenarios[at % scenarios.size]
  }
}

proof fn adds_pair(all: [Combination], a: Size, b: Size, count: Size, scenarios: [Scenario]) {
  require a < count and b < count and has_pairs(all, a * count + b, count, scenarios)
  claim has_pairs(
    all + scenarios.map(scenario => Combination { a, b, scenario }),
    a * count + b + 1,
    count,
    scenarios,
  )
}

spec fn times(all: [Combination], wanted: Combination) -> Int { all.count(it => it == wanted) }

spec fn times_if(is_included: Bool, scenarios: [Scenario], wanted: Combination) -> Int {
  if is_included { scenarios.count(it => it == wanted.scenario) } else { 0 }
}

pub data Outcome { combination: Combination, verdict: Verdict }

pub fn render(names: [Text], scenarios: [Scenario], outcomes: [Outcome]) -> Text {
  proved require scenarios.size > 0
    and is_in_order(outcomes.map(it => it.combination), names.size, scenarios)
  claim any unicode.format_table(cells, _) returned text {
    text == result and has_cells(cells, names, scenarios, outcomes)
  }

  unicode.format_table(rows(names, scenarios, outcomes), [])
}

// A heading, and then a row for each pair, with a column for each scenario.
fn rows(names: [Text], scenarios: [Scenario], outcomes: [Outcome]) -> List<List<Text>> {
  proved require scenarios.size > 0
    and is_in_order(outcomes.map(it => it.combination), names.size, scenarios)
  claim result.size == 1 + names.size * names.size
  claim every row in result { row.size == 2 + scenarios.size }
  claim result[0][0] == "a" and result[0][1] == "b"
  claim has_cells(result, names, scenarios, outcomes)

  var heading: List<Text> = ["a", "b"]
  heading.append(scenarios.map(scenario => Text(scenario.name)))
  width = scenarios.size
  [heading] + List.filled_by(
    names.size * names.size,
    pair => row_of(names, outcomes[pair * width..(pair + 1) * width]),
  )
}

// Whether each verdict has a cell of its own, beside its pair's names and below its scenario's.
spec fn has_cells(
  cells: [List<Text>],
  names: [Text],
  scenarios: [Scenario],
  outcomes: [Outcome],
) -> Bool {
  scenarios.size > 0 and every at, outcome in outcomes {
    1 + at / scenarios.size < cells.size
      and is_shown(
        outcome,
        names,
        cells[0],
        cells[1 + at / scenarios.size],
        2 + at % scenarios.size,
      )
  }
}

spec fn is_shown(
  outcome: Outcome,
  names: [Text],
  heading: [Text],
  row: [Text],
  column: Int,
) -> Bool {
  row.get(0) == names.get(outcome.combination.a)
    and row.get(1) == names.get(outcome.combination.b)
    and heading.get(column) == outcome.combination.scenario.name
    and row.get(column) == cell(outcome.verdict)
}

fn row_of(names: [Text], pair: [Outcome]) -> List<Text> {
  first = pair[0].combination
  var row: List<Text> = [names[first.a], names[first.b]]
  row.append(pair.map(outcome => Text(cell(outcome.verdict))))
  row
}

pub fn summary(outcomes: [Outcome]) -> Text {
  spec passes = outcomes.count(outcome => outcome.verdict is :passed)
  spec failures = outcomes.count(outcome => outcome.verdict is :failed(_, _) | :timed_out)
  claim result == "{passes} passed, {failures} failed"

  passed = outcomes.count(outcome => outcome.verdict.is_pass())
  "{passed} passed, {outcomes.size - passed} failed"
}

table cell(verdict: Verdict) -> Str {
  :passed       => "pass"
  :failed(_, _) => "FAIL"
  :timed_out    => "TIMEOUT"
}

claim every verdict: Verdict { (cell(verdict) == "pass") == (verdict is :passed) }
