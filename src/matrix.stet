// The combinations of pair and scenario, and the table of their verdicts.
import unicode
import ./scenario { Scenario }
import ./verdict { Verdict }

// `a` and `b` are positions in the list of implementations.
pub data Combination { a: Size, b: Size, scenario: Scenario }

// Every implementation meets every one on both sides, itself included. A pair's runs are adjacent.
pub fn combinations(count: Size, scenarios: [Scenario]) -> List<Combination> {
  // Each combination is there as often as its scenario was asked for, and there's no other.
  claim every wanted: Combination {
    times(result, wanted) == times_if(wanted.a < count and wanted.b < count, scenarios, wanted)
  }

  var all = List<Combination>()
  for a in 0..count {
    invariant every wanted: Combination {
      times(all, wanted) == times_if(wanted.a < a and wanted.b < count, scenarios, wanted)
    }

    spec earlier = all
    for b in 0..count {
      invariant every wanted: Combination {
        times(all, wanted)
          == times(earlier, wanted) + times_if(wanted.a == a and wanted.b < b, scenarios, wanted)
      }

      all.append(runs_of_pair(a, b, scenarios))
    }
  }

  all
}

fn runs_of_pair(a: Size, b: Size, scenarios: [Scenario]) -> List<Combination> {
  claim every wanted: Combination {
    times(result, wanted) == times_if(wanted.a == a and wanted.b == b, scenarios, wanted)
  }

  scenarios.map(scenario => Combination { a, b, scenario })
}

spec fn times(all: [Combination], wanted: Combination) -> Int { all.count(it => it == wanted) }

spec fn times_if(is_included: Bool, scenarios: [Scenario], wanted: Combination) -> Int {
  if is_included { scenarios.count(it => it == wanted.scenario) } else { 0 }
}

pub data Outcome { combination: Combination, verdict: Verdict }

// A row for each pair and a column for each scenario. `outcomes` are in `combinations`' order.
pub fn render(names: [Text], scenarios: [Scenario], outcomes: [Outcome]) -> Text {
  require not scenarios.is_empty()

  var heading: List<Text> = ["a", "b"]
  for scenario in scenarios { heading.push(scenario.label()) }
  var rows: List<List<Text>> = [heading]
  for pair in outcomes.chunks(scenarios.size) {
    var row: List<Text> = [names[pair[0].combination.a], names[pair[0].combination.b]]
    for outcome in pair { row.push(cell(outcome.verdict)) }
    rows.push(row)
  }

  unicode.format_table(rows, [])
}

pub fn summary(outcomes: [Outcome]) -> Text {
  passed = outcomes.count(outcome => outcome.verdict.is_pass())
  "{passed} passed, {outcomes.size - passed} failed"
}

table cell(verdict: Verdict) -> Str {
  :passed       => "pass"
  :failed(_, _) => "FAIL"
  :timed_out    => "TIMEOUT"
}
