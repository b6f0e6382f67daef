// Simulated runs in which processes and pipes fail, or events come in another order.
import sim
import server/scenarios
import ./fake_pair { Pair, pair_with, run_pair, with_peers }
import ./fake_peer { Style }
import ./helpers { scenario_from }
import ./runner { Report }
import ./scenario { BuiltIn, Scenario, Side }
import ./tap { Streams, Tap }

with Tap = Streams.new()

// Runs a correct pair while anything may fail, and checks what has to hold even then.
fn run_with_faults(pair: Pair, scenario: Scenario) -> Report {
  report = always(
    () => Tap.is_faithful() and Tap.closes_in_order(scenario),
    () => simulate(() => run_pair(pair, scenario)),
  )

  expect report.transcript.contains("VERDICT: {report.verdict.describe()}\n")
  expect report.transcript.count("VERDICT") == 1

  // The simulation may hang a process, signal it, refuse to start it or break its streams, on
  // which a fake peer exits with 3. A correct pair fails for that, but never for breaking the
  // protocol.
  if report.verdict is :failed(_, fault) {
    expect fault is :bad_exit(:signal(9 | 15) | :code(3)) | :not_started(_)
  }

  if not Sim.has_faults() { expect report.verdict == :passed }
  report
}

test "whatever fails, the bytes stay a prefix, and no data arrives after its final acknowledgment"
    with scenarios {
  scenario: BuiltIn = each(:half_close, :simultaneous_close, :data_with_fin)
  with_peers(() => {
    _ = run_with_faults((:repeating, :windowed), scenario.scenario())
  })
}

test "whatever fails, holds and splits keep the bytes a prefix, and the close in order"
    with scenarios {
  scenario = scenario_from("""
    a sends 30
    b sends 20
    b closes first
    a chunks 40
    a split byte 29 after 36
    b hold DATA 1
    b split FIN_ACK 1 after 6
    """)
  with_peers(() => { _ = run_with_faults((:repeating, :windowed), scenario) })
}

test "whatever fails, FINs cross or are listed as unused, and the close stays in order"
    with scenarios {
  scenario = scenario_from("fins cross\na sends 30\nb sends 20\na split FIN 1 after 1")
  b: Style = each(:plain, :windowed)
  with_peers(() => {
    report = run_with_faults((:repeating, b), scenario)
    if report.verdict is :passed {
      expect report.shortfall == if Tap.did_fins_cross() { none } else { :unused_lines([2]) }
    }
  })
}

test "whatever fails, the probe isn't blamed for a frame" with scenarios {
  (side, scenario): (Side, BuiltIn) = each((:a, :simultaneous_data), (:b, :half_close))
  with_peers(() => {
    report = simulate(() => run_pair(pair_with(side, none, :repeating), scenario.scenario()))

    // If the simulation breaks its streams, the probe exits with 1, and a fake peer with 3.
    if report.verdict is :failed(blamed, fault) {
      expect fault is :bad_exit(:signal(9 | 15)) | :not_started(_)
        or fault == :bad_exit(:code(if blamed == side { 1 } else { 3 }))
    }

    if not Sim.has_faults() { expect report.verdict == :passed }
  })
}

// The hold has to outlast any freeze, or a hasty peer would wake to find the data already there.
test "no fault lets a buggy peer pass" with scenarios {
  (b, scenario): (Style, BuiltIn) =
    each((:hasty, :byte_by_byte), (:lossy, :half_close), (:deaf, :simultaneous_close))

  with_peers(() => {
    report = always(
      () => Tap.is_faithful(),
      () => simulate(
        () => run_pair((:repeating, b), scenario.scenario(), hold: 15m, timeout: 45m + 10s)
      ),
    )
    expect report.verdict != :passed
  })
}

test "no order of events fails a correct pair" with scenarios {
  scenario: BuiltIn = each(:half_close, :simultaneous_close, :simultaneous_data)
  with_peers(() => {
    expect simulate(only: [], () => run_pair((:repeating, :plain), scenario.scenario())).verdict
      == :passed
  })
}

test "no order of events fails a correct peer of the probe" with scenarios {
  (side, scenario): (Side, BuiltIn) = each((:a, :half_close), (:b, :simultaneous_data))
  with_peers(() => {
    expect simulate(
      only: [],
      () => run_pair(pair_with(side, none, :repeating), scenario.scenario()),
    ).verdict == :passed
  })
}
