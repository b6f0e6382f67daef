// Simulated runs in which the FINs are to cross.
import exec { Script }
import sim
import tasks
import server/scenarios
import ./fake_pair {
  await_frames, pair_with, run_pair, with_peer, with_peers, with_slow_start, write_frame,
}
import ./fake_peer { Style }
import ./frames { Frame, Parser }
import ./helpers { as_text, data_frame, fin, fin_ack, scenario_from }
import ./implementation
import ./scenario { Side }
import ./tap { Streams, Tap }

with Tap = Streams.new()

type Small = Int where 0 <= it <= 9

// A correct side that's slow to start, expects no data and writes DATA frames of these sizes. It
// either waits for an ACK after each, or pauses for just under --hold before its FIN.
fn send_in_frames(sizes: [Small], waits_for_acks: Bool) {
  var parser = Parser.new(), got = List<Frame>(), sent = 0
  _ = tasks.sleep(2s)
  for at, size in sizes {
    write_frame(data_frame(sent, sent + size))
    sent += size
    if waits_for_acks { await_frames(edit parser, edit got, :ack, at + 1) }
  }

  if not waits_for_acks { _ = tasks.sleep(299ms) }
  write_frame(fin(sent))
  await_frames(edit parser, edit got, :fin, 1)
  write_frame(fin_ack(0))
  await_frames(edit parser, edit got, :fin_ack, 1)
}

test "a FIN is kept for a side that's slow to start, and the data ahead of it isn't"
    with scenarios {
  sim.set_max_delay(0ms)
  slow = each(Side.all)
  scenario = scenario_from("a sends 10\nb sends 10\nfins cross")
  with_slow_start(slow, 9s, () => {
    report = run_pair((:plain, :plain), scenario)
    expect report.verdict == :passed and report.shortfall is none
    lines = report.transcript.lines()
    expect lines.has("     2.0  {slow.name} received DATA seq=0 len=10 00010203040506070809")
    expect lines.has("  9000.0  {slow.name} received FIN seq=10")
  })
}

test "a FIN that's to cross still has its delay, holds and splits" with scenarios {
  sim.set_max_delay(0ms)
  scenario = scenario_from("fins cross\na hold FIN 1 for 5s\nb split FIN 1 after 3 for 20s")
  with_slow_start(:a, 1s, () => {
    began = Clock.monotonic()
    expect run_pair((:plain, :plain), scenario).verdict == :passed
    reads = Side.all.map(side => Tap.reads_of(side).map(((at, size)) => (at - began, size)))
    expect reads[0][..2] == [(1s, 3), (21s, 4)] and reads[1][0] == (6002ms, 7)
  })
}

// The probe's long stream is behind its FIN, so the relay never even reads the ACK that's needed.
test "a side that waits for an ACK before it closes passes, with 'fins cross' unused"
    with scenarios {
  (other, length): (Style?, Int) = each((:plain, 10), (:repeating, 10), (none, 100_000))
  waiter = each(Side.all)
  hold = each(0s, 300ms, 1h)
  scenario =
    scenario_from("{waiter.name} sends 5000\nfins cross\n{waiter.peer().name} sends {length}")
  with_slow_start(waiter, 2s, () => {
    report = run_pair(pair_with(waiter, :windowed, other), scenario, hold: hold, timeout: 3s)
    expect report.verdict == :passed and report.shortfall == :unused_lines([3])
    expect report.transcript.count("{waiter.peer().name}'s FIN is let go without crossing") == 1
  })
}

test "whatever DATA a side writes, it passes, and FINs cross unless it waits for an ACK" (
  side: Side,
  sizes: List<Small>,
  waits_for_acks: Bool,
  is_held: Bool,
) with scenarios {
  sim.set_max_delay(0ms)  // A side that woke late would have paused for too long.
  hold = if is_held and not sizes.is_empty() { "{side.name} hold DATA 1 for 5s" } else { "" }
  scenario = scenario_from("fins cross\n{side.name} sends {sizes.sum()}\n{hold}")
  with_peer(
    _ => {
      send_in_frames(sizes, waits_for_acks) catch _ { return 3 }
      0
    },
    () => {
      report = run_pair(pair_with(side, :plain, none), scenario)
      expect report.verdict == :passed
      expect report.shortfall
        == if waits_for_acks and not sizes.is_empty() { :unused_lines([2]) } else { none }
    },
  )
}

test "the relay's own pacing of a long stream is never taken for a wait for an ACK" with scenarios {
  hold = each(0s, 300ms)
  if hold == 0s { sim.set_max_delay(0ms) }  // A read that's late would look like a pause.
  scenario = scenario_from("a sends 10\nb sends 200000\nfins cross\nb hold byte 150000 for 5s")
  a: Style? = each(:plain, none)
  with_slow_start(each(Side.all), 2s, () => {
    report = run_pair((a, :plain), scenario, hold: hold)
    expect report.verdict == :passed and report.shortfall is none
  })
}

test "a side that never closes times out, and --hold is only added if the relay gave up on it"
    with scenarios {
  sim.set_max_delay(0ms)  // The transcript has exact times.
  (output, limit): (Text, Duration) = each(("", 10s), (as_text(data_frame(0, 1)), 10.3s))
  with_peers(() => {
    Exec.register(implementation.own_program, Script { steps: [:stdout(output), :sleep(24h)] }, [
      "b-plain",
    ])
    report = run_pair((:plain, :plain), scenario_from("b sends 10\nfins cross"))
    expect report.verdict == :timed_out
    expect report.transcript.contains("{limit.ms()}.0  VERDICT")
  })
}
