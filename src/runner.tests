// Simulated runs: correct pairs pass, hasty sides don't, and each process feels the relay's pacing.
// The other runner_*.tests have the runs with faults, with crossing FINs and with unusual endings.
import exec { Script }
import io
import sim
import server/scenarios
import ./fake_pair {
  pair_with, run_pair, tapped_peer, with_peer, with_peers, with_slow_start, write_frame,
}
import ./fake_peer { CorrectStyle, FrameSize, Style }
import ./frames { Kind }
import ./helpers { data_frame, fin, fin_ack, scenario_from }
import ./scenario { BuiltIn }
import ./tap { Streams, Tap }
import ./verdict { Fault }

with Tap = Streams.new()

type FrameCount = Int where 1 <= it <= 60
type Kilobytes = Int where 0 <= it <= 200
type EarlyMs = Int where 100 <= it <= 900
type Small = Int where 0 <= it <= 9
type Length = Int where 0 <= it <= 2500
data DrawnSide { style: CorrectStyle?, sends: Length, chunks: Small }
data DrawnWait { side: Side, kind: Kind?, number: Small, after: Small, seconds: Small }

test "a correct pair gets every byte, and only ever a prefix of what was sent" with scenarios {
  a: Style = each(:plain, :windowed)
  b: Style = each(:plain, :windowed)
  scenario = each(BuiltIn.all)
  with_peers(() => {
    report = always(() => Tap.is_faithful(), () => run_pair((a, b), scenario.scenario()))
    expect report.verdict == :passed and Tap.is_complete()
  })
}

// src/protocol.stet could be too strict, and the referee would still be proved to agree with it.
test "a correct pair passes whatever its frames' sizes" (
  a: (CorrectStyle, FrameCount),
  b: (CorrectStyle, FrameCount),
  scenario: BuiltIn,
) with scenarios {
  sizes: [FrameSize; 2] = [
    Int(scenario.a_sends).ceil_div(a.1).clamp(1, 0xffff),
    Int(scenario.b_sends).ceil_div(b.1).clamp(1, 0xffff),
  ]
  with_peer(
    program => tapped_peer(program, sizes),
    () => {
      expect run_pair((a.0, b.0), scenario.scenario()).verdict == :passed and Tap.is_faithful()
    },
  )
}

test "a correct peer passes against the probe whatever its frames' size" (
  side: Side,
  style: CorrectStyle,
  frames: FrameCount,
  scenario: BuiltIn,
) with scenarios {
  size: FrameSize =
    Int(scenario.scenario().bytes_from(side.peer())).ceil_div(frames).clamp(1, 0xffff)
  with_peer(
    program => tapped_peer(program, [size; 2]),
    () => {
      expect run_pair(pair_with(side, none, style), scenario.scenario()).verdict == :passed
    },
  )
}

// Its waits may add up to far more than the timeout.
test "a correct pair passes any scenario that a file can describe" (
  a: DrawnSide,
  b: DrawnSide,
  b_closes_first: Bool,
  fins_cross: Bool,
  waits: List<DrawnWait>,
) with scenarios {
  set_time_limit(120s)
  var lines = if b_closes_first { "b closes first\n" } else { "" }
  if fins_cross { lines.add("fins cross\n") }
  for (name, side) in [("a", a), ("b", b)] {
    lines.add("{name} sends {side.sends}\n")
    if side.chunks > 0 {
      lines.add("{name} chunks {side.chunks.pow(2) + side.sends / 100}\n")
    }
  }

  for wait in waits {
    length = if wait.side is :a { a.sends } else { b.sends }
    frame = if wait.kind is none and length > 0 {
      "byte {(length - 1) * wait.number / 9}"
    } else {
      "{(wait.kind else :payload).label} {wait.number / 3 + 1}"
    }

    place = if wait.after == 0 { "hold {frame}" } else { "split {frame} after {wait.after}" }
    lines.add("{wait.side.name} {place} for {wait.seconds * 3}s\n")
  }

  scenario = scenario_from(lines)
  with_peers(() => {
    report = run_pair((a.style, b.style), scenario)
    expect report.verdict == :passed
    expect a.style is none or b.style is none or Tap.is_faithful()
    if scenario.crossing is some(:line(line)) {
      is_unused = report.shortfall is some(:unused_lines(unused)) and unused.has(line)
      expect not is_unused or a.style == :windowed or b.style == :windowed
      expect a.style is none or b.style is none or is_unused != Tap.did_fins_cross()
    }
  })
}

test "a hasty peer that's slow to start is caught by a hold that outlasts the wait" with scenarios {
  slow_start = 1s
  with_slow_start(:b, slow_start, () => {
    expect run_pair(
      (:repeating, :hasty),
      BuiltIn.byte_by_byte.scenario(),
      hold: slow_start * 2,
    ).verdict == :failed(:b, :final_ack_before_data(0, 40))
  })
}

// Side b writes its data, its FIN and its final acknowledgment without reading anything. Its data
// is held for longer than the frame of a's that makes that acknowledgment due.
test "a final acknowledgment that's 100 ms early fails, however much is waiting ahead of it" (
  backlog: Kilobytes,
  early: EarlyMs,
  is_fin_last: Bool,
  chunks: Small,
) with scenarios {
  set_time_limit(120s)
  sim.set_max_delay(0ms)  // A side that woke late wouldn't be as early.
  scenario = scenario_from("""
    a sends 1
    a hold {if is_fin_last { "FIN" } else { "DATA" }} 1 for 1s
    {if chunks > 0 { "a chunks {chunks}" } else { "" }}
    b closes first
    b sends {backlog * 1000}
    b hold {if backlog > 0 { "DATA" } else { "FIN" }} 1 for 5s
    """)
  with_peer(
    program => {
      if program.starts_with("a") { return tapped_peer(program) }
      {
        for at in 0..backlog { write_frame(data_frame(at * 1000, at * 1000 + 1000)) }
        write_frame(fin(backlog * 1000))
        _ = tasks.sleep(1s - 1ms * early)
        write_frame(fin_ack(1))
        _ = io.read_stdin()
      } catch _ {
        return 3
      }

      0
    },
    () => {
      (a, fault): (Style, Fault) = if is_fin_last {
        (:plain, :final_ack_before_fin)
      } else {
        (:repeating, :final_ack_before_data(0, 1))
      }

      expect run_pair((a, :plain), scenario).verdict == :failed(:b, fault)
    },
  )
}

test "a process feels the hold and the cuts" with scenarios {
  sim.set_max_delay(0ms)
  with_peers(() => {
    began = Clock.monotonic()
    expect run_pair((:plain, :plain), BuiltIn.byte_by_byte.scenario(), hold: 1s).verdict == :passed

    // a's DATA and FIN have 54 bytes, and the first waits for the delay and the hold.
    reads = Tap.reads_of(:b).map(((at, size)) => (at - began, size))
    expect reads[..54] == List.filled_by(54, at => (1002ms + 1ms * at, 1))
  })
}

test "a process feels its peer's holds and splits, and not its own" with scenarios {
  sim.set_max_delay(0ms)
  scenario = scenario_from("""
    a sends 10
    a chunks 100
    a hold byte 9 for 20s
    a split DATA 1 after 8
    a split FIN 1 after 6 for 30s
    """)
  with_peers(() => {
    began = Clock.monotonic()
    expect run_pair((:plain, :plain), scenario).verdict == :passed
    reads = Side.all.map(side => Tap.reads_of(side).map(((at, size)) => (at - began, size)))
    expect reads[1][..3] == [(20_002ms, 8), (20_302ms, 15), (50_302ms, 1)]
    expect reads[0] == [(20_304ms, 7), (50_304ms, 7), (50_305ms, 7)]
  })
}

test "a sender isn't read to its end while its first DATA is held" with scenarios {
  with_peers(() => {
    lines = run_pair((:plain, :plain), BuiltIn.unsent_data.scenario()).transcript.lines()
    expect lines.find_where(it => it.contains("b received DATA")) is some(released)
      and lines.find_where(it => it.contains("a sent FIN")) is some(closed)
      and released < closed
  })
}

test "a chunk isn't counted as delivered while the pipe to its reader is full" with scenarios {
  with_peers(() => {
    Exec.register(implementation.own_program, Script { steps: [:sleep(24h)] }, ["b-plain"])
    report = run_pair((:plain, :plain), BuiltIn.unsent_data.scenario())
    expect report.verdict == :timed_out
    expect report.transcript.contains("b received DATA seq=0 ")
    expect not report.transcript.contains("b received FIN")
  })
}

test "a reader that lets its pipe fill still gets every byte" with scenarios {
  with_slow_start(:b, 1s, () => {
    report = always(
      () => Tap.is_faithful(),
      () => run_pair((:plain, :plain), BuiltIn.unsent_data.scenario()),
    )
    expect report.verdict == :passed and Tap.is_complete()
  })
}
