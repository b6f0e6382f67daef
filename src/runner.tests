// Simulated runs.
import exec { Script }
import io
import sim
import server/scenarios
import ./fake_keeper
import ./fake_pair {
  Pair, await_frames, pair_with, run_pair, tapped_peer, with_peer, with_peers, with_slow_start,
  write_frame,
}
import ./fake_peer { CorrectStyle, FrameSize, Style }
import ./frames { Frame, Kind, Parser }
import ./helpers { ack, as_text, data_frame, encode, fin, fin_ack, scenario_from }
import ./scenario { BuiltIn }
import ./tap { Streams, Tap }
import ./verdict { Fault }

with Tap = Streams.new()

// Runs a correct pair while anything may fail, and checks what has to hold even then.
fn run_with_faults(pair: Pair, scenario: Scenario) -> Report {
  report = always(
    () => Tap.is_faithful() and Tap.closes_in_order(scenario),
    () => simulate(() => run_pair(pair, scenario)),
  )

  expect report.transcript.contains("VERDICT: {report.verdict.describe()}\n")
  expect report.transcript.count("VERDICT") == 1

  // The simulation may hang a process, signal it, refuse to start it or break its streams, on
  // which a fake peer exits with 3. A correct pair fails for that, but never for breaking the
  // protocol.
  if report.verdict is :failed(_, fault) {
    expect fault is :bad_exit(:signal(9 | 15) | :code(3)) | :not_started(_)
  }

  if not Sim.has_faults() { expect report.verdict == :passed }
  report
}

test "a correct pair gets every byte, and only ever a prefix of what was sent" with scenarios {
  a: Style = each(:plain, :windowed)
  b: Style = each(:plain, :windowed)
  scenario = each(BuiltIn.all)
  with_peers(() => {
    report = always(() => Tap.is_faithful(), () => run_pair((a, b), scenario.scenario()))
    expect report.verdict == :passed and Tap.is_complete()
  })
}

type FrameCount = Int where 1 <= it <= 60

// src/protocol.stet could be too strict, and the referee would still be proved to agree with it.
test "a correct pair passes whatever its frames' sizes" (
  a: (CorrectStyle, FrameCount),
  b: (CorrectStyle, FrameCount),
  scenario: BuiltIn,
) with scenarios {
  sizes: [FrameSize; 2] = [
    Int(scenario.a_sends).ceil_div(a.1).clamp(1, 0xffff),
    Int(scenario.b_sends).ceil_div(b.1).clamp(1, 0xffff),
  ]
  with_peer(
    program => tapped_peer(program, sizes),
    () => {
      expect run_pair((a.0, b.0), scenario.scenario()).verdict == :passed and Tap.is_faithful()
    },
  )
}

test "whatever fails, the bytes stay a prefix, and no data arrives after its final acknowledgment"
    with scenarios {
  scenario: BuiltIn = each(:half_close, :simultaneous_close, :data_with_fin)
  with_peers(() => {
    _ = run_with_faults((:repeating, :windowed), scenario.scenario())
  })
}

test "no order of events fails a correct pair" with scenarios {
  scenario: BuiltIn = each(:half_close, :simultaneous_close, :simultaneous_data)
  with_peers(() => {
    expect simulate(only: [], () => run_pair((:repeating, :plain), scenario.scenario())).verdict
      == :passed
  })
}

// The hold has to outlast any freeze, or a hasty peer would wake to find the data already there.
test "no fault lets a buggy peer pass" with scenarios {
  (b, scenario): (Style, BuiltIn) =
    each((:hasty, :byte_by_byte), (:lossy, :half_close), (:deaf, :simultaneous_close))

  with_peers(() => {
    report = always(
      () => Tap.is_faithful(),
      () => simulate(
        () => run_pair((:repeating, b), scenario.scenario(), hold: 15m, timeout: 45m + 10s)
      ),
    )
    expect report.verdict != :passed
  })
}

test "a hasty peer that's slow to start is caught by a hold that outlasts the wait" with scenarios {
  slow_start = 1s
  with_slow_start(:b, slow_start, () => {
    expect run_pair(
      (:repeating, :hasty),
      BuiltIn.byte_by_byte.scenario(),
      hold: slow_start * 2,
    ).verdict == :failed(:b, :final_ack_before_data(0, 40))
  })
}

test "a process feels the hold and the cuts" with scenarios {
  sim.set_max_delay(0ms)
  with_peers(() => {
    began = Clock.monotonic()
    expect run_pair((:plain, :plain), BuiltIn.byte_by_byte.scenario(), hold: 1s).verdict == :passed

    // a's DATA and FIN have 54 bytes, and the first waits for the delay and the hold.
    reads = Tap.reads_of(:b).map(((at, size)) => (at - began, size))
    expect reads[..54] == List.filled_by(54, at => (1002ms + 1ms * at, 1))
  })
}

test "a chunk isn't counted as delivered while the pipe to its reader is full" with scenarios {
  with_peers(() => {
    Exec.register(implementation.own_program, Script { steps: [:sleep(24h)] }, ["b-plain"])
    report = run_pair((:plain, :plain), BuiltIn.unsent_data.scenario())
    expect report.verdict == :timed_out
    expect report.transcript.contains("b received DATA seq=0 ")
    expect not report.transcript.contains("b received FIN")
  })
}

// A correct peer that lingers until its input ends, and then takes `last_wait` more to exit. Until
// its input ends, it also repeats an ACK with this period.
fn lingering_peer(program: Str, period: Duration, last_wait: Duration) -> u8 {
  (code, _) = tasks.race(
    () => {
      outcome = tapped_peer(program)
      _ = io.read_stdin() catch _ { return 3 }
      outcome
    },
    () => while tasks.sleep(period) is :woke {
      io.write_stdout(encode(ack(0))) catch _ {}
    },
  )
  _ = tasks.sleep(last_wait)
  code
}

fn with_lingering_peers(period: Duration, last_wait: Duration, scene: fn()) {
  with_peer(program => lingering_peer(program, period, last_wait), scene)
}

test "sides that keep repeating a frame still see their inputs end" with scenarios {
  with_lingering_peers(50ms, 0s, () => {
    expect run_pair((:plain, :plain), BuiltIn.empty_close.scenario(), delay: 100ms).verdict
      == :passed
  })
}

// The run has time for one such wait, but not for one after the other.
test "neither side's input stays open until the other exits" with scenarios {
  with_lingering_peers(24h, 6s, () => {
    expect run_pair((:plain, :plain), BuiltIn.empty_close.scenario()).verdict == :passed
  })
}

// A shorter period would take all of byte-by-byte's chunks.
type PeriodMs = Int where 10 <= it <= 200
type DelayMs = Int where 0 <= it <= 200

test "a lingering pair passes whatever the delay, and however often it repeats itself" (
  scenario: BuiltIn,
  period: PeriodMs,
  delay: DelayMs,
) with scenarios {
  with_lingering_peers(1ms * period, 6s, () => {
    expect run_pair((:plain, :plain), scenario.scenario(), delay: 1ms * delay).verdict == :passed
  })
}

type PauseMs = Int where 1 <= it <= 50

// Runs share a core, so one that's read without a pause takes the time that the others need.
test "frames that can't be delivered are read ten times a second, and none is missed" (
  spinner: Side,
  pause: PauseMs,
) with scenarios {
  sim.set_max_delay(0ms)  // The transcript has exact times.
  count = 1000 / pause
  with_peer(
    program => {
      code = tapped_peer(program)
      if program.starts_with(spinner.name) {
        _ = io.read_stdin() catch _ { return 3 }
        for _ in 0..count {
          _ = tasks.sleep(1ms * pause)
          io.write_stdout(encode(ack(0))) catch _ { return 3 }
        }
      }

      code
    },
    () => {
      report = run_pair((:plain, :plain), BuiltIn.half_close.scenario())
      times =
        report.transcript.lines().filter(it => it.contains("too late")).map(it => Text(it[..8]))
      expect report.verdict == :passed and times.size == count
      expect Set.of(times).size is 10 | 11
    },
  )
}

test "a sender isn't read to its end while its first DATA is held" with scenarios {
  with_peers(() => {
    lines = run_pair((:plain, :plain), BuiltIn.unsent_data.scenario()).transcript.lines()
    expect lines.find_where(it => it.contains("b received DATA")) is some(released)
      and lines.find_where(it => it.contains("a sent FIN")) is some(closed)
      and released < closed
  })
}

test "a reader that lets its pipe fill still gets every byte" with scenarios {
  with_slow_start(:b, 1s, () => {
    report = always(
      () => Tap.is_faithful(),
      () => run_pair((:plain, :plain), BuiltIn.unsent_data.scenario()),
    )
    expect report.verdict == :passed and Tap.is_complete()
  })
}

test "a correct peer passes against the probe whatever its frames' size" (
  side: Side,
  style: CorrectStyle,
  frames: FrameCount,
  scenario: BuiltIn,
) with scenarios {
  size: FrameSize =
    Int(scenario.scenario().bytes_from(side.peer())).ceil_div(frames).clamp(1, 0xffff)
  with_peer(
    program => tapped_peer(program, [size; 2]),
    () => {
      expect run_pair(pair_with(side, none, style), scenario.scenario()).verdict == :passed
    },
  )
}

test "a peer that lingers and repeats itself passes against the probe" with scenarios {
  with_lingering_peers(50ms, 6s, () => {
    pair = pair_with(each(Side.all), none, :plain)
    expect run_pair(pair, each(BuiltIn.all).scenario()).verdict == :passed
  })
}

test "whatever fails, the probe isn't blamed for a frame" with scenarios {
  (side, scenario): (Side, BuiltIn) = each((:a, :simultaneous_data), (:b, :half_close))
  with_peers(() => {
    report = simulate(() => run_pair(pair_with(side, none, :repeating), scenario.scenario()))

    // If the simulation breaks its streams, the probe exits with 1, and a fake peer with 3.
    if report.verdict is :failed(blamed, fault) {
      expect fault is :bad_exit(:signal(9 | 15)) | :not_started(_)
        or fault == :bad_exit(:code(if blamed == side { 1 } else { 3 }))
    }

    if not Sim.has_faults() { expect report.verdict == :passed }
  })
}

test "no order of events fails a correct peer of the probe" with scenarios {
  (side, scenario): (Side, BuiltIn) = each((:a, :half_close), (:b, :simultaneous_data))
  with_peers(() => {
    expect simulate(
      only: [],
      () => run_pair(pair_with(side, none, :repeating), scenario.scenario()),
    ).verdict == :passed
  })
}

test "a process feels its peer's holds and splits, and not its own" with scenarios {
  sim.set_max_delay(0ms)
  scenario = scenario_from("""
    a sends 10
    a chunks 100
    a hold byte 9 for 20s
    a split DATA 1 after 8
    a split FIN 1 after 6 for 30s
    """)
  with_peers(() => {
    began = Clock.monotonic()
    expect run_pair((:plain, :plain), scenario).verdict == :passed
    reads = Side.all.map(side => Tap.reads_of(side).map(((at, size)) => (at - began, size)))
    expect reads[1][..3] == [(20_002ms, 8), (20_302ms, 15), (50_302ms, 1)]
    expect reads[0] == [(20_304ms, 7), (50_304ms, 7), (50_305ms, 7)]
  })
}

type Length = Int where 0 <= it <= 2500
type Small = Int where 0 <= it <= 9
data DrawnSide { style: CorrectStyle?, sends: Length, chunks: Small }
data DrawnWait { side: Side, kind: Kind?, number: Small, after: Small, seconds: Small }

// Its waits may add up to far more than the timeout.
test "a correct pair passes any scenario that a file can describe" (
  a: DrawnSide,
  b: DrawnSide,
  b_closes_first: Bool,
  fins_cross: Bool,
  waits: List<DrawnWait>,
) with scenarios {
  set_time_limit(120s)
  var lines = if b_closes_first { "b closes first\n" } else { "" }
  if fins_cross { lines.add("fins cross\n") }
  for (name, side) in [("a", a), ("b", b)] {
    lines.add("{name} sends {side.sends}\n")
    if side.chunks > 0 {
      lines.add("{name} chunks {side.chunks.pow(2) + side.sends / 100}\n")
    }
  }

  for wait in waits {
    length = if wait.side is :a { a.sends } else { b.sends }
    frame = if wait.kind is none and length > 0 {
      "byte {(length - 1) * wait.number / 9}"
    } else {
      "{(wait.kind else :payload).label} {wait.number / 3 + 1}"
    }

    place = if wait.after == 0 { "hold {frame}" } else { "split {frame} after {wait.after}" }
    lines.add("{wait.side.name} {place} for {wait.seconds * 3}s\n")
  }

  scenario = scenario_from(lines)
  with_peers(() => {
    report = run_pair((a.style, b.style), scenario)
    expect report.verdict == :passed
    expect a.style is none or b.style is none or Tap.is_faithful()
    if scenario.crossing_line is some(line) {
      is_unused = report.unused_lines.has(line)
      expect not is_unused or a.style == :windowed or b.style == :windowed
      expect a.style is none or b.style is none or is_unused != Tap.did_fins_cross()
    }
  })
}

test "whatever fails, holds and splits keep the bytes a prefix, and the close in order"
    with scenarios {
  scenario = scenario_from("""
    a sends 30
    b sends 20
    b closes first
    a chunks 40
    a split byte 29 after 36
    b hold DATA 1
    b split FIN_ACK 1 after 6
    """)
  with_peers(() => { _ = run_with_faults((:repeating, :windowed), scenario) })
}

// The relay is leaving this side unread when it exits, since its frames can't be delivered.
test "a frame that's written just before the last exit still uses its line" with scenarios {
  scenario = scenario_from("b hold ACK 2\nb hold ACK 3")
  with_peer(
    program => {
      code = tapped_peer(program)
      if program.starts_with("b") {
        for pause in [1s, 10ms] {
          _ = tasks.sleep(pause)
          io.write_stdout(encode(ack(0))) catch _ { return 3 }
        }
      }

      code
    },
    () => {
      report = run_pair((:plain, :plain), scenario)
      expect report.verdict == :passed and report.unused_lines == [3]
    },
  )
}

test "a FIN is kept for a side that's slow to start, and the data ahead of it isn't"
    with scenarios {
  sim.set_max_delay(0ms)
  slow = each(Side.all)
  scenario = scenario_from("a sends 10\nb sends 10\nfins cross")
  with_slow_start(slow, 9s, () => {
    report = run_pair((:plain, :plain), scenario)
    expect report.verdict == :passed and report.unused_lines == []
    lines = report.transcript.lines()
    expect lines.has("     2.0  {slow.name} received DATA seq=0 len=10 00010203040506070809")
    expect lines.has("  9000.0  {slow.name} received FIN seq=10")
  })
}

test "a FIN that's to cross still has its delay, holds and splits" with scenarios {
  sim.set_max_delay(0ms)
  scenario = scenario_from("fins cross\na hold FIN 1 for 5s\nb split FIN 1 after 3 for 20s")
  with_slow_start(:a, 1s, () => {
    began = Clock.monotonic()
    expect run_pair((:plain, :plain), scenario).verdict == :passed
    reads = Side.all.map(side => Tap.reads_of(side).map(((at, size)) => (at - began, size)))
    expect reads[0][..2] == [(1s, 3), (21s, 4)] and reads[1][0] == (6002ms, 7)
  })
}

// The probe's long stream is behind its FIN, so the relay never even reads the ACK that's needed.
test "a side that waits for an ACK before it closes passes, with 'fins cross' unused"
    with scenarios {
  (other, length): (Style?, Int) = each((:plain, 10), (:repeating, 10), (none, 100_000))
  waiter = each(Side.all)
  hold = each(0s, 300ms, 1h)
  scenario =
    scenario_from("{waiter.name} sends 5000\nfins cross\n{waiter.peer().name} sends {length}")
  with_slow_start(waiter, 2s, () => {
    report = run_pair(pair_with(waiter, :windowed, other), scenario, hold: hold, timeout: 3s)
    expect report.verdict == :passed and report.unused_lines == [3]
    expect report.transcript.count("{waiter.peer().name}'s FIN is let go without crossing") == 1
  })
}

// A correct side that's slow to start, expects no data and writes DATA frames of these sizes. It
// either waits for an ACK after each, or pauses for just under --hold before its FIN.
fn send_in_frames(sizes: [Small], waits_for_acks: Bool) {
  var parser = Parser.new(), got = List<Frame>(), sent = 0
  _ = tasks.sleep(2s)
  for at, size in sizes {
    write_frame(data_frame(sent, sent + size))
    sent += size
    if waits_for_acks { await_frames(edit parser, edit got, :ack, at + 1) }
  }

  if not waits_for_acks { _ = tasks.sleep(299ms) }
  write_frame(fin(sent))
  await_frames(edit parser, edit got, :fin, 1)
  write_frame(fin_ack(0))
  await_frames(edit parser, edit got, :fin_ack, 1)
}

test "whatever DATA a side writes, it passes, and FINs cross unless it waits for an ACK" (
  side: Side,
  sizes: List<Small>,
  waits_for_acks: Bool,
  is_held: Bool,
) with scenarios {
  sim.set_max_delay(0ms)  // A side that woke late would have paused for too long.
  hold = if is_held and not sizes.is_empty() { "{side.name} hold DATA 1 for 5s" } else { "" }
  scenario = scenario_from("fins cross\n{side.name} sends {sizes.sum()}\n{hold}")
  with_peer(
    _ => {
      send_in_frames(sizes, waits_for_acks) catch _ { return 3 }
      0
    },
    () => {
      report = run_pair(pair_with(side, :plain, none), scenario)
      expect report.verdict == :passed
      expect report.unused_lines == if waits_for_acks and not sizes.is_empty() { [2] } else { [] }
    },
  )
}

test "the relay's own pacing of a long stream is never taken for a wait for an ACK" with scenarios {
  hold = each(0s, 300ms)
  if hold == 0s { sim.set_max_delay(0ms) }  // A read that's late would look like a pause.
  scenario = scenario_from("a sends 10\nb sends 200000\nfins cross\nb hold byte 150000 for 5s")
  a: Style? = each(:plain, none)
  with_slow_start(each(Side.all), 2s, () => {
    report = run_pair((a, :plain), scenario, hold: hold)
    expect report.verdict == :passed and report.unused_lines == []
  })
}

test "a side that never closes times out, and --hold is only added if the relay gave up on it"
    with scenarios {
  sim.set_max_delay(0ms)  // The transcript has exact times.
  (output, limit): (Text, Duration) = each(("", 10s), (as_text(data_frame(0, 1)), 10.3s))
  with_peers(() => {
    Exec.register(implementation.own_program, Script { steps: [:stdout(output), :sleep(24h)] }, [
      "b-plain",
    ])
    report = run_pair((:plain, :plain), scenario_from("b sends 10\nfins cross"))
    expect report.verdict == :timed_out
    expect report.transcript.contains("{limit.ms()}.0  VERDICT")
  })
}

test "whatever fails, FINs cross or are listed as unused, and the close stays in order"
    with scenarios {
  scenario = scenario_from("fins cross\na sends 30\nb sends 20\na split FIN 1 after 1")
  b: Style = each(:plain, :windowed)
  with_peers(() => {
    report = run_with_faults((:repeating, b), scenario)
    if report.verdict is :passed {
      expect report.unused_lines == if Tap.did_fins_cross() { [] } else { [2] }
    }
  })
}

// Side a of empty-close, up to the final acknowledgment that it has to give.
fn close_but_for_final_ack() {
  var parser = Parser.new(), got = List<Frame>()
  write_frame(fin(0))
  await_frames(edit parser, edit got, :fin_ack, 1)
  await_frames(edit parser, edit got, :fin, 1)
}

type PieceSize = Int where 1 <= it <= 9
type Tenths = Int where 0 <= it <= 5

// Some bytes that come through a filter, this many tenths of a second after the ones before.
data Piece { size: PieceSize, tenths: Tenths }

test "a side that has exited with 0 is judged by all that follows without a silence of --hold" (
  written_first: Small,
  pieces: List<Piece>,
  code: Small,
) with scenarios {
  sim.set_max_delay(0ms)  // A piece that came late would look like a silence.
  exit_code: u8 = if code == 7 { 7 } else { 0 }
  last_frames = encode(ack(0)) + encode(fin_ack(0))
  var heard = Int(written_first), waited = 0s
  for piece in pieces {
    if piece.tenths == 5 or heard >= last_frames.size { break }
    heard += piece.size
    waited += 100ms * piece.tenths
  }

  (expected, time): (Verdict, Duration) = if exit_code != 0 {
    (:failed(:a, :bad_exit(:code(7))), 0s)
  } else if heard >= last_frames.size {
    (:passed, waited)
  } else if heard % 7 > 0 {
    (:failed(:a, :partial_frame(heard % 7)), waited + 450ms)
  } else {
    (:failed(:a, :early_exit), waited + 450ms)
  }

  scenarios.run(
    () => 0,
    autostart: false,
    other_programs: _ => if Env.args()[1] == "b-plain" {
      fake_keeper.run(program => tapped_peer(program))
    } else {
      fake_keeper.run_with_leftover(
        () => {
          close_but_for_final_ack() catch _ { return 3 }
          io.write_stdout(last_frames[..written_first]) catch _ { return 3 }
          exit_code
        },
        () => trickle(last_frames[written_first..], pieces) catch _ {},
      )
    },
    () => {
      began = Clock.monotonic()
      expect run_pair((:plain, :plain), BuiltIn.empty_close.scenario(), hold: 450ms).verdict
        == expected
      expect time <= Clock.monotonic() - began < time + 50ms
    },
  )
}

fn trickle(bytes: [u8], pieces: [Piece]) {
  var rest = bytes
  for piece in pieces {
    if rest.is_empty() or tasks.sleep(100ms * piece.tenths) is not :woke { return }
    io.write_stdout(rest.first_items(piece.size))
    rest = rest[min(piece.size, rest.size)..]
  }
}

type Hundreds = Int where 0 <= it <= 1000

test "a transcript ends with all that a side said before its fault, up to 16 KiB" (
  talker: Side,
  lines: List<Hundreds>,
  is_garbled: Bool,
) with scenarios {
  said = lines.first_items(6).map(size => "{"x".repeat(size * 100)}\n").join("") + "closing early\n"
  fault: List<u8> = if is_garbled { [0] } else { encode(ack(1)) }
  with_peer(
    program => {
      if program.starts_with(talker.name) {
        io.print_error(said.trim_end())
        io.write_stdout(fault) catch _ { return 3 }
      }

      _ = tasks.sleep(24h)
      0
    },
    () => {
      mark = if said.size > 16_384 {
        "({(said.size - 16_384).with_noun("byte", "bytes")} left out)\n"
      } else {
        ""
      }

      kept = said.last_bytes(16_384).lines().map(line => "  {line}\n").join("")
      expect run_pair((:plain, :plain), BuiltIn.empty_close.scenario()).transcript
        .contains("Standard error of {talker.name}:\n{mark}{kept}\n")
    },
  )
}

type Kilobytes = Int where 0 <= it <= 200
type EarlyMs = Int where 100 <= it <= 900

// Side b writes its data, its FIN and its final acknowledgment without reading anything. Its data
// is held for longer than the frame of a's that makes that acknowledgment due.
test "a final acknowledgment that's 100 ms early fails, however much is waiting ahead of it" (
  backlog: Kilobytes,
  early: EarlyMs,
  is_fin_last: Bool,
  chunks: Small,
) with scenarios {
  set_time_limit(120s)
  sim.set_max_delay(0ms)  // A side that woke late wouldn't be as early.
  scenario = scenario_from("""
    a sends 1
    a hold {if is_fin_last { "FIN" } else { "DATA" }} 1 for 1s
    {if chunks > 0 { "a chunks {chunks}" } else { "" }}
    b closes first
    b sends {backlog * 1000}
    b hold {if backlog > 0 { "DATA" } else { "FIN" }} 1 for 5s
    """)
  with_peer(
    program => {
      if program.starts_with("a") { return tapped_peer(program) }
      {
        for at in 0..backlog { write_frame(data_frame(at * 1000, at * 1000 + 1000)) }
        write_frame(fin(backlog * 1000))
        _ = tasks.sleep(1s - 1ms * early)
        write_frame(fin_ack(1))
        _ = io.read_stdin()
      } catch _ {
        return 3
      }

      0
    },
    () => {
      (a, fault): (Style, Fault) = if is_fin_last {
        (:plain, :final_ack_before_fin)
      } else {
        (:repeating, :final_ack_before_data(0, 1))
      }

      expect run_pair((a, :plain), scenario).verdict == :failed(:b, fault)
    },
  )
}
