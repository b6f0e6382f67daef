// How simulated runs end: with sides that linger, write too late, exit through a filter or say why
// they failed.
import io
import sim
import tasks
import server/scenarios
import ./fake_keeper
import ./fake_pair { await_frames, pair_with, run_pair, tapped_peer, with_peer, write_frame }
import ./frames { Frame, Parser }
import ./helpers { ack, encode, fin, fin_ack, scenario_from }
import ./scenario { BuiltIn, Side }
import ./tap { Streams, Tap }
import ./verdict { Verdict }

with Tap = Streams.new()

// A shorter period would take all of byte-by-byte's chunks.
type PeriodMs = Int where 10 <= it <= 200
type DelayMs = Int where 0 <= it <= 200
type PauseMs = Int where 1 <= it <= 50
type Small = Int where 0 <= it <= 9
type Hundreds = Int where 0 <= it <= 1000
type PieceSize = Int where 1 <= it <= 9
type Tenths = Int where 0 <= it <= 5

// Some bytes that come through a filter, this many tenths of a second after the ones before.
data Piece { size: PieceSize, tenths: Tenths }

// A correct peer that lingers until its input ends, and then takes `last_wait` more to exit. Until
// its input ends, it also repeats an ACK with this period.
fn lingering_peer(program: Str, period: Duration, last_wait: Duration) -> u8 {
  (code, _) = tasks.race(
    () => {
      outcome = tapped_peer(program)
      _ = io.read_stdin() catch _ { return 3 }
      outcome
    },
    () => while tasks.sleep(period) is :woke {
      io.write_stdout(encode(ack(0))) catch _ {}
    },
  )
  _ = tasks.sleep(last_wait)
  code
}

fn with_lingering_peers(period: Duration, last_wait: Duration, scene: fn()) {
  with_peer(program => lingering_peer(program, period, last_wait), scene)
}

// Side a of empty-close, up to the final acknowledgment that it has to give.
fn close_but_for_final_ack() {
  var parser = Parser.new(), got = List<Frame>()
  write_frame(fin(0))
  await_frames(edit parser, edit got, :fin_ack, 1)
  await_frames(edit parser, edit got, :fin, 1)
}

fn trickle(bytes: [u8], pieces: [Piece]) {
  var rest = bytes
  for piece in pieces {
    if rest.is_empty() or tasks.sleep(100ms * piece.tenths) is not :woke { return }
    io.write_stdout(rest.first_items(piece.size))
    rest = rest[min(piece.size, rest.size)..]
  }
}

test "sides that keep repeating a frame still see their inputs end" with scenarios {
  with_lingering_peers(50ms, 0s, () => {
    expect run_pair((:plain, :plain), BuiltIn.empty_close.scenario(), delay: 100ms).verdict
      == :passed
  })
}

// The run has time for one such wait, but not for one after the other.
test "neither side's input stays open until the other exits" with scenarios {
  with_lingering_peers(24h, 6s, () => {
    expect run_pair((:plain, :plain), BuiltIn.empty_close.scenario()).verdict == :passed
  })
}

test "a lingering pair passes whatever the delay, and however often it repeats itself" (
  scenario: BuiltIn,
  period: PeriodMs,
  delay: DelayMs,
) with scenarios {
  with_lingering_peers(1ms * period, 6s, () => {
    expect run_pair((:plain, :plain), scenario.scenario(), delay: 1ms * delay).verdict == :passed
  })
}

test "a peer that lingers and repeats itself passes against the probe" with scenarios {
  with_lingering_peers(50ms, 6s, () => {
    pair = pair_with(each(Side.all), none, :plain)
    expect run_pair(pair, each(BuiltIn.all).scenario()).verdict == :passed
  })
}

// Runs share a core, so one that's read without a pause takes the time that the others need.
test "frames that can't be delivered are read ten times a second, and none is missed" (
  spinner: Side,
  pause: PauseMs,
) with scenarios {
  sim.set_max_delay(0ms)  // The transcript has exact times.
  count = 1000 / pause
  with_peer(
    program => {
      code = tapped_peer(program)
      if program.starts_with(spinner.name) {
        _ = io.read_stdin() catch _ { return 3 }
        for _ in 0..count {
          _ = tasks.sleep(1ms * pause)
          io.write_stdout(encode(ack(0))) catch _ { return 3 }
        }
      }

      code
    },
    () => {
      report = run_pair((:plain, :plain), BuiltIn.half_close.scenario())
      times =
        report.transcript.lines().filter(it => it.contains("too late")).map(it => Text(it[..8]))
      expect report.verdict == :passed and times.size == count
      expect Set.of(times).size is 10 | 11
    },
  )
}

// The relay is leaving this side unread when it exits, since its frames can't be delivered.
test "a frame that's written just before the last exit still uses its line" with scenarios {
  scenario = scenario_from("b hold ACK 2\nb hold ACK 3")
  with_peer(
    program => {
      code = tapped_peer(program)
      if program.starts_with("b") {
        for pause in [1s, 10ms] {
          _ = tasks.sleep(pause)
          io.write_stdout(encode(ack(0))) catch _ { return 3 }
        }
      }

      code
    },
    () => {
      report = run_pair((:plain, :plain), scenario)
      expect report.verdict == :passed and report.shortfall == :unused_lines([3])
    },
  )
}

test "a side that has exited with 0 is judged by all that follows without a silence of --hold" (
  written_first: Small,
  pieces: List<Piece>,
  code: Small,
) with scenarios {
  sim.set_max_delay(0ms)  // A piece that came late would look like a silence.
  exit_code: u8 = if code == 7 { 7 } else { 0 }
  last_frames = encode(ack(0)) + encode(fin_ack(0))
  var heard = Int(written_first), waited = 0s
  for piece in pieces {
    if piece.tenths == 5 or heard >= last_frames.size { break }
    heard += piece.size
    waited += 100ms * piece.tenths
  }

  (expected, time): (Verdict, Duration) = if exit_code != 0 {
    (:failed(:a, :bad_exit(:code(7))), 0s)
  } else if heard >= last_frames.size {
    (:passed, waited)
  } else if heard % 7 > 0 {
    (:failed(:a, :partial_frame(heard % 7)), waited + 450ms)
  } else {
    (:failed(:a, :early_exit), waited + 450ms)
  }

  scenarios.run(
    () => 0,
    autostart: false,
    other_programs: _ => if Env.args()[1] == "b-plain" {
      fake_keeper.run(program => tapped_peer(program))
    } else {
      fake_keeper.run_with_leftover(
        () => {
          close_but_for_final_ack() catch _ { return 3 }
          io.write_stdout(last_frames[..written_first]) catch _ { return 3 }
          exit_code
        },
        () => trickle(last_frames[written_first..], pieces) catch _ {},
      )
    },
    () => {
      began = Clock.monotonic()
      expect run_pair((:plain, :plain), BuiltIn.empty_close.scenario(), hold: 450ms).verdict
        == expected
      expect time <= Clock.monotonic() - began < time + 50ms
    },
  )
}

test "a transcript ends with all that a side said before its fault, up to 16 KiB" (
  talker: Side,
  lines: List<Hundreds>,
  is_garbled: Bool,
) with scenarios {
  said = lines.first_items(6).map(size => "{"x".repeat(size * 100)}\n").join("") + "closing early\n"
  fault: List<u8> = if is_garbled { [0] } else { encode(ack(1)) }
  with_peer(
    program => {
      if program.starts_with(talker.name) {
        io.print_error(said.trim_end())
        io.write_stdout(fault) catch _ { return 3 }
      }

      _ = tasks.sleep(24h)
      0
    },
    () => {
      mark = if said.size > 16_384 {
        "({(said.size - 16_384).with_noun("byte", "bytes")} left out)\n"
      } else {
        ""
      }

      kept = said.last_bytes(16_384).lines().map(line => "  {line}\n").join("")
      expect run_pair((:plain, :plain), BuiltIn.empty_close.scenario()).transcript
        .contains("Standard error of {talker.name}:\n{mark}{kept}\n")
    },
  )
}
