// Runs a pair of simulated sides through the real runner. Its fake peers report to the Tap.
import io
import tasks
import server/scenarios
import ./fake_keeper
import ./fake_peer { FrameSize, Style, usual_frame_size }
import ./frames { Frame, Kind, Parser }
import ./helpers { encode }
import ./implementation { Implementation }
import ./runner { Report, run }
import ./scenario { Scenario, Side }
import ./tap { Tap }
import ./pacing { Timing }

// The styles of sides a and b, where none is the probe.
pub type Pair = (Style?, Style?)

// The pair that has this player on this side.
pub fn pair_with(side: Side, own: Style?, other: Style?) -> Pair {
  if side is :a { (own, other) } else { (other, own) }
}

pub fn run_pair(
  pair: Pair,
  scenario: Scenario,
  delay: Duration = 2ms,
  hold: Duration = 300ms,
  timeout: Duration = 10s,
) -> Report {
  run(player(:a, pair.0), player(:b, pair.1), scenario, Timing { delay, hold, timeout })
}

fn player(side: Side, style: Style?) -> Implementation {
  name = (style else return implementation.probe).name
  Implementation { name: "peer", program: "{side.name}-{name}", arguments: [] }
}

// A peer's program is named for its side and its style, as in "a-plain".
pub fn tapped_peer(program: Str, frame_sizes: [FrameSize; 2] = [usual_frame_size; 2]) -> u8 {
  side = Side.from_name(program[..1]) else panic("the name begins with a side")
  style = Style.from_name(program[2..]) else panic("the name ends with a style")
  fake_peer.run_tapped(
    style,
    frame_sizes[Int(side)],
    bytes => Tap.note_write(side, bytes),
    bytes => Tap.note_read(side, bytes, Clock.monotonic()),
  )
}

// Any program but the probe is this peer.
pub fn with_peer(peer: concurrent fn(Str) -> u8, scene: fn()) {
  scenarios.run(() => 0, autostart: false, other_programs: _ => fake_keeper.run(peer), scene)
}

pub fn with_peers(scene: fn()) { with_peer(program => tapped_peer(program), scene) }

// Both sides are correct peers or the probe, and this one sleeps before it does anything.
pub fn with_slow_start(slow: Side, time: Duration, scene: fn()) {
  with_peer(program => {
    if program.starts_with(slow.name) { _ = tasks.sleep(time) }
    tapped_peer(program)
  }, scene)
}

pub fn write_frame(frame: Frame) { io.write_stdout(encode(frame)) }

// Reads until `count` frames of this kind have come in all.
pub fn await_frames(edit parser: Parser, edit got: List<Frame>, kind: Kind, count: Int) {
  while got.count(it => it.kind == kind) < count {
    got.append(parser.feed(io.read_stdin_chunk() else fail NoAnswer {}))
  }
}
