// Runs the probe on the standard streams, like any other implementation. The relay starts it as a
// copy of its own program, so it needs no other file.
import io
import queue { Queue }
import system
import tasks
import ./frames { Frame, Parser }
import ./probe { WrongStream }
import ./scenario { Role, Turn }

// The first argument of a copy that's to be the probe.
pub const flag = "--as-probe"

type Outbox = concurrent fn(take queue.Request<List<u8>>) -> queue.Response<List<u8>>

// The part that these arguments ask the probe to play, or none if they're for the relay.
pub fn requested_role(arguments: [Setting]) -> Role? {
  [first, "--send", sends, "--expect", expects, "--close", turn] = arguments else return none
  if first != flag { return none }
  Role {
    sends: try u32.of(try sends.to_int()),
    expects: try u32.of(try expects.to_int()),
    turn: try Turn.all.first_where(it => it.word == turn),
  }
}

// Returns the exit code.
pub fn run(role: Role) -> u8 {
  // The outbox has no limit, so that a write which is waiting never stops the probe from reading.
  _ = Queue<List<u8>>.new(system.no_limit).with_handle(
    outbox => tasks.all(() => read_and_answer(role, outbox), () => write_all(outbox))
  ) catch e {
    return io.report(1, "probe: {e}")
  }

  0
}

// Reads until the input ends, or `write_all` cancels it because there's nothing more to write.
fn read_and_answer(role: Role, outbox: Outbox) {
  var (player, frames) = probe.start(role)
  var parser = Parser.new()
  loop {
    // Once the outbox is closed, it refuses the ACKs of any further repeats.
    _ = queue.put(outbox, frames.flat_map(frame => frame.encode()))
    if player.is_closed() { queue.close(outbox) }
    chunk = (io.read_stdin_chunk() catch io.Error { reason: :canceled, .. } { none }) else break
    frames = parser.feed(chunk).flat_map(frame => player.answer(frame))
  }

  if not player.is_closed() { fail WrongStream.unfinished }
}

fn write_all(outbox: Outbox) {
  while queue.pop(outbox) is :ok(bytes) { io.write_stdout(bytes) }
  tasks.cancel_siblings()
}
