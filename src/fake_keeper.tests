// A simulated process can't hand its standard streams on, so here a keeper plays its side itself.
// The scripts in test/ run the real one.
import exec
import json
import net
import tasks
import ./keeper { Ending }
import ./probe_process

// Is the probe if the relay asked for that, and otherwise this peer, which is given its program's
// name. It ends as its side does, with no report, since a simulated socket would blur exact times.
pub fn run(peer: fn(Str) -> u8) -> u8 {
  words = keeper.requested_command(Env.args()) else panic("every side has a keeper")
  if Exec.inherited("3") is :ok(reports) { Net.shutdown(reports) }
  role = probe_process.requested_role(Env.args()[2..]) else return peer(words[0])
  probe_process.run(role)
}

// Plays a side that exits with the code that `side` returns, and leaves a process behind. That one
// does `leftover`, and then keeps the streams open.
pub fn run_with_leftover(side: fn() -> u8, leftover: fn()) -> u8 {
  :ok(reports) = Exec.inherited("3") else panic("the relay passes it")
  _ = Net.write(reports, keeper.start_mark)
  _ = Net.write(reports, json.encode(Ending.exited(:code(side()))))
  leftover()
  _ = tasks.sleep(forever)
  1
}
