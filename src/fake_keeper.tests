// A simulated process can't hand its standard streams on, so here a keeper plays its side itself.
// The scripts in test/ run the real one.
import exec
import net
import ./keeper
import ./probe_process

// Is the probe if the relay asked for that, and otherwise this peer, which is given its program's
// name. It ends as its side does, with no report, since a simulated socket would blur exact times.
pub fn run(peer: fn(Str) -> u8) -> u8 {
  words = keeper.requested_command(Env.args()) else panic("every side has a keeper")
  if Exec.inherited("3") is :ok(reports) { Net.shutdown(reports) }
  role = probe_process.requested_role(Env.args()[2..]) else return peer(words[0])
  probe_process.run(role)
}
