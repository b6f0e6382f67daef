// One side's running processes, and what the relay reads from them.
//
// `Children` doesn't fit here, since it can't read on demand, or say that a stream has ended.
import exec
import net
import sockets
import tasks
import ./implementation
import ./keeper { Ending }

// The most that's read at once, as long as there's no need to have it all.
pub const usual_read = 64 << 10

// The most that a program can make a pipe hold, unless it's privileged.
pub const whole_pipe = 1 << 20

// The side's standard output and error, and its keeper's report.
pub type Source = output | error | report

pub type SideProcess {
  keeper: exec.Child,
  // The streams that are still to be read.
  streams: Map<Source, net.ConnId>,
  report: List<u8> = [],
  has_ended: Bool = false,
}

// Fails with the side's ending if even its keeper couldn't be started.
pub fn SideProcess.start(words: [Text], input: net.Conn) -> SideProcess {
  (report, far_end) = match Sockets.pair() {
    :ok(near, far) => (near, far)
    :failed(cause) => fail Ending.not_started("{cause}")
  }

  // It may be a wrapper script, and a tree also ends whatever that has started.
  options = exec.Start {
    input: :conn(input.id()),
    output: :pipe,
    error: :pipe,
    extra_fds: [far_end.id()],
    group: :tree(0s),
  }

  command = implementation.command_of([implementation.own_program, keeper.flag] + words)
  child = match exec.start(command, options) {
    :started(started) => started
    :not_runnable => fail keeper.ending_of(:not_runnable)
    :failed(cause) => fail keeper.ending_of(:failed(cause))
  }

  var streams = Map<Source, net.ConnId>()
  streams[:output] = Exec.stream(child, :output) else panic("the output is a pipe")
  streams[:error] = Exec.stream(child, :error) else panic("the error is a pipe")
  streams[:report] = report.into_id()
  SideProcess { keeper: child, streams }
}

// Waits for the keeper to start the side, and returns whether it has. The rest of the report is
// left for `read_ending`.
pub fn SideProcess.await_start(edit self, timeout: Duration) -> Bool {
  stream = @streams.get(:report) else return false
  _ = tasks.limit_waits(timeout, () => Net.read(stream, edit @report, keeper.start_mark.size))
  @report == keeper.start_mark
}

// The stream to wait on, or none if nothing more will be read from it.
pub fn SideProcess.stream(self, source: Source) -> net.ConnId? { @streams.get(source) }

// Reads until the stream has nothing more, or this many bytes have come. It doesn't wait.
pub fn SideProcess.read(edit self, source: Source, max_bytes: Size) -> List<u8> {
  var taken = List<u8>()
  while taken.size < max_bytes and @streams.get(source) is some(stream) {
    match Net.read_some(stream, edit taken, max_bytes - taken.size) {
      :ok(size) => if size == 0 { break }
      :closed | :broken => @close(source)
    }
  }

  taken
}

// How the side's first process ended. That's only returned once. Whatever ends a keeper takes its
// side with it, so if there's no report, the keeper's own ending stands for the side's.
pub fn SideProcess.read_ending(edit self) -> Ending? {
  // By either way, an exit counts as clean just when its status is 0.
  claim (result is some(:exited(:code(0))))
    == (keeper.ending_in returned some(:exited(:code(0))) or exec.wait_for_end returned :exited(0))

  if @has_ended { return none }
  @report.append(@read(:report, usual_read))
  ending = keeper.ending_in(@report.utf8_lossy()) else keeper.ending_of(try @keepers_status())
  @has_ended = true
  @close(:report)
  ending
}

// How the keeper itself ended, or none if it hasn't. It has its standard error open until it ends,
// so once that stream has ended there's next to nothing to wait for.
fn SideProcess.keepers_status(self) -> exec.ExitStatus? {
  if @streams.has(:error) { return none }
  match exec.wait_for_end(@keeper) {
    :exited(code) => :exited(code)
    :killed(signal) => :killed(signal)
    :gone | :timed_out => none
  }
}

// Kills the side and whatever it has started, without waiting for them to go.
pub fn SideProcess.kill(edit self) {
  // What they write meanwhile mustn't be judged, so the output is no longer read. It isn't closed,
  // or a filter could complain of a broken pipe in the transcript. It closes when `keeper` is
  // dropped.
  _ = @streams.swap_remove(:output)
  _ = Exec.signal(@keeper, :kill, true)
}

// Kills them, and waits until they've gone.
pub fn SideProcess.stop(edit self) {
  _ = exec.stop(@keeper, :kill, 0s)
  @close(:report)
}

fn SideProcess.close(edit self, source: Source) {
  if @streams.swap_remove(source) is some(stream) { Net.close(stream) }
}
