// How a run can end, and the words for it.
import ./frames { Kind }
import ./scenario { Side }

pub type Verdict = passed | failed(Side, Fault) | timed_out

// What a scenario asked for, and its run didn't bring about. A pass that has one is listed. A
// file's scenario always gives its lines, even for `fins cross`, but a built-in one has none to
// give.
pub type Shortfall = unused_lines(List<Int>) | fins_not_crossed

pub type Exit = code(Int) | signal(Int)

pub type Fault =
  | not_started(reason: Text)
  | unknown_type(code: u8)
  | stray_payload(Kind)
  | out_of_turn
  | skipped_data(next: Int, sequence: Int)
  | too_much_data(total: Int)
  | wrong_byte(offset: Int)
  | wrong_length(stated: Int, total: Int)
  | early_ack(acknowledged: Int, delivered: Int)
  | final_ack_before_data(delivered: Int, total: Int)
  | final_ack_before_fin
  | wrong_final_ack(stated: Int, total: Int)
  | partial_frame(size: Int)
  | bad_exit(Exit)
  | early_exit
  | used_terminal

pub fn Verdict.is_pass(self) -> Bool {
  claim result == (self is :passed)

  match self {
    :passed => true
    :failed(_, _) | :timed_out => false
  }
}

pub fn Verdict.describe(self) -> Text {
  match self {
    :passed => "passed"
    :failed(side, fault) => "{side.name} {fault.describe()}"
    :timed_out => "timed out"
  }
}

// The words that follow "passed,".
pub fn Shortfall.describe(self) -> Text {
  match self {
    :unused_lines(lines) => "with unused lines: {lines.map(line => "{line}").join(", ")}"
    :fins_not_crossed => "but the FINs didn't cross"
  }
}

pub fn Exit.describe(self) -> Text {
  match self {
    :code(code) => "exited with code {code}"
    :signal(signal) => "was killed by signal {signal}"
  }
}

fn Fault.describe(self) -> Text {
  match self {
    :not_started(reason) => "couldn't be started: {reason}"
    :unknown_type(code) => "wrote 0x{Int(code).hex(2)}, which isn't a frame type"
    :stray_payload(kind) => "sent {kind.label} with a payload"
    :out_of_turn => "sent data or closed before its peer's stream had ended"
    :skipped_data(next, sequence) => "sent data at offset {sequence} when {next} was next"
    :too_much_data(total) => "sent more than the {total} bytes that it was told to"
    :wrong_byte(offset) => "sent the wrong byte at offset {offset}"
    :wrong_length(stated, total) => "closed its stream at {stated} bytes, but had {total} to send"
    :early_ack(acknowledged, delivered) =>
      "acknowledged {acknowledged.with_noun("byte", "bytes")} when {delivered} had been delivered"
    :final_ack_before_data(delivered, total) =>
      "gave the final acknowledgment when {delivered} of {total} bytes had been delivered"
    :final_ack_before_fin => "gave the final acknowledgment before the FIN was delivered"
    :wrong_final_ack(stated, total) =>
      "gave the final acknowledgment for {stated} bytes, but the stream had {total}"
    :partial_frame(size) => "exited {size.with_noun("byte", "bytes")} into a frame"
    :bad_exit(exit) => exit.describe()
    :early_exit => "exited before the close handshake was complete"
    :used_terminal => "tried to use the terminal"
  }
}
