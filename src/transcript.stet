// The record of one run, for a developer to read. An implementation that has gone wrong may write
// without end, so the middle of a very long record is left out, with a line that says so. The waits
// that a scenario file asked for are kept even there.
import codec
import printf
import ./frames { Frame }
import ./scenario { Side }

const lines_kept_at_each_end = 50_000
const error_bytes_kept = 16 << 10
const payload_bytes_shown = 12

type ErrorOutput { tail: List<u8> = [], bytes_left_out: Int = 0 }

type Line { text: Text, is_wait: Bool }

pub type Transcript {
  lines_kept: Size,
  first_lines: List<Text> = [],
  lines_left_out: Int = 0,
  last_lines: Deque<Line> = Deque(),
  errors: Map<Side, ErrorOutput> = Map(),
}

pub fn Transcript.new(lines_kept: Size = lines_kept_at_each_end) -> Transcript {
  Transcript { lines_kept }
}

pub fn Transcript.add(edit self, now: Duration, text: Str, is_wait: Bool = false) {
  line = "{(now.float_seconds() * 1000.0).to_fixed(1).pad_start(8)}  {text}"
  if @first_lines.size < @lines_kept { return @first_lines.push(line) }
  @last_lines.push_back(Line { text: line, is_wait })
  if @last_lines.size > @lines_kept and @last_lines.pop_front() is some(oldest) {
    if oldest.is_wait {
      @first_lines.push("{@gap_mark()}{oldest.text}")
      @lines_left_out = 0
    } else {
      @lines_left_out += 1
    }
  }
}

fn Transcript.gap_mark(self) -> Text {
  if @lines_left_out == 0 {
    ""
  } else {
    "({@lines_left_out.with_noun("line", "lines")} left out)\n"
  }
}

// Adds what a side wrote to its standard error.
pub fn Transcript.add_error_output(edit self, side: Side, bytes: [u8]) {
  edit output = @errors.get_or_insert(side, ErrorOutput {})
  output.tail.extend(bytes)
  excess = max(output.tail.size - error_bytes_kept, 0)
  output.tail.remove_range(0, excess)
  output.bytes_left_out += excess
}

pub fn Transcript.render(self) -> Text {
  var text = "      ms  event\n"
  for line in @first_lines { text.add("{line}\n") }
  text.add(@gap_mark())
  for line in @last_lines { text.add("{line.text}\n") }
  for side, output in @errors {
    text.add("\nStandard error of {side.name}:\n")
    if output.bytes_left_out > 0 {
      text.add("({output.bytes_left_out.with_noun("byte", "bytes")} left out)\n")
    }

    for line in output.tail.utf8_lossy().lines() {
      text.add("  {printf.replace_control_chars(line.replace("\t", "    "))}\n")
    }
  }

  text
}

pub fn describe_frame(frame: Frame) -> Text {
  header = "{frame.kind.label} seq={frame.sequence}"
  if frame.payload.is_empty() { return header }
  "{header} len={frame.payload.size} {describe_bytes(frame.payload)}"
}

pub fn describe_bytes(bytes: [u8]) -> Text {
  more = if bytes.size > payload_bytes_shown { "..." } else { "" }
  "{codec.hex(bytes.first_items(payload_bytes_shown))}{more}"
}
