// Frames and scenarios for tests. The frames are written out from README.md, without the code under
// test.
import ./frames { Frame }
import ./scenario { Scenario }
import ./scenario_file

pub fn encode(frame: Frame) -> List<u8> {
  var bytes: List<u8> = [
    match frame.kind {
      :payload => 1
      :ack => 2
      :fin => 3
      :fin_ack => 4
    },
  ]
  bytes.put_be32(frame.sequence)
  bytes.put_be16(u16(frame.payload.size))
  bytes + frame.payload
}

// The same for an exec.Script, which only reads and writes text.
pub fn as_text(frame: Frame) -> Text { encode(frame).into_text() else panic("its bytes are ASCII") }

// The bytes of an application's stream from one offset up to another.
pub fn data_frame(from: Int, to: Int) -> Frame {
  payload = List.filled_by(to - from, at => u8((from + at) % 251))
  Frame { kind: :payload, sequence: u32(from), payload }
}

pub fn ack(sequence: Int) -> Frame { Frame { kind: :ack, sequence: u32(sequence) } }
pub fn fin(sequence: Int) -> Frame { Frame { kind: :fin, sequence: u32(sequence) } }
pub fn fin_ack(sequence: Int) -> Frame { Frame { kind: :fin_ack, sequence: u32(sequence) } }

// The scenario that has these lines in a file, where the first of them is line 2.
pub fn scenario_from(lines: Str) -> Scenario {
  var known = List<Scenario>()
  scenario_file.add_scenarios(edit known, "scenario mine\n{lines}", 300ms)
  known[0]
}
