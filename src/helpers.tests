// Frames for tests, written out from README.md without the code under test.
import ./frames { Frame }

pub fn encode(frame: Frame) -> List<u8> {
  var bytes: List<u8> = [
    match frame.kind {
      :payload => 1
      :ack => 2
      :fin => 3
      :fin_ack => 4
    },
  ]
  bytes.put_be32(frame.sequence)
  bytes.put_be16(u16(frame.payload.size))
  bytes + frame.payload
}
