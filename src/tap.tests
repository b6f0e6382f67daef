// Watches a simulated run from inside its two processes, so that a test needn't trust the relay's
// own account of what it delivered.
import ./frames { Parser }
import ./helpers { encode }
import ./scenario { Scenario, Side }

pub shared port Tap = Streams {
  note_write,
  note_read,
  reads_of,
  is_faithful,
  is_complete,
  closes_in_order,
  did_fins_cross,
}

// What each side has written and read, by `Int(side)`.
pub type Streams {
  written: [List<u8>; 2] = [[], []],
  read: [List<u8>; 2] = [[], []],
  reads: [List<(MonotonicTime, Int)>; 2] = [[], []],
  // How many bytes it had written and read in all, at each write.
  writes: [List<(Int, Int)>; 2] = [[], []],
}

pub fn Streams.new() -> Streams { Streams {} }

pub fn Streams.note_write(edit self, side: Side, bytes: [u8]) {
  @written[Int(side)].extend(bytes)
  @writes[Int(side)].push((@written[Int(side)].size, @read[Int(side)].size))
}

pub fn Streams.note_read(edit self, side: Side, bytes: [u8], at: MonotonicTime) {
  @read[Int(side)].extend(bytes)
  @reads[Int(side)].push((at, bytes.size))
}

// The time and the size of each read.
pub fn Streams.reads_of(self, side: Side) -> List<(MonotonicTime, Int)> { @reads[Int(side)] }

pub fn Streams.is_faithful(self) -> Bool {
  @written[0].starts_with(@read[1]) and @written[1].starts_with(@read[0])
}

pub fn Streams.is_complete(self) -> Bool { @written[0] == @read[1] and @written[1] == @read[0] }

// Whether each side that has read a final acknowledgment has had its data read by its peer.
pub fn Streams.closes_in_order(self, scenario: Scenario) -> Bool {
  Side.all.all(side => {
    var own = Parser.new(), peers = Parser.new()
    is_acknowledged = own.feed(@read[Int(side)]).any(frame => frame.kind is :fin_ack)
    var arrived = 0
    for frame in peers.feed(@read[Int(side.peer())]) {
      if frame.kind is :payload and frame.sequence == arrived { arrived += frame.payload.size }
    }

    not is_acknowledged or arrived == scenario.bytes_from(side)
  })
}

// Whether each side wrote its first FIN before it read any byte of its peer's.
pub fn Streams.did_fins_cross(self) -> Bool {
  Side.all.all(side => {
    own = first_fin_at(@written[Int(side)])
    @writes[Int(side)].first_where(((written, _)) => written > own) is some((_, read))
      and read <= first_fin_at(@written[Int(side.peer())])
  })
}

fn first_fin_at(stream: [u8]) -> Int {
  var parser = Parser.new()
  frames = parser.feed(stream)
  at = frames.find_where(frame => frame.kind is :fin) else panic("both sides have closed")
  frames[..at].sum(frame => encode(frame).size)
}
