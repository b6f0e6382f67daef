// The wire format, and a parser that takes a stream in chunks.
//
// A frame is a type byte, a 32-bit sequence number, a 16-bit length and that many bytes of payload.
// The numbers are big-endian.

pub const header_size = 7

pub table Kind | code: u8 | label: Str {
  payload      | 1        | "DATA"
  ack          | 2        | "ACK"
  fin          | 3        | "FIN"
  fin_ack      | 4        | "FIN_ACK"
}

table kind_of(code: u8) -> Kind? {
  1    => :payload
  2    => :ack
  3    => :fin
  4    => :fin_ack
  else => none
}

claim every kind: Kind { kind_of(kind.code) == kind }

pub data Frame { kind: Kind, sequence: u32, payload: List<u8> = [] } where payload.size <= 0xffff

pub fn Frame.wire_size(self) -> Size { header_size + @payload.size }

// How many bytes of a stream these frames take up.
pub spec fn size_of(frames: [Frame]) -> Int { frames.sum(frame => frame.wire_size()) }

// The size of the frame at the start of `bytes`, or none unless there's a whole one.
spec fn first_size(bytes: [u8]) -> Int? {
  if bytes.size < header_size or kind_of(bytes[0]) is none { return none }
  size = header_size + Int(bytes[5]) * 256 + bytes[6]
  if size <= bytes.size { size } else { none }
}

// The bytes of each whole frame in a stream, up to the first byte that can't begin one.
pub spec fn frames_in(stream: [u8]) -> [[u8]] {
  size = first_size(stream) else return []
  [stream[..size]] + frames_in(stream[size..])
}

// What follows those frames.
pub spec fn rest_of(stream: [u8]) -> [u8] {
  claim result.size <= stream.size and result == stream[stream.size - result.size..]
  claim first_size(result) is none

  size = first_size(stream) else return stream
  rest_of(stream[size..])
}

pub spec fn encoded(frame: Frame) -> [u8] {
  [frame.kind.code] + frame.sequence.be_bytes() + u16(frame.payload.size).be_bytes() + frame.payload
}

pub fn Frame.encode(self) -> List<u8> {
  claim result == encoded(self)

  var bytes: List<u8> = [@kind.code]
  bytes.put_be32(@sequence)
  bytes.put_be16(u16(@payload.size))
  bytes + @payload
}

fn first_frame(bytes: [u8]) -> Frame? {
  claim (result is none) == (first_size(bytes) is none)
  claim if result is some(frame) {
    first_size(bytes) == frame.wire_size() and encoded(frame) == bytes[..frame.wire_size()]
  }

  kind = try kind_of(try bytes.first())
  sequence = try bytes.be32(1)
  length = try bytes.be16(5)
  Frame { kind, sequence, payload: try bytes.slice(header_size, header_size + Int(length)) }
}

pub type Parser {
  // The bytes that haven't made a whole frame yet.
  pub readonly rest: List<u8> = [],
  // Every byte that the parser has been fed, and every frame that it has returned.
  pub readonly stream: ProofOnly<List<u8>> = proof_only([]),
  pub readonly frames: ProofOnly<List<Frame>> = proof_only([]),
}
  claim @rest == rest_of(@stream)
  claim @frames.map(frame => encoded(frame)) == frames_in(@stream)
  claim size_of(@frames) + @rest.size == @stream.size

pub fn Parser.new() -> Parser { Parser {} }

// Returns the frames that this chunk completes.
pub fn Parser.feed(edit self, chunk: [u8]) -> List<Frame> {
  // The frames so far are those of the whole stream, so it can't matter where that was split.
  claim @stream == old @stream + chunk
  claim frames_in(@stream) == frames_in(old @stream) + result.map(frame => encoded(frame))
  claim @frames == old @frames + result
  claim result.sum(frame => frame.wire_size()) + @rest.size == old @rest.size + chunk.size

  proof parsing_resumes(@stream, chunk)
  @stream = proof_only(@stream + chunk)
  @rest.extend(chunk)
  var frames = List<Frame>(), at: Size = 0
  loop {
    invariant at <= @rest.size and rest_of(@rest[at..]) == rest_of(@rest)
    invariant frames.map(frame => encoded(frame)) + frames_in(@rest[at..]) == frames_in(@rest)

    frame = first_frame(@rest[at..]) else break
    at += frame.wire_size()
    frames.push(frame)
  }

  @rest.remove_range(0, at)
  @frames = proof_only(@frames + frames)
  frames
}

// The offset up to which the start of a frame's bytes has data, or 0 if it has none.
pub spec fn end_of_part(part: [u8]) -> Int {
  if part.size <= header_size or part[0] != Kind.payload.code { return 0 }
  ((Int(part[1]) * 256 + part[2]) * 256 + part[3]) * 256 + part[4] + part.size - header_size
}

// How far the data goes in the frame that isn't whole yet.
pub fn Parser.part_end(self) -> Size {
  claim result == end_of_part(@rest)

  if @rest.size <= header_size or kind_of(@rest[0]) != :payload { return 0 }
  sequence = @rest.be32(1) else panic("the header is whole")
  Int(sequence) + @rest.size - header_size
}

// The byte at which parsing has stopped for good, because it isn't a frame type.
pub fn Parser.unknown_type(self) -> u8? {
  code = try @rest.first()
  if kind_of(code) is none { code } else { none }
}

proof fn parsing_resumes(stream: [u8], chunk: [u8]) {
  claim frames_in(stream + chunk) == frames_in(stream) + frames_in(rest_of(stream) + chunk)
  claim rest_of(stream + chunk) == rest_of(rest_of(stream) + chunk)

  if first_size(stream) is some(size) { parsing_resumes(stream[size..], chunk) }
}

// A parser that has had just the start of a stream has returned just the start of its frames.
pub proof fn frames_follow_bytes(behind: Parser, ahead: Parser) {
  require behind.stream.is_prefix_of(ahead.stream)
  claim behind.frames.is_prefix_of(ahead.frames)

  parsing_resumes(behind.stream, ahead.stream[behind.stream.size..])
}

// The data in a frame that wasn't whole is still there later, in that frame or in more of it.
pub proof fn part_is_kept(behind: Parser, ahead: Parser) {
  require behind.stream.is_prefix_of(ahead.stream)
  claim end_of_part(behind.rest) <= end_of_part(ahead.rest)
    or any frame in ahead.frames { has_data_up_to(frame, end_of_part(behind.rest)) }

  chunk = ahead.stream[behind.stream.size..]
  parsing_resumes(behind.stream, chunk)
  if first_size(behind.rest + chunk) is some(size) {
    prove encoded(ahead.frames[behind.frames.size]) == (behind.rest + chunk)[..size]
  }
}

pub spec fn has_data_up_to(frame: Frame, end: Int) -> Bool {
  frame.kind is :payload and end <= frame.sequence + frame.payload.size
}
