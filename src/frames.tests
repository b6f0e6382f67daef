import ./helpers { encode }

// Feeds the stream in chunks of these sizes, and then whatever is left.
fn parse_in_chunks(stream: [u8], sizes: [u8]) -> (List<Frame>, List<u8>) {
  var parser = Parser.new(), found = List<Frame>(), at = 0
  for size in sizes {
    chunk = stream[at..].first_items(Int(size) % 12)
    found.append(parser.feed(chunk))
    at += chunk.size
  }

  found.append(parser.feed(stream[at..]))
  (found, parser.rest)
}

test "a frame is a type, a sequence number, a length and a payload" {
  var parser = Parser.new()
  expect parser.feed([1, 0, 0, 1, 2, 0, 2, 'h']) == []
  expect parser.feed(['i', 3, 0xff, 0, 0, 0, 0, 0, 4]) == [
    Frame { kind: :payload, sequence: 258, payload: ['h', 'i'] },
    Frame { kind: :fin, sequence: 0xff000000 },
  ]
  expect parser.rest == [4] and parser.unknown_type() is none
}

test "frames read back wherever they're split" (frames: List<Frame>, sizes: List<u8>) {
  expect parse_in_chunks(frames.flat_map(frame => encode(frame)), sizes) == (frames, [])
}

test "a frame is written as README.md says" (frame: Frame) {
  expect frame.encode() == encode(frame)
}

test "any bytes parse the same whole and split" (stream: List<u8>, sizes: List<u8>) {
  expect parse_in_chunks(stream, sizes) == parse_in_chunks(stream, [])
}

test "the largest frame reads back" {
  frame = Frame { kind: :payload, sequence: 0xffffffff, payload: List.filled(0xffff, u8(9)) }
  expect parse_in_chunks(encode(frame), [3, 4, 11]) == ([frame], [])
}

test "parsing stops at a byte that isn't a type" {
  fin = Frame { kind: :fin, sequence: 0 }
  code: u8 = each(0, 5, 255)
  var parser = Parser.new()
  expect parser.feed(encode(fin) + [code]) == [fin] and parser.unknown_type() == code
  expect parser.feed(encode(fin)) == []
}
