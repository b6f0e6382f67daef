// Takes each chunk as soon as it's due, and returns their times and sizes.
fn drain(edit pacer: Pacer) -> List<(Duration, Int)> {
  var chunks = List<(Duration, Int)>()
  while pacer.next_due() is some(due) {
    expect pacer.due_size(due - 1us) == 0
    size = pacer.due_size(due)
    chunks.push((due, size))
    pacer.advance(size, due)
  }

  chunks
}

// A DATA frame of 10 bytes, and a FIN 5 ms later, each with a delay of 10 ms.
fn data_then_fin(cut: Cut, hold: Hold, keeps_fins: Bool = false) -> Pacer {
  var pacer = Pacer.new(Pace { cut, hold }, 10ms, 300ms, keeps_fins)
  _ = pacer.add(:payload, 10, 0ms)
  _ = pacer.add(:fin, 7, 5ms)
  pacer
}

test "each frame goes whole after its delay" {
  var pacer = data_then_fin(:by_frame, :nothing)
  expect drain(edit pacer) == [(10ms, 10), (15ms, 7)] and pacer.is_empty()
}

test "a chunk never takes bytes that aren't due" {
  var pacer = data_then_fin(:up_to(4), :nothing)
  expect drain(edit pacer) == [(10ms, 4), (11ms, 4), (12ms, 2), (15ms, 4), (16ms, 3)]
}

test "frames queue up behind a held one, and then share chunks" {
  var pacer = data_then_fin(:up_to(6), :first(:payload))
  expect drain(edit pacer) == [(310ms, 6), (311ms, 6), (312ms, 5)]
}

test "only the first frame of a kind is held, and a frame behind it is told so" {
  var pacer = Pacer.new(Pace { cut: :by_frame, hold: :first(:fin) }, 10ms, 300ms)
  kinds: List<Kind> = [:ack, :fin, :fin]
  expect kinds.map(kind => pacer.add(kind, 7, 0s)) == [10ms, 310ms, 310ms]
  expect pacer.add(:fin, 7, 1s) == 10ms
}

test "a FIN waits for the other side's, but the data before it doesn't" {
  var pacer = data_then_fin(:up_to(100), :nothing, keeps_fins: true)
  expect pacer.due_size(1h) == 10
  expect drain(edit pacer) == [(10ms, 10)] and not pacer.is_empty()
  pacer.release_fins()
  expect drain(edit pacer) == [(15ms, 7)]
}

test "every byte gets a turn" (
  frames: List<(Kind, u8, u8)>,
  limit: u8,
  hold: Hold,
  keeps_fins: Bool,
) {
  cut: Cut = if limit == 0 { :by_frame } else { :up_to(limit) }
  var pacer = Pacer.new(Pace { cut, hold }, 2ms, 300ms, keeps_fins), now = 0s
  for (kind, length, pause) in frames {
    now += 1ms * Int(pause)
    _ = pacer.add(kind, 7 + Int(length), now)
  }

  pacer.release_fins()
  expect drain(edit pacer).sum(chunk => chunk.1) == frames.sum(frame => 7 + Int(frame.1))
}

test "a chunk that's taken late still leaves a gap before the next" {
  var pacer = data_then_fin(:by_frame, :nothing)
  pacer.advance(pacer.due_size(1s), 1s)
  expect drain(edit pacer) == [(1001ms, 7)]
}

// The same two frames, where the DATA has waits after so many bytes, for so long.
fn data_with_waits(cut: Cut, places: [(Int, Duration)]) -> Pacer {
  var pacer = Pacer.new(Pace { cut, hold: :nothing }, 10ms, 300ms)
  waits = places.map(((after, time)) => Wait { line: 1, target: :byte(0), after, time })
  _ = pacer.add(:payload, 10, 0ms, waits)
  _ = pacer.add(:fin, 7, 5ms)
  pacer
}

test "the longest of a frame's holds is added to its delay" {
  var pacer = data_with_waits(:by_frame, [(0, 20ms), (0, 50ms), (0, 30ms)])
  expect drain(edit pacer) == [(60ms, 10), (61ms, 7)]
}

test "a split ends a chunk, and the rest waits for the longest there, or else for the gap" {
  places = [(9, 0ms), (3, 50ms), (3, 20ms), (0, 5ms)]
  var by_frame = data_with_waits(:by_frame, places), across = data_with_waits(:up_to(5), places)
  expect drain(edit by_frame) == [(15ms, 3), (65ms, 6), (66ms, 1), (67ms, 7)]
  expect drain(edit across) == [(15ms, 3), (65ms, 5), (66ms, 1), (67ms, 5), (68ms, 3)]
}

test "a split's wait begins once the last byte before it has been taken" {
  var pacer = data_with_waits(:up_to(100), [(3, 50ms)])
  pacer.advance(2, 1s)
  expect pacer.due_size(2s) == 1
  pacer.advance(1, 2s)
  expect drain(edit pacer) == [(2050ms, 14)]
}
