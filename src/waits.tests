import ./helpers { ack, data_frame, fin, fin_ack }

// The positions of the frames that a wait turns out to be for.
fn found_at(target: Target, after: Offset, frames: [Frame]) -> List<Int> {
  var tracker = Tracker.new([Wait { line: 9, target, after, time: 1s }]), positions = List<Int>()
  for at, frame in frames {
    if not tracker.follow(frame).is_empty() { positions.push(at) }
  }

  expect tracker.unused_lines().has(9) == positions.is_empty()
  positions
}

test "a frame's number counts those of its own kind, repeats included" {
  frames = [fin(0), ack(0), fin(0), ack(0), fin_ack(0), ack(0)]
  expect found_at(:nth(:ack, 2), 0, frames) == [3]
  expect found_at(:nth(:fin_ack, 1), 0, frames) == [4]
  expect found_at(each(:nth(:fin, 3), :nth(:payload, 1)), 0, frames) == []
}

test "a byte names just the first DATA that carries it" {
  frames = [ack(5), data_frame(0, 5), data_frame(5, 5), data_frame(3, 8), data_frame(0, 9)]
  expect found_at(:byte(each(0, 4)), 0, frames) == [1]
  expect found_at(:byte(each(5, 7)), 0, frames) == [3]
  expect found_at(:byte(8), 0, frames) == [4] and found_at(:byte(9), 0, frames) == []
}

test "a split that's too long for its frame isn't kept for a later one" {
  frames = [data_frame(0, 3), data_frame(0, 9)]
  target: Target = each(:byte(0), :nth(:payload, 1))
  expect found_at(target, 9, frames) == [0]
  expect found_at(target, each(10, Int.max_value()), frames) == []
}
