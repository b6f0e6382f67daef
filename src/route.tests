import ./helpers { data_frame, encode, fin }
import ./frames { Kind }
import ./waits { Target, Wait }

test "a frame is only delivered with its last byte" {
  var route = Route.new(Pace { cut: :up_to(8), hold: :nothing }, 2ms, 300ms)
  frame = data_frame(0, 3)
  expect route.receive(encode(frame), 0ms) == [(frame, :delayed(2ms, none))]
  expect route.due_chunk(2ms) == encode(frame)[..8]
  expect route.deliver(8, 2ms) == [] and not route.is_caught_up()
  expect route.due_chunk(3ms) == encode(frame)[8..]
  expect route.deliver(2, 3ms) == [frame] and route.is_caught_up()
}

test "a frame is told whether it's kept, or too late" {
  var route = Route.new(Pace { cut: :by_frame, hold: :nothing }, 2ms, 300ms, keeps_fins: true)
  expect route.receive(encode(fin(0)), 0ms) == [(fin(0), :kept(2ms, none))]
  route.release_fins()
  route.close()
  expect route.receive(encode(fin(0)), 1ms) == [(fin(0), :too_late)]
  expect route.due_chunk(1h) == [] and route.next_due() is none
}

test "what a full pipe left of a chunk goes next" {
  var route = Route.new(Pace { cut: :by_frame, hold: :nothing }, 2ms, 300ms)
  frame = data_frame(0, 3)
  _ = route.receive(encode(frame) + encode(fin(3)), 0ms)
  expect route.deliver(4, 2ms) == [] and route.due_chunk(3ms) == encode(frame)[4..]
  expect route.deliver(6, 3ms) == [frame] and route.due_chunk(4ms) == encode(fin(3))
}

test "a frame that's too late still uses its waits" {
  waits =
    [1, 2].map(number => Wait { line: number, target: :nth(:fin, number), after: 0, time: 1s })
  var route = Route.new(Pace { cut: :by_frame, hold: :nothing, waits }, 2ms, 300ms)
  route.close()
  _ = route.receive(encode(fin(0)), 0ms)
  expect route.tracker.unused_lines() == [2]
}

// With small ranges, waits often meet their frames and each other.
type Few = Int where 0 <= it <= 3
type Short = Int where 0 <= it <= 12
data DrawnFrame { kind: Kind, sequence: Few, size: Few }
data DrawnWait { kind: Kind?, number: Few, after: Short, ms: Short }

// Where a wait's frame is, worked out from README.md with the whole stream in view.
fn position_of(wait: Wait, frames: [Frame]) -> Int? {
  match wait.target {
    :nth(kind, number) =>
      List.filled_by(frames.size, at => at).filter(at => frames[at].kind == kind).get(number - 1)
    :byte(offset) => frames.find_where(
      frame => frame.kind is :payload
        and frame.sequence <= offset < frame.sequence + frame.payload.size
    )
  }
}

// The model is a time for each byte. A step is a write of so many bytes, or a pipe with that room.
test "however writes are cut and pipes fill, each byte goes just when its waits allow" (
  drawn_frames: List<DrawnFrame>,
  drawn_waits: List<DrawnWait>,
  limit: Short,
  writes: List<Short>,
  rooms: List<Short>,
) {
  frames = drawn_frames.first_items(8).map(it => Frame {
    kind: it.kind,
    sequence: u32(it.sequence),
    payload: List.filled(if it.kind is :payload { it.size } else { 0 }, u8(0)),
  })

  var waits = List<Wait>()
  for line, it in drawn_waits {
    target: Target = if it.kind is some(kind) {
      :nth(kind, it.number + 1)
    } else {
      :byte(it.number)
    }

    waits.push(Wait { line, target, after: it.after, time: 1ms * it.ms })
  }

  stream = frames.flat_map(frame => encode(frame))
  ends = List.filled_by(frames.size, at => frames[..=at].sum(frame => encode(frame).size))
  var before_byte: List<Duration?> = List.filled(stream.size, none), unused = List<Int>()
  for wait in waits {
    if position_of(wait, frames) is some(at) and wait.after < encode(frames[at]).size {
      edit longest = before_byte[ends[at] - encode(frames[at]).size + wait.after]
      longest = max(longest else 0s, wait.time)
    } else {
      unused.push(wait.line)
    }
  }

  var route = Route.new(
    Pace { cut: if limit == 0 { :by_frame } else { :up_to(limit) }, hold: :nothing, waits },
    2ms,
    1h,
  )
  var free_from = List.filled(stream.size, 1h), written = 0, handed = 0, tick = 0
  while handed < stream.size {
    now = 1ms * tick
    expect now < 1m
    write = stream[written..].first_items(writes.get(tick) else stream.size)
    _ = route.receive(write, now)
    for at, end in ends {
      start = end - encode(frames[at]).size
      if written < end <= written + write.size {
        for byte in start..end { free_from[byte] = now + 2ms + (before_byte[start] else 0s) }
      }
    }

    written += write.size
    var stop = handed
    while stop < stream.size and free_from[stop] <= now {
      stop += 1
      if stop - handed == limit or (limit == 0 and ends.has(stop)) { break }
      if not ends.has(stop) and before_byte[stop] is not none { break }
    }

    expect route.due_chunk(now) == stream[handed..stop]
    taken = min(stop - handed, rooms.get(tick) else stream.size)
    if taken > 0 {
      _ = route.deliver(taken, now)
      handed += taken
      if not ends.has(handed) and before_byte[handed] is some(time) {
        free_from[handed] = now + time
      }
    }

    tick += 1
  }

  expect route.is_caught_up() and route.tracker.unused_lines() == unused
}
