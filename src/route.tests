import ./helpers { data_frame, encode, fin }

test "a frame is only delivered with its last byte" {
  var route = Route.new(Pace { cut: :up_to(8), hold: :nothing }, 2ms, 300ms)
  frame = data_frame(0, 3)
  expect route.receive(encode(frame), 0ms) == [(frame, :delayed(2ms))]
  expect route.due_chunk(2ms) == encode(frame)[..8]
  expect route.deliver(8, 2ms) == [] and not route.is_caught_up()
  expect route.due_chunk(3ms) == encode(frame)[8..]
  expect route.deliver(2, 3ms) == [frame] and route.is_caught_up()
}

test "a frame is told whether it's held, or too late" {
  var route = Route.new(Pace { cut: :by_frame, hold: :fins_cross }, 2ms, 300ms)
  expect route.receive(encode(fin(0)), 0ms) == [(fin(0), :held(2ms))]
  route.release_fins()
  route.close()
  expect route.receive(encode(fin(0)), 1ms) == [(fin(0), :too_late)]
  expect route.due_chunk(1h) == [] and route.next_due() is none
}

test "what a full pipe left of a chunk goes next" {
  var route = Route.new(Pace { cut: :by_frame, hold: :nothing }, 2ms, 300ms)
  frame = data_frame(0, 3)
  _ = route.receive(encode(frame) + encode(fin(3)), 0ms)
  expect route.deliver(4, 2ms) == [] and route.due_chunk(3ms) == encode(frame)[4..]
  expect route.deliver(6, 3ms) == [frame] and route.due_chunk(4ms) == encode(fin(3))
}
