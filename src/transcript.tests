import ./helpers { data_frame, fin_ack }

test "a frame is shown with the start of its payload" {
  expect describe_frame(fin_ack(7)) == "FIN_ACK seq=7"
  expect describe_frame(data_frame(15, 17)) == "DATA seq=15 len=2 0f10"
  expect describe_frame(data_frame(0, 13)) == "DATA seq=0 len=13 000102030405060708090a0b..."
}

test "a long record keeps both ends, and says how much is missing" {
  var transcript = Transcript.new(2)
  for number in 1..=7 { transcript.add(1500us * number, "line {number}") }
  expect transcript.render().lines() == [
    "      ms  event",
    "     1.5  line 1",
    "     3.0  line 2",
    "(3 lines left out)",
    "     9.0  line 6",
    "    10.5  line 7",
  ]
}

test "a wait is kept even in the middle of a long record" {
  var transcript = Transcript.new(1)
  for number in 1..=8 { transcript.add(0s, "{number}", is_wait: number is 4 | 5) }
  expect transcript.render().lines()[1..].map(line => line.trim())
    == ["0.0  1", "(2 lines left out)", "0.0  4", "0.0  5", "(2 lines left out)", "0.0  8"]
}

test "standard error is kept, without control characters" {
  var transcript = Transcript.new()
  transcript.add_error_output(:b, "panic\n\tat ma")
  transcript.add_error_output(:b, concat(["in", [0x1b, 0xff], "\n"]))
  expect transcript.render().ends_with("\nStandard error of b:\n  panic\n      at main��\n")
}

test "only the end of a long standard error is kept" {
  var transcript = Transcript.new()
  transcript.add_error_output(:a, "x".repeat(16384))
  transcript.add_error_output(:a, "end")
  expect transcript.render().ends_with("(3 bytes left out)\n  {"x".repeat(16381)}end\n")
}
