// These are what a developer reads, so each number has to be in its own place.
test Fault.describe {
  :not_started("no such file") => "couldn't be started: no such file"
  :unknown_type(10)            => "wrote 0x0a, which isn't a frame type"
  :stray_payload(:ack)         => "sent ACK with a payload"
  :out_of_turn                 => "sent data or closed before its peer's stream had ended"
  :skipped_data(5, 9)          => "sent data at offset 9 when 5 was next"
  :too_much_data(40)           => "sent more than the 40 bytes that it was told to"
  :wrong_byte(3)               => "sent the wrong byte at offset 3"
  :wrong_length(5, 9)          => "closed its stream at 5 bytes, but had 9 to send"
  :early_ack(9, 5)             => "acknowledged 9 bytes when 5 had been delivered"
  :final_ack_before_data(5, 9) => "gave the final acknowledgment when 5 of 9 bytes had been delivered"
  :final_ack_before_fin        => "gave the final acknowledgment before the FIN was delivered"
  :wrong_final_ack(5, 9)       => "gave the final acknowledgment for 5 bytes, but the stream had 9"
  :partial_frame(2)            => "exited 2 bytes into a frame"
  :bad_exit(:signal(11))       => "was killed by signal 11"
  :early_exit                  => "exited before the close handshake was complete"
  :used_terminal               => "tried to use the terminal"
}

test "a failure begins with the side that's blamed" {
  expect Verdict.failed(:a, :bad_exit(:code(7))).describe() == "a exited with code 7"
  expect Verdict.failed(:b, :bad_exit(:code(7))).describe() == "b exited with code 7"
}
