// These tests talk to the probe directly, since the relay would never hand it a wrong stream.
import server/scenarios { run_command, start_command }
import ./helpers { ack, data_frame, encode, fin, fin_ack }
import ./main as tool

fn with_tool(scene: fn()) { scenarios.run(tool.main, autostart: false, scene) }

fn wire(frames: [Frame]) -> List<u8> { frames.flat_map(frame => encode(frame)) }

test "it answers as the frames arrive, and exits once it has closed" with scenarios {
  with_tool(() => {
    process = start_command("--as-probe --send 1 --expect 2 --close after-peer")
    process.type_bytes(wire([data_frame(0, 2)]) + wire([fin(2)])[..3])
    expect process.wait_for_exit(1s) is none and process.stdout_bytes() == wire([ack(2)])
    process.type_bytes(wire([fin(2)])[3..])
    all = wire([ack(2), fin_ack(2), fin(1), fin(1), data_frame(0, 1)])
    expect process.wait_for_exit(1s) is none and process.stdout_bytes() == all
    process.type_bytes(wire([fin_ack(1)]))
    expect process.wait_for_exit(1s) == 0 and process.stdout_bytes() == all
  })
}

test "it exits with 1 unless it got just the stream that it expected" with scenarios {
  (frames, message): (List<Frame>, Str) = each(
    ([data_frame(0, 1), fin(2), fin_ack(0)], "the input ended before"),
    ([data_frame(0, 2), fin(2)], "the input ended before"),
    ([data_frame(0, 3), fin(3), fin_ack(0)], "wrong length"),
    (
      [Frame { kind: :payload, sequence: 0, payload: [0, 0] }, fin(2), fin_ack(0)],
      "byte was wrong",
    ),
  )

  with_tool(() => {
    result = run_command("--as-probe --send 0 --expect 2 --close first", input: wire(frames))
    expect result.exit_code == 1 and result.stderr.contains(message)
  })
}

test "any other command line is the relay's, which has no such option" with scenarios {
  with_tool(() => {
    result = run_command(each("--as-probe", "--as-probe --send -1 --expect 0 --close first"))
    expect result.exit_code == 2 and result.stderr.contains("unknown option")
  })
}
