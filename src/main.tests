// These tests run the real main on a simulated machine, with the peers in fake_peer.tests.
// run_command takes a leading NAME=value for a variable, so some commands here begin with `--`.
import exec { Script }
import json
import sim
import server/scenarios { CommandResult, read_file, run_command, set_disk_fault, write_file }
import ./fake_keeper
import ./fake_peer { FrameSize, Style }
import ./frames { Parser }
import ./helpers { ack, as_text, data_frame, encode, fin, fin_ack }
import ./implementation { own_program }

// Any program but the probe is this peer, unless a script is registered for its keeper.
fn with_peer(peer: concurrent fn(Str) -> u8, scene: fn()) {
  scenarios.run(main, autostart: false, other_programs: _ => fake_keeper.run(peer), scene)
}

fn with_tool(scene: fn()) { with_peer(program => fake_peer.run(program), scene) }

// The verdicts in one pair's row, in the order of the scenarios.
fn row(result: CommandResult, a: Str, b: Str) -> Text {
  rows = result.stdout.lines().map(line => line.words().list())
  found = rows.filter(words => words.size > 2 and words[0] == a and words[1] == b)
  expect found.size == 1
  found[0][2..].join(" ")
}

test "correct implementations pass with each other, whatever their style" with scenarios {
  with_tool(() => {
    result = run_command("-- p=plain w=windowed r=repeating")
    expect result.stdout.ends_with("\n128 passed, 0 failed\n")
    expect result.exit_code == 0 and result.stderr == ""
  })
}

test "the matrix has the scenarios that were asked for, once each" with scenarios {
  with_tool(() => {
    expect run_command("--no-probe -s unsent-data -s half-close -s unsent-data p=plain")
      == CommandResult {
        stdout: "a  b  half-close  unsent-data\np  p  pass        pass\n\n2 passed, 0 failed\n",
      }
  })
}

// Where no DATA is held, it's only 2 ms behind the FIN, and a side that wakes late finds it there.
test "a hasty peer that answers at once is caught wherever a FIN overtakes data" with scenarios {
  sim.set_max_delay(0ms)
  with_tool(() => {
    expect row(run_command("-- r=repeating x=hasty"), "r", "x")
      == "pass FAIL FAIL FAIL pass FAIL FAIL FAIL"
  })
}

test "each bug is caught by the scenarios that provoke it" with scenarios {
  with_tool(() => {
    held = "-s byte-by-byte -s data-with-fin -s unsent-data"
    expect row(run_command("{held} r=repeating x=hasty"), "r", "x") == "FAIL FAIL FAIL"
    lossy = run_command("-- p=plain x=lossy")
    expect row(lossy, "x", "p") == "pass pass pass pass pass pass FAIL pass"
    expect row(lossy, "p", "x") == "pass FAIL pass pass pass pass pass pass"
    expect row(run_command("-s late-final-ack p=plain x=impatient"), "p", "x") == "FAIL"
    deaf = run_command("-- p=plain x=deaf")
    expect row(deaf, "x", "p") == "pass pass pass pass TIMEOUT TIMEOUT pass pass"
    expect row(deaf, "p", "p") == "pass pass pass pass pass pass pass pass" and deaf.exit_code == 1
  })
}

test "an implementation that's given alone passes just if it's correct" with scenarios {
  style = each(Style.all)
  with_tool(() => {
    expect run_command("-- x={style.name}").exit_code
      == if style is :plain | :windowed | :repeating { 0 } else { 1 }
  })
}

type Ms = Int where 0 <= it <= 3000
type SmallFrameSize = FrameSize where it <= 500

test "a side that answers a FIN too soon fails alone, however slowly it starts" (
  start: Ms,
  answer: Ms,
  spare: Ms,
  delay: Ms,
  frame_size: SmallFrameSize,
) with scenarios {
  set_time_limit(120s)
  sim.set_max_delay(0ms)  // A peer that woke late might not answer within the hold.
  hold = answer + 1 + spare
  with_peer(
    _ => {
      _ = tasks.sleep(1ms * start)
      fake_peer.run_tapped(
        :hasty,
        frame_size,
        output => {
          var parser = Parser.new()
          if parser.feed(output).any(it => it.kind is :fin_ack) { _ = tasks.sleep(1ms * answer) }
        },
        _ => {},
      )
    },
    () => {
      times = "--delay {delay}ms --hold {hold}ms --timeout 1h"
      lines = run_command("{times} -s byte-by-byte -s data-with-fin x=hasty").stdout.lines()
      for scenario in ["byte-by-byte", "data-with-fin"] {
        reason = "{scenario}: a gave the final acknowledgment when"
        expect lines.any(line => line.starts_with("a=x ") and line.contains(reason))
      }
    },
  )
}

test "a run that hangs is stopped at the timeout, and --jobs says how many wait at once"
    with scenarios {
  with_tool(() => {
    Exec.register(own_program, Script { steps: [:sleep(24h)], ignores_signals: true }, ["stuck"])
    (jobs, expected) = each((1, 8m), (4, 2m), (100, 1m))
    began = Clock.monotonic()
    result = run_command("--no-probe --timeout 1m --jobs {jobs} s=stuck")
    expect expected <= Clock.monotonic() - began < expected + 1s
    expect row(result, "s", "s") == ["TIMEOUT"; 8].join(" ") and result.exit_code == 1
  })
}

test "a wrong command line exits with 2, and starts nothing" with scenarios {
  with_tool(() => {
    (arguments, message) = each(
      ("", "IMPLEMENTATION"),
      ("plain", "expected NAME=COMMAND"),
      ("-- p=plain P=windowed", "two implementations are named"),
      ("-- p=plain probe=plain", "--no-probe"),
      ("-- PrObE=plain probe=plain", "--no-probe"),
      ("--no-probe", "IMPLEMENTATION"),
      ("-s sideways p=plain", "--scenario has to be one of"),
      ("--jobs 0 p=plain", "--jobs"),
      ("--timeout 0s p=plain", "--timeout"),
    )

    result = run_command(arguments)
    expect result.exit_code == 2 and result.stdout == "" and result.stderr.contains(message)
    expect Exec.calls.is_empty()
  })
}

// Writes a FIN after this long.
fn close_after(time: Duration) {
  _ = tasks.sleep(time)
  io.write_stdout(encode(fin(0))) catch _ { panic("the relay is reading") }
}

fn idle() -> u8 {
  _ = tasks.sleep(24h)
  0
}

fn crash_as_first() -> u8 {
  if not Env.args().any(word => word == "first") { return idle() }
  close_after(0s)
  _ = tasks.sleep(1ms)
  io.print_error("oops")
  7
}

test "a failure is explained, and its transcript is saved" with scenarios {
  sim.set_max_delay(0ms)  // The transcript has exact times.
  with_peer(
    _ => crash_as_first(),
    () => {
      result = run_command("--no-probe -s empty-close --delay 5ms --out logs c=crash")
      expect result.exit_code == 1
        and result.stdout.lines() == [
          "a  b  empty-close",
          "c  c  FAIL",
          "",
          "a=c b=c empty-close: a exited with code 7",
          "  see logs/c.c.empty-close.txt",
          "",
          "0 passed, 1 failed",
        ]
      expect read_file("logs/c.c.empty-close.txt")?.lines() == [
        "Scenario: empty-close, with --delay 5ms --hold 300ms --timeout 10s",
        "Side a:   c, run as crash --send 0 --expect 0 --close first",
        "Side b:   c, run as crash --send 0 --expect 0 --close after-peer",
        "Verdict:  a exited with code 7",
        "",
        "      ms  event",
        "     0.0  a sent FIN seq=0 (delayed 5ms)",
        "     0.0  a enters fin_wait_1",
        "     1.0  a exited with code 7",
        "     1.0  VERDICT: a exited with code 7",
        "",
        "Standard error of a:",
        "  oops",
        "",
        "a ended in state fin_wait_1",
        "b ended in state open",
      ]
    },
  )
}

test "just the failures have transcripts, timeouts included" with scenarios {
  with_tool(() => {
    write_file("transcripts/x.x.half-close.txt", "from before it was mended")
    write_file("transcripts/notes.txt", "mine")
    expect run_command("-s half-close -s simultaneous-close x=deaf").exit_code == 1
    expect read_file("transcripts/x.x.half-close.txt") is none
    expect read_file("transcripts/notes.txt") == "mine"
    expect read_file("transcripts/x.x.simultaneous-close.txt") is some(text)
      and text.contains("a received FIN seq=0")
      and text.contains("VERDICT: timed out")
      and text.ends_with("b ended in state closing, and had yet to give the final acknowledgment\n")
  })
}

test "a program that can't be started fails its own pairs" with scenarios {
  with_tool(() => {
    Exec.register(own_program, Script { runnable: false }, ["notes.txt"])
    result = run_command("--no-probe -s half-close p=plain n=notes.txt")
    expect result.stdout.contains("a=p b=n half-close: b couldn't be started: it isn't a program\n")
    expect result.stdout.ends_with("\n1 passed, 3 failed\n") and result.exit_code == 1
  })
}

test "a transcript that can't be saved is printed" with scenarios {
  with_tool(() => {
    write_file("transcripts/notes.txt", "")
    set_disk_fault(:full)
    result = run_command("-s simultaneous-close x=deaf")
    expect result.exit_code == 3 and result.stderr.contains("x.x.simultaneous-close.txt")
    expect row(result, "x", "x") == "TIMEOUT" and result.stdout.contains("a received FIN seq=0")
  })
}

// These fields of each log record that has this message.
fn logged(result: CommandResult, message: Str, fields: [Str]) -> List<Text> {
  records = result.stderr.lines().map(line => json.parse(line))
  records
    .filter(record => record.at("msg").text() == message)
    .map(record => fields.map(field => "{record.at(field).json()}".replace(`"`, "")).join(" "))
}

test "each combination logs one verdict" with scenarios {
  with_tool(() => {
    result = run_command("--no-probe --log info -s simultaneous-close p=plain x=deaf")
    expect result.stderr.lines().size == 4
    expect logged(result, "verdict", ["a", "b", "scenario", "result", "reason"]).sorted() == [
      "p p simultaneous-close pass passed",
      "p x simultaneous-close fail timed out",
      "x p simultaneous-close fail timed out",
      "x x simultaneous-close fail timed out",
    ]
  })
}

test "the probe's runs are logged, and a transcript says which side it was" with scenarios {
  with_tool(() => {
    result = run_command("--log info -s data-with-fin x=doubling")
    expect logged(result, "verdict", ["a", "b", "result"]).sorted()
      == ["probe probe pass", "probe x fail", "x probe fail", "x x pass"]
    expect read_file("transcripts/x.probe.data-with-fin.txt")?.lines() is some(lines)
      and lines[1..3] == [
        "Side a:   x, run as doubling --send 500 --expect 20 --close first",
        "Side b:   probe, the relay's own probe, given --send 20 --expect 500 --close after-peer",
      ]
    expect read_file("transcripts/probe.x.data-with-fin.txt") is some(text)
      and text.contains("Side a:   probe, the relay's own probe, given --send 500 ")
  })
}

test "with --no-probe, an implementation named probe is like any other" with scenarios {
  with_tool(() => {
    expect row(run_command("--no-probe -s simultaneous-close probe=deaf"), "probe", "probe")
      == "TIMEOUT"
    expect read_file("transcripts/probe.probe.simultaneous-close.txt") is some(text)
      and text.contains("Side a:   probe, run as deaf --send 0 ")
  })
}

test "the debug log has the frames and their delays" with scenarios {
  with_tool(() => {
    result = run_command("--no-probe --log debug --hold 1s -s late-final-ack p=plain")
    fields: [Str] = ["from", "type", "seq", "length"]
    sent = logged(result, "frame sent", fields)
    expect sent[..2] == ["a DATA 0 100", "a FIN 100 0"] and sent.size == 8
    expect logged(result, "frame delivered", fields).sorted() == sent.sorted()
    expect logged(result, "frame delayed", ["from", "type", "delay_us"]).has("a FIN_ACK 1002000")
  })
}

// The claims take the table of scenarios as given, so this checks it against README.md.
test "each scenario sends, holds and cuts what it's said to" with scenarios {
  sim.set_max_delay(0ms)
  (scenario, lengths, closes_first, held, largest_chunk): (Str, List<Text>, Bool, List<Text>, Int) =
    each(
      ("empty-close", ["a 0", "b 0"], false, [], 7),
      ("half-close", ["a 100", "b 3000"], false, [], 2007),
      ("byte-by-byte", ["a 40", "b 60"], false, ["a DATA", "b DATA"], 1),
      ("data-with-fin", ["a 500", "b 20"], false, ["a DATA", "b DATA"], 514),
      ("simultaneous-close", ["a 0", "b 0"], true, ["a FIN", "b FIN"], 7),
      ("simultaneous-data", ["a 300", "b 200"], true, ["a FIN", "b FIN"], 5),
      ("unsent-data", ["a 200000", "b 0"], false, ["a DATA"], 4096),
      ("late-final-ack", ["a 100", "b 200"], false, ["a FIN_ACK", "b FIN_ACK"], 207),
    )

  with_tool(() => {
    result = run_command("--no-probe --log debug --delay 0s --hold 1s -s {scenario} p=plain")
    expect result.exit_code == 0
    fins =
      logged(result, "frame sent", ["type", "from", "seq"]).filter(it => it.starts_with("FIN "))
    expect fins.map(it => Text(it[4..])).sorted() == lengths
    expect Exec.calls.size == 2 and Exec.calls[1].has("first") == closes_first

    // A frame that's behind a held one may wait as long, so this takes the first in each direction.
    waits = logged(result, "frame delayed", ["from", "type", "delay_us"])
        .filter(it => it.ends_with(" 1000000"))
        .map(it => Text(it.trim_suffix(" 1000000")))
      + logged(result, "frame held until both have closed", ["from", "type"])
    expect ["a ", "b "].filter_map(side => waits.first_where(it => it.starts_with(side))) == held
    expect logged(result, "chunk delivered", ["size"]).filter_map(it => it.to_int()).max()
      == largest_chunk
  })
}

test "a folder that can't be made exits with 2, and starts nothing" with scenarios {
  with_tool(() => {
    write_file("taken", "")
    result = run_command("--out taken/logs p=plain")
    expect result.exit_code == 2 and result.stdout == "" and result.stderr.contains("taken")
    expect Exec.calls.is_empty()
  })
}

test "a pass whose old transcript can't be removed exits with 3" with scenarios {
  with_tool(() => {
    write_file("transcripts/p.p.half-close.txt/in-the-way", "")
    result = run_command("--no-probe -s half-close p=plain")
    expect result.stdout == "a  b  half-close\np  p  pass\n\n1 passed, 0 failed\n"
    expect result.exit_code == 3 and result.stderr.contains("p.p.half-close.txt")
  })
}

test "files add scenarios after the built-in ones, in the order given" with scenarios {
  with_tool(() => {
    write_file("z.txt", "scenario zed\nscenario Both_1\nb closes first\nb sends 9000")
    write_file("y.txt", concat(["# caf", [0xe9], "\nscenario why\na sends 50\na chunks 3\n"]))
    all = run_command("-f z.txt --scenario-file y.txt p=plain")
    expect all.stdout.lines()[0].ends_with("late-final-ack  zed   Both_1  why")
    expect all.stdout.ends_with("\n44 passed, 0 failed\n") and all.exit_code == 0
    chosen = run_command("-s why -s Both_1 -f z.txt -s half-close -f y.txt -s why p=plain")
    expect chosen.stdout.lines()[0] == "a      b      half-close  Both_1  why"
  })
}

test "a file's scenario is judged and logged like any other" with scenarios {
  with_tool(() => {
    write_file("mine.txt", "scenario big-reply\nb sends 70000")
    result = run_command("-f mine.txt -s big-reply --log info x=lossy")
    expect logged(result, "verdict", ["a", "b", "scenario", "result"]).sorted() == [
      "probe probe big-reply pass",
      "probe x big-reply fail",
      "x probe big-reply pass",
      "x x big-reply fail",
    ]
    expect result.exit_code == 1
      and read_file("transcripts/probe.x.big-reply.txt") is some(text)
      and text.contains("VERDICT: b closed its stream at 2000 bytes, but had 70000 to send")
  })
}

test "a built-in name may be spelled with _, unless a file has that name" with scenarios {
  with_tool(() => {
    write_file("mine.txt", "scenario half_close")
    result = run_command("--no-probe -f mine.txt -s half_close -s byte_by-byte p=plain")
    expect result.stdout.lines()[0] == "a  b  byte-by-byte  half_close"
  })
}

test "the help names the built-in scenarios" with scenarios {
  with_tool(() => {
    help = run_command("--help").stdout
    expect BuiltIn.all.all(it => help.contains(it.scenario().name))
  })
}

test "a file that can't be used exits with 2, and starts nothing" with scenarios {
  with_tool(() => {
    write_file("good.txt", "scenario fine")
    write_file("my files/bad.txt", "scenario unchosen\n\nb sends lots")
    write_file("empty.txt", "# nothing yet\n")
    (arguments, message) = each(
      ("-f 'my files/bad.txt'", " my files/bad.txt:3: expected 'SIDE sends N'"),
      ("-f good.txt", " good.txt:1: a built-in or earlier scenario has this name"),
      ("-f empty.txt", " empty.txt: the file has no scenario"),
      ("-f missing.txt", "missing.txt"),
      ("-f 'my files'", "my files"),
      ("-s Fine", "late-final-ack, fine"),
    )

    result = run_command("-f good.txt -s fine {arguments} p=plain")
    expect result.exit_code == 2 and result.stdout == "" and result.stderr.contains(message)
    expect Exec.calls.is_empty()
  })
}

test "a run's limit is the timeout and every wait of its own scenario, used or not" with scenarios {
  with_tool(() => {
    Exec.register(own_program, Script { steps: [:sleep(24h)], ignores_signals: true }, ["stuck"])
    write_file(
      "mine.txt",
      """
        scenario other
        a hold FIN 1 for 1h
        scenario slow
        a hold FIN 1 for 1m
        a hold FIN 1 for 2m
        b split ACK 9 after 9 for 4m
        b hold FIN 1
        """,
    )
    (scenario, expected) = each(("slow", 31m), ("late-final-ack", 16m))
    began = Clock.monotonic()
    result = run_command("--no-probe -f mine.txt -s {scenario} --hold 8m --timeout 16m s=stuck")
    expect expected <= Clock.monotonic() - began < expected + 1s
    expect row(result, "s", "s") == "TIMEOUT"
  })
}

const spare_lines = """
  scenario spare
  b split FIN 1 after 7
  a hold DATA 3  # only the probe writes three
  b sends 3000
  a sends 100
  b hold ACK 1
  """

test "a pass lists its unused lines among the failures, and still counts as a pass" with scenarios {
  with_tool(() => {
    write_file("mine.txt", spare_lines)
    expect run_command("-f mine.txt -s spare p=plain").exit_code == 0
    result = run_command("-f mine.txt -s spare x=lossy")
    expect row(result, "x", "probe") == "pass"
      and result.stdout.lines()[5..] == [
        "",
        "a=x b=x spare: b closed its stream at 2000 bytes, but had 3000 to send",
        "  see transcripts/x.x.spare.txt",
        "",
        "a=x b=probe spare: passed, with unused lines: 2, 3",
        "",
        "a=probe b=x spare: b closed its stream at 2000 bytes, but had 3000 to send",
        "  see transcripts/probe.x.spare.txt",
        "",
        "a=probe b=probe spare: passed, with unused lines: 2",
        "",
        "2 passed, 2 failed",
      ]
    expect read_file("transcripts/x.probe.spare.txt") is none
  })
}

test "a built-in scenario's pass is listed if its FINs didn't cross, and still counts"
    with scenarios {
  with_tool(() => {
    steps: List<exec.ScriptStep> = [
      :stdout(as_text(data_frame(0, 0))),
      :stdout(as_text(ack(0))),
      :read_until(as_text(ack(0))),
      :stdout(as_text(fin(0))),
      :sleep(1s),
      :stdout(as_text(fin_ack(0))),
      :read_to_end,
    ]
    Exec.register(own_program, Script { steps }, ["waits"])
    result = run_command("-s simultaneous-close x=waits")
    expect result.exit_code == 0
      and result.stdout.lines()[5..] == [
        "",
        "a=x b=probe simultaneous-close: passed, but the FINs didn't cross",
        "",
        "a=probe b=x simultaneous-close: passed, but the FINs didn't cross",
        "",
        "4 passed, 0 failed",
      ]
  })
}

test "unused lines are listed even if an old transcript can't be removed" with scenarios {
  with_tool(() => {
    write_file("mine.txt", spare_lines)
    write_file("transcripts/p.p.spare.txt/in-the-way", "")
    result = run_command("--no-probe -f mine.txt -s spare p=plain")
    expect result.exit_code == 3 and result.stdout.contains("passed, with unused lines: 2, 3\n")
  })
}

test "a transcript has the scenario's lines and each wait, and so has the log" with scenarios {
  sim.set_max_delay(0ms)  // The transcript has exact times.
  with_tool(() => {
    Exec.register(own_program, Script { steps: [:stdout(as_text(fin(0))), :sleep(5s)], code: 7 }, [
      "first",
    ])
    Exec.register(own_program, Script { steps: [:read_to_end] }, ["after-peer"])
    write_file(
      "mine.txt",
      """
        scenario earlier
        scenario torn # from the field
          a split FIN 1 after 3
          a hold\tFIN 1 for 1s
        scenario later
        """,
    )
    result = run_command("--no-probe -f mine.txt -s torn --hold 2s --log debug c=crash")
    expect logged(result, "frame delayed", ["from", "delay_us"]) == ["a 1002000"]
    expect logged(result, "frame split", ["from", "delay_us"]) == ["a 2000000"]
    expect read_file("transcripts/c.c.torn.txt")?.lines() is some(lines)
      and lines[..17] == [
        "Scenario: torn, with --delay 2ms --hold 2s --timeout 10s",
        "Side a:   c, run as crash --send 0 --expect 0 --close first",
        "Side b:   c, run as crash --send 0 --expect 0 --close after-peer",
        "Verdict:  a exited with code 7",
        "",
        "# To run it again, put these lines in a file for --scenario-file.",
        "scenario torn",
        "a split FIN 1 after 3 for 2s",
        "a hold FIN 1 for 1s",
        "",
        "      ms  event",
        "     0.0  a sent FIN seq=0 (delayed 1.002s, with a hold of 1s)",
        "     0.0  a enters fin_wait_1",
        "  1002.0  b is handed 3 bytes",
        "  1002.0  a's frame is split here, and the rest waits 2s",
        "  3002.0  b is handed 4 bytes",
        "  3002.0  b received FIN seq=0",
      ]
  })
}

test "a transcript has 'fins cross' to paste, and shows the wait beside a FIN's hold"
    with scenarios {
  sim.set_max_delay(0ms)  // The transcript has exact times.
  with_peer(
    program => {
      close_after(if program == "late" { 3s } else { 0s })
      idle()
    },
    () => {
      write_file("mine.txt", "scenario crossed\n fins\tcross # at once\na hold FIN 1")
      _ = run_command("--no-probe -f mine.txt -s crossed e=early l=late")
      expect read_file("transcripts/e.l.crossed.txt")?.lines() is some(lines)
        and lines[6..19] == [
          "scenario crossed",
          "fins cross",
          "a hold FIN 1 for 300ms",
          "",
          "      ms  event",
          "     0.0  a sent FIN seq=0 (held until both have closed, and delayed 302ms, with a hold of 300ms)",
          "     0.0  a enters fin_wait_1",
          "  3000.0  b sent FIN seq=0 (held until both have closed)",
          "  3000.0  b enters fin_wait_1",
          "  3000.0  b is handed 7 bytes",
          "  3000.0  b received FIN seq=0",
          "  3000.0  b enters closing",
          "  3002.0  a is handed 7 bytes",
        ]
    },
  )
}
