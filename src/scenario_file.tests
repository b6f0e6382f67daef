import ./scenario { BuiltIn }

// The scenarios in a file that's the first to be read.
fn parse(text: Str) -> List<Scenario> {
  var known = BuiltIn.all.map(it => it.scenario())
  add_scenarios(edit known, text, 300ms)
  known.split_off(BuiltIn.all.size)
}

test "by default nothing is sent, b waits for a, and each chunk is a frame" {
  [scenario] = parse("scenario Bare_1") else panic("there's one scenario")
  expect scenario.name == "Bare_1" and scenario.b_closes == :after_peer
  expect scenario.direction(each(Side.all))
    == Direction { sends: 0, pace: Pace { cut: :by_frame, hold: :nothing } }
}

test "a line is about its own side of its own scenario" {
  [one, two] = parse("""
    # A comment, and a blank line.

    scenario one
      b chunks\t3  # indented
    b closes first\r
    a sends 10000000#tight
    \tscenario two
    b sends 007
    a sends 0
    b closes after-peer
    a chunks 1
    """)
    else panic("there are two scenarios")
  expect one.arguments(:b).join(" ") == "--send 0 --expect 10000000 --close first"
  expect one.pace(:a).cut == :by_frame and one.pace(:b).cut == :up_to(3)
  expect two.arguments(:b).join(" ") == "--send 7 --expect 0 --close after-peer"
  expect two.pace(:a).cut == :up_to(1) and two.pace(:b).cut == :by_frame
}

test "holds and splits keep their lines' numbers, and wait for --hold by default" {
  [scenario] = parse("""
    scenario waits
    b hold byte 19
    a split FIN_ACK 2 after 3 for 1m1.5s
    b hold DATA 1 for 0
    b split ACK 7 after 100000
    b sends 20
    """)
    else panic("there's one scenario")
  expect scenario.pace(:a).waits
    == [Wait { line: 3, target: :nth(:fin_ack, 2), after: 3, time: 61.5s }]
  expect scenario.pace(:b).waits == [
    Wait { line: 2, target: :byte(19), after: 0, time: 300ms },
    Wait { line: 4, target: :nth(:payload, 1), after: 0, time: 0s },
    Wait { line: 5, target: :nth(:ack, 7), after: 100_000, time: 300ms },
  ]
}

test "a mistake is refused, with its line's number" {
  (line, problem): (Str, Problem) = each(
    ("a", :unknown_line),
    ("sends 5", :unknown_line),
    ("A sends 5", :unknown_line),
    ("c sends 5", :unknown_line),
    ("a Sends 5", :unknown_line),
    ("a\u{c}sends 5", :unknown_line),
    ("b sends", :bad_sends),
    ("b sends 5 6", :bad_sends),
    ("b sends -1", :bad_sends),
    ("b sends 1,000", :bad_sends),
    ("b sends 10000001", :bad_sends),
    ("b sends 18446744073709551617", :bad_sends),
    ("a closes first", :bad_closes),
    ("b closes after_peer", :bad_closes),
    ("b closes first now", :bad_closes),
    ("b chunks 0", :bad_chunks),
    ("a hold", :bad_hold),
    ("a hold FIN", :bad_hold),
    ("a hold FIN 1 for", :bad_hold),
    ("a hold FIN 1 2s", :bad_hold),
    ("a hold FIN 1 for 2 s", :bad_hold),
    ("a hold FIN 1 after 3", :bad_hold),
    ("a hold for 1s", :bad_hold),
    ("a split FIN 1", :bad_split),
    ("a split FIN 1 after 0", :bad_split),
    ("a split FIN 1 for 1s after 3", :bad_split),
    ("a hold FIN 0", :bad_frame),
    ("a hold fin 1", :bad_frame),
    ("a split byte -1 after 3", :bad_frame),
    ("a hold FIN 1 for 2", :bad_time),
    ("a hold FIN 1 for -1s", :bad_time),
    ("a hold FIN 1 for 1ns", :bad_time),
    ("a hold FIN 1 for --help", :bad_time),
    ("a hold byte 5", :byte_past_end),
    ("b split byte 0 after 1", :byte_past_end),
    ("a sends 5", :second_sends),
    ("a chunks 5", :second_chunks),
    ("b closes after-peer", :second_closes),
    ("fins", :bad_fins),
    ("fins crossed", :bad_fins),
    ("fins cross for 1s", :bad_fins),
    ("FINS cross", :unknown_line),
    ("a fins cross", :unknown_line),
    ("fins cross", :cannot_cross),
    ("scenario", :bad_heading),
    ("scenario two words", :bad_heading),
    ("scenario a.b", :bad_name),
    ("scenario ../up", :bad_name),
    ("scenario MINE", :name_taken),
    ("scenario Half-Close", :name_taken),
  )

  before = "scenario mine\na sends 5\n\na chunks 5\n# comment\nb closes after-peer"
  expect parse("{before}\n{line}\n") fails :at_line(7, problem)
}

test "FINs that are to cross make b close first, in just that scenario" {
  (lines, number) = each(
    ("fins cross\na chunks 2", 2),
    ("a chunks 2\n\tfins  cross # now\nb closes first", 3),
    ("b closes first\na chunks 2\nfins cross", 4),
  )

  [crossed, plain] = parse("scenario x\n{lines}\nscenario y") else panic("there are two scenarios")
  expect crossed.crossing == :line(number) and crossed.b_closes == :first
  expect crossed.pace(:a) == Pace { cut: :up_to(2), hold: :nothing }
  expect crossed.pace(:b) == Pace { cut: :by_frame, hold: :nothing }
  expect parse(crossed.lines.join("\n")) == [crossed]
  expect [plain] == parse("scenario y")
}

test "a line that clashes with an earlier 'fins cross' is the one that's refused" {
  (line, problem): (Str, Problem) =
    each(("fins cross", :second_fins), ("b closes after-peer", :cannot_cross))
  expect parse("scenario x\nfins cross\nscenario y\nfins cross\na sends 1\n{line}") fails :at_line(
    6,
    problem,
  )
}

test "a file has to begin with a scenario" {
  expect parse("\na sends 5\nscenario late") fails :at_line(2, :outside_scenario)
  expect parse(each("", " \t\n# scenario none\n")) fails :no_scenario
}

type Time = Duration where it >= 0s

test "a scenario's own lines make it again, whatever --hold was" (hold_time: Time) {
  var first = List<Scenario>()
  text = "scenario x\nb  sends\t5 # five\nb split byte 4 after 2\na hold FIN 1 for 1m\na chunks 2"
  add_scenarios(edit first, text, hold_time)
  expect parse(first[0].lines.join("\n")) == first
}
