// Reads the scenarios that a user has written. README.md describes the lines.
import cli
import ./frames { Kind }
import ./implementation { Name }
import ./pacing { Pace }
import ./scenario { Direction, Scenario, Side, Turn, have_own_names }
import ./waits { Target, Wait }

const max_length = 10_000_000
const blanks = ascii_set(" \t")

pub table Problem  | message: LogLine {
  outside_scenario | "expected 'scenario NAME' before any other line"
  bad_heading      | "expected 'scenario NAME', where NAME is one word"
  bad_name         | "a name can only have letters, digits, -, _ and +"
  name_taken       | "a built-in or earlier scenario has this name, whatever its capitals"
  unknown_line     | "expected 'scenario NAME', 'fins cross', or a or b and then sends, closes, chunks, hold or split"
  bad_sends        | "expected 'SIDE sends N', where N is from 0 to 10000000"
  bad_closes       | "expected 'b closes first' or 'b closes after-peer'"
  bad_chunks       | "expected 'SIDE chunks N', where N is at least 1"
  bad_hold         | "expected 'SIDE hold FRAME' and perhaps 'for TIME'"
  bad_split        | "expected 'SIDE split FRAME after N' and perhaps 'for TIME', where N is at least 1"
  bad_frame        | "a frame is DATA, ACK, FIN or FIN_ACK and a number from 1, or byte and an offset"
  bad_fins         | "expected 'fins cross'"
  bad_time         | "expected a length of time, such as 250ms, 30s or 1h30m"
  byte_past_end    | "that byte isn't in this side's stream, whose offsets start at 0"
  second_sends     | "this side already has a 'sends' line"
  second_closes    | "this side already has a 'closes' line"
  second_chunks    | "this side already has a 'chunks' line"
  second_fins      | "this scenario already has a 'fins cross' line"
  cannot_cross     | "a scenario can't have both 'fins cross' and 'b closes after-peer'"
}

pub type Refusal = at_line(Int, Problem) | no_scenario

// A line that isn't blank, without its comment. The first in a file has the number 1.
type Line { number: Int, words: List<Text> }

fn lines_in(text: Str) -> List<Line> {
  var lines = List<Line>()
  for at, line in text.lines() {
    words = line.cut('#').0.split_in(blanks).filter(word => not word.is_empty())
    if not words.is_empty() {
      lines.push(Line { number: at + 1, words: words.map(it => Text(it)) })
    }
  }

  lines
}

fn Line.is_heading(self) -> Bool { @words is ["scenario", ..] }

// Adds a file's scenarios after those that are known already. `hold_time` is the default TIME.
pub fn add_scenarios(edit known: List<Scenario>, text: Str, hold_time: Duration) {
  claim (old known).is_prefix_of(known)
  claim if have_own_names(old known) { have_own_names(known) }

  lines = lines_in(text)
  if lines.is_empty() { fail Refusal.no_scenario }
  var start: Size = 0
  while start < lines.size {
    var end = start + 1
    while end < lines.size and not lines[end].is_heading() { end += 1 }
    heading = lines[start]
    name = new_name(heading, known) catch e { fail Refusal.at_line(heading.number, e) }
    known.push(read_scenario(name, lines[start + 1..end], hold_time))
    start = end
  }
}

fn new_name(heading: Line, known: [Scenario]) -> Name {
  if not heading.is_heading() { fail Problem.outside_scenario }
  [_, word] = heading.words else fail Problem.bad_heading
  name = Name.of(word) else fail Problem.bad_name

  if known.any(it => it.name.equals_no_case_ascii(name)) { fail Problem.name_taken }
  name
}

fn read_scenario(take name: Name, lines: [Line], hold_time: Duration) -> Scenario {
  claim if succeeds { result.name == old name }

  heading = "scenario {name}"
  plain = Direction { sends: 0, pace: Pace { cut: :by_frame, hold: :nothing } }
  var draft = Draft {
    scenario: Scenario {
      name,
      from_a: plain,
      from_b: plain,
      b_closes: :after_peer,
      lines: [heading],
    },
  }

  for line in lines {
    draft.apply(line, hold_time) catch e { fail Refusal.at_line(line.number, e) }
  }

  // A side's length may be given after a line that names one of its bytes.
  for side in Side.all {
    direction = draft.scenario.direction(side)
    for wait in direction.pace.waits {
      if wait.target is :byte(offset) and offset >= direction.sends {
        fail Refusal.at_line(wait.line, :byte_past_end)
      }
    }
  }

  draft.scenario
}

// The lines that a side may only have once.
table SingleLine | if_repeated: Problem {
  sends          | :second_sends
  closes         | :second_closes
  chunks         | :second_chunks
}

// A scenario whose lines are still being read.
type Draft { scenario: Scenario, given: Set<(Side, SingleLine)> = Set() }

fn Draft.apply(edit self, line: Line, hold_time: Duration) {
  claim @scenario.name == old @scenario.name

  if line.words is ["fins", ..] { return @cross_fins(line) }
  [first, verb, ..] = line.words else fail Problem.unknown_line
  side = Side.all.first_where(it => it.name == first) else fail Problem.unknown_line
  rest = line.words[2..]
  var text = line.words.join(" ")
  match verb {
    "sends" => {
      [word] = rest else fail Problem.bad_sends
      length = number_in(word, 0, max_length) else fail Problem.bad_sends
      @only_once(side, :sends)
      @scenario.direction(side).sends = u32(length)
    }
    "closes" => {
      (:b, [word]) = (side, rest) else fail Problem.bad_closes
      turn = Turn.all.first_where(it => it.word == word) else fail Problem.bad_closes
      @only_once(side, :closes)
      if turn is :after_peer and @scenario.crosses_fins() { fail Problem.cannot_cross }
      @scenario.b_closes = turn
    }
    "chunks" => {
      [word] = rest else fail Problem.bad_chunks
      limit = number_in(word, 1) else fail Problem.bad_chunks
      @only_once(side, :chunks)
      @scenario.direction(side).pace.cut = :up_to(limit)
    }
    "hold" | "split" => {
      @scenario.direction(side).pace.waits.push(read_wait(line, hold_time))
      if rest is not [.., "for", _] { text.add(" for {hold_time}") }
    }
    else => fail Problem.unknown_line
  }

  @scenario.lines.push(text)
}

fn Draft.cross_fins(edit self, line: Line) {
  if line.words is not [_, "cross"] { fail Problem.bad_fins }
  if @scenario.crosses_fins() { fail Problem.second_fins }
  if @given.has((:b, :closes)) and @scenario.b_closes is :after_peer { fail Problem.cannot_cross }

  @scenario.crossing = :line(line.number)
  @scenario.b_closes = :first
  @scenario.lines.push("fins cross")
}

fn Draft.only_once(edit self, side: Side, line: SingleLine) {
  if @given.has((side, line)) { fail line.if_repeated }
  @given.add((side, line))
}

fn read_wait(line: Line, hold_time: Duration) -> Wait {
  (words, time) = if line.words is [.., "for", word] {
    (line.words[1..line.words.size - 2], read_time(word))
  } else {
    (line.words[1..], hold_time)
  }

  after = match words {
    ["hold", _, _] => 0
    ["split", _, _, "after", size] => number_in(size, 1) else fail Problem.bad_split
    ["hold", ..] => fail Problem.bad_hold
    else => fail Problem.bad_split
  }

  target = read_target(words[1], words[2]) else fail Problem.bad_frame
  Wait { line: line.number, target, after, time }
}

fn read_target(word: Str, number: Str) -> Target? {
  if word == "byte" { return :byte(try number_in(number, 0)) }
  :nth(try Kind.all.first_where(it => it.label == word), try number_in(number, 1))
}

// A TIME is read as an option, so that it has just the forms that --hold has.
data TimeOption { time: Duration } where time >= 0s

TimeOption is cli.Cli

fn read_time(word: Str) -> Duration {
  option = cli.parse<TimeOption>("close-relay", ["--time={word}"]) catch _ { fail Problem.bad_time }
  option.time
}

fn number_in(word: Str, least: Int, most: Int = Int.max_value()) -> Int? {
  number = try word.parse_digits(10)
  if least <= number <= most { number } else { none }
}
