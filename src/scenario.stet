// What each side is told to do in each scenario, and how the relay paces their frames.
import ./implementation { Name }
import ./pacing { Cut, Hold, Pace }

// Side a is the first of a pair, and always closes as soon as it has written its data.
pub type Side = a | b

pub fn Side.peer(self) -> Side {
  claim result != self

  match self {
    :a => :b
    :b => :a
  }
}

// When a side writes its data and closes: at once, or when its peer's stream has ended.
pub table Turn | word: Str {
  first        | "first"
  after_peer   | "after-peer"
}

// How much one side writes, and how that's paced on the way to its peer.
pub data Direction { sends: u32, pace: Pace }

// What asks for the FINs to cross. Each is then kept until both sides have sent one, or the relay
// gives up on that.
pub type Crossing = built_in | line(number: Int)

pub data Scenario {
  name: Name,
  from_a: Direction,
  from_b: Direction,
  b_closes: Turn,
  crossing: Crossing? = none,
  // The lines that would make it again, with every TIME written out. A built-in scenario has none.
  lines: List<Text> = [],
}

// `unsent_data` has more than a pipe and the relay's read-ahead can hold between them, so even a
// sender with no window still has some left when its application closes.
pub table BuiltIn | a_sends: u32 | b_sends: u32 | b_closes: Turn | cut: Cut | hold: Hold
    | crossing: Crossing? {
  empty_close        | 0       | 0    | :after_peer | :by_frame    | :nothing         | none
  half_close         | 100     | 3000 | :after_peer | :by_frame    | :nothing         | none
  byte_by_byte       | 40      | 60   | :after_peer | :up_to(1)    | :first(:payload) | none
  data_with_fin      | 500     | 20   | :after_peer | :up_to(4096) | :first(:payload) | none
  simultaneous_close | 0       | 0    | :first      | :by_frame    | :nothing         | :built_in
  simultaneous_data  | 300     | 200  | :first      | :up_to(5)    | :first(:fin)     | none
  unsent_data        | 200_000 | 0    | :after_peer | :up_to(4096) | :first(:payload) | none
  late_final_ack     | 100     | 200  | :after_peer | :by_frame    | :first(:fin_ack) | none
}

// A built-in scenario paces both sides alike.
pub fn BuiltIn.scenario(self) -> Scenario {
  pace = Pace { cut: @cut, hold: @hold }
  Scenario {
    name: @name.replace("_", "-"),
    from_a: Direction { sends: @a_sends, pace },
    from_b: Direction { sends: @b_sends, pace },
    b_closes: @b_closes,
    crossing: @crossing,
  }
}

// Some file systems ignore case, and two runs mustn't share a transcript's name.
pub spec fn have_own_names(scenarios: [Scenario]) -> Bool {
  every later in 0..scenarios.size {
    every at in 0..later {
      not scenarios[at].name.equals_no_case_ascii(scenarios[later].name)
    }
  }
}

pub fn Scenario.direction(self, writer: Side) -> edit Direction {
  match writer {
    :a => @from_a
    :b => @from_b
  }
}

pub fn Scenario.pace(self, side: Side) -> Pace { @direction(side).pace }

pub fn Scenario.bytes_from(self, side: Side) -> u32 { @direction(side).sends }

pub fn Scenario.crosses_fins(self) -> Bool { @crossing is not none }

// How long a run may take. Every hold and split from a file counts, whether or not it's used.
pub fn Scenario.time_limit(self, timeout: Duration) -> Duration {
  timeout + (@from_a.pace.waits + @from_b.pace.waits).sum(wait => wait.time)
}

pub fn Scenario.turn_of(self, side: Side) -> Turn {
  match side {
    :a => :first
    :b => @b_closes
  }
}

// All that a side is told about a scenario.
pub data Role { sends: u32, expects: u32, turn: Turn }

pub fn Scenario.role_of(self, side: Side) -> Role {
  Role { sends: @bytes_from(side), expects: @bytes_from(side.peer()), turn: @turn_of(side) }
}

// The words that follow an implementation's command, to tell it its part.
pub fn Scenario.arguments(self, side: Side) -> List<Text> {
  role = @role_of(side)
  ["--send", "{role.sends}", "--expect", "{role.expects}", "--close", role.turn.word]
}

// The byte that an application writes at this offset. The period is prime, so that a block which is
// out of place by a power of two doesn't match.
pub fn byte_at(offset: Size) -> u8 { u8(offset % 251) }

test "each side is told its own part" {
  scenario = BuiltIn.half_close.scenario()
  expect scenario.arguments(:a).join(" ") == "--send 100 --expect 3000 --close first"
  expect scenario.arguments(:b).join(" ") == "--send 3000 --expect 100 --close after-peer"
}

// A correct side may wait for its data to be acknowledged before it sends a FIN, and that ACK could
// be stuck behind the FIN that's waiting for it. A built-in scenario shouldn't make it need one.
test "built-in FINs are only made to wait for each other if neither side needs anything first" {
  for scenario in BuiltIn.all.filter(scenario => scenario.crossing is not none) {
    expect scenario.a_sends == 0 and scenario.b_sends == 0 and scenario.b_closes == :first
  }
}
