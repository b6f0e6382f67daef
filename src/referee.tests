import ./helpers { ack, data_frame, fin, fin_ack }
import ./scenario { BuiltIn }

// Each of these frames is sent, and then delivered before the next.
fn relayed(side: Side, frames: [Frame]) -> List<Event> {
  var events = List<Event>()
  for frame in frames { events += [:sent(side, frame), :delivered(side, frame)] }
  events
}

fn judge(built_in: BuiltIn, events: [Event]) -> Verdict? {
  var referee = Referee.new(built_in.scenario())
  for event in events { referee.observe(event) }
  referee.verdict
}

const exits: List<Event> = [:exited(:a, :code(0)), :exited(:b, :code(0))]

fn a_closes() -> List<Event> { relayed(:a, [data_frame(0, 100), fin(100)]) }

fn half_close() -> List<Event> {
  a_closes()
    + relayed(:b, [ack(100), fin_ack(100), data_frame(0, 3000), fin(3000)])
    + relayed(:a, [fin_ack(3000)])
}

test "a half-close passes once both sides have exited" {
  expect judge(:half_close, half_close() + exits[..1]) is none
  expect judge(:half_close, half_close() + exits) == :passed
}

test "each side's state follows the frames" {
  var referee = Referee.new(BuiltIn.half_close.scenario()), states = List<Text>()
  for event in half_close() {
    referee.observe(event)
    states.push("{referee.state_of(:a).name} {referee.state_of(:b).name}")
  }

  states.dedup()
  expect states == [
    "open open",
    "fin_wait_1 open",
    "fin_wait_1 close_wait",
    "fin_wait_2 close_wait",
    "fin_wait_2 closing",
    "closing closing",
    "closed closing",
    "closed closed",
  ]
}

test "each side's next duty follows the frames" {
  var referee = Referee.new(BuiltIn.half_close.scenario()), duties: List<(Duty?, Duty?)> = []
  for event in half_close() + exits {
    duties.push((referee.duty_of(:a), referee.duty_of(:b)))
    referee.observe(event)
  }

  duties.dedup()
  expect duties == [
    (:send_data, none),
    (:close, none),
    (none, none),
    (none, :acknowledge),
    (none, :send_data),
    (none, :close),
    (none, none),
    (:acknowledge, none),
    (:exit, none),
    (:exit, :exit),
    (none, :exit),
  ]
}

test "FINs may cross" {
  crossing: List<Event> = [
    :sent(:a, fin(0)),
    :sent(:b, fin(0)),
    :delivered(:b, fin(0)),
    :delivered(:a, fin(0)),
  ]
  acks = relayed(:a, [fin_ack(0)]) + relayed(:b, [fin_ack(0)])
  expect judge(:simultaneous_close, crossing + acks + exits) == :passed
}

test "frames may be repeated, and a FIN may overtake data" {
  early = relayed(:a, [data_frame(0, 60), fin(100), data_frame(30, 100), data_frame(0, 10)])
  late = relayed(:b, [fin(3000), fin_ack(100), ack(5)])
  expect judge(:half_close, early + half_close() + late + exits) == :passed
}

test "the final acknowledgment has to wait for the data's delivery, and the FIN's" {
  too_soon: List<Event> = [:sent(:b, fin_ack(100))]
  last_byte_in_transit =
    relayed(:a, [data_frame(0, 99), fin(100)]) + [:sent(:a, data_frame(99, 100))]
  expect judge(:half_close, last_byte_in_transit + too_soon)
    == :failed(:b, :final_ack_before_data(99, 100))

  fin_in_transit = relayed(:a, [data_frame(0, 100)]) + [:sent(:a, fin(100))]
  expect judge(:half_close, fin_in_transit + too_soon) == :failed(:b, :final_ack_before_fin)
  expect judge(:half_close, a_closes() + relayed(:b, [fin_ack(101)]))
    == :failed(:b, :wrong_final_ack(101, 100))
}

fn fault_of_a(frames: [Frame]) -> Fault? {
  :failed(:a, fault) = try judge(:half_close, relayed(:a, frames)) else return none
  fault
}

test "a side has to send just the stream that it was told to" {
  expect fault_of_a([data_frame(0, 50), fin(50)]) == :wrong_length(50, 100)
  expect fault_of_a([data_frame(0, 50), data_frame(51, 100)]) == :skipped_data(50, 51)
  expect fault_of_a([data_frame(0, 101)]) == :too_much_data(100)
  expect fault_of_a([Frame { kind: :payload, sequence: 0, payload: [0, 1, 9] }]) == :wrong_byte(2)
  expect fault_of_a([Frame { ..fin(100), payload: [0] }]) == :stray_payload(:fin)
  expect fault_of_a([ack(1)]) == :early_ack(1, 0)
}

test "a side that's told to wait for its peer has to" {
  unfinished = relayed(:a, [each(data_frame(0, 100), fin(100))])
  expect judge(:half_close, unfinished + relayed(:b, [each(data_frame(0, 1), fin(3000))]))
    == :failed(:b, :out_of_turn)
}

test "a side may only exit once it has closed, and only with 0" {
  events = half_close()
  expect judge(:half_close, events[..events.size - 2] + exits) == :failed(:a, :early_exit)
  expect judge(:half_close, events[..events.size - 1] + exits) == :failed(:b, :early_exit)
  exit: Exit = each(:code(1), :signal(11))
  expect judge(:half_close, events + [:exited(:b, exit)]) == :failed(:b, :bad_exit(exit))
}

test "a timeout at any point is a failure, whatever follows" {
  events = half_close() + exits
  at = each(0..events.size)
  expect judge(:half_close, events[..at] + [:timed_out] + events[at..]) == :timed_out
}
