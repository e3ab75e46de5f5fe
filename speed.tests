// With 60 counts to a turn and a tick of 1 us, a gap of 10,000 ticks is 100 rpm.
type Bench { speedometer: Speedometer, now: Ticks = 0 }

// The wheel has just crossed the edge at which measuring starts.
fn Bench.new(direction: Step = :forward, timer_hertz: Int = 1_000_000) -> Bench {
  settings = Settings {
    counts_per_turn: 60,
    timer_hertz,
    timer_bits: 32,
    count_from_rpm: 500.0,
    time_from_rpm: 250.0,
  }

  var bench = Bench { speedometer: Speedometer(settings) }
  for _ in 0..2 { expect bench.after(100, direction) is none }
  bench
}

fn Bench.after(edit self, ticks: Ticks, step: Step) -> Measurement? {
  @now += ticks
  @speedometer.push(@now, step)
}

// Returns the readings from a number of equal gaps.
fn Bench.turn(edit self, gaps: Size, ticks: Ticks) -> List<Measurement> {
  var readings = List<Measurement>()
  for _ in 0..gaps {
    if @after(ticks, :forward) is some(reading) { readings.push(reading) }
  }

  readings
}

fn timed(rpm: F64, ticks: Ticks) -> Measurement { Measurement { rpm, ticks, mode: :timing } }
fn counted(rpm: F64, ticks: Ticks) -> Measurement { Measurement { rpm, ticks, mode: :counting } }

test "at low speed every cycle is timed, however uneven its gaps" {
  var bench = Bench()
  for ticks in [13_000, 7000, 13_000] { expect bench.after(ticks, :forward) is none }
  expect bench.after(7000, :forward) == timed(100.0, 40_000)
  expect bench.turn(4, 400_000) == [timed(2.5, 1_600_000)]
}

test "a wheel that turns back has a negative speed" {
  var bench = Bench(:back)
  for _ in 0..3 { expect bench.after(10_000, :back) is none }
  expect bench.after(10_000, :back) == timed(-100.0, 40_000)
  for _ in 0..11 { expect bench.after(1000, :back) is none }
  expect bench.after(1000, :back) == counted(-1000.0, 12_000)
}

test "at high speed cycles are counted until the first that ends at or after the window's end" {
  var bench = Bench()
  expect bench.turn(32, 800) == [counted(1250.0, 12_800), counted(1250.0, 12_800)]
  expect bench.turn(20, 500) == [counted(2000.0, 10_000)]
}

test "between the thresholds, the method stays as it was" {
  var bench = Bench()
  expect bench.turn(8, 2500) == [timed(400.0, 10_000), timed(400.0, 10_000)]
  expect bench.turn(8, 2000) == [counted(500.0, 16_000)]
  expect bench.turn(8, 2500) == [counted(400.0, 10_000), counted(400.0, 10_000)]
  expect bench.turn(8, 4000) == [counted(250.0, 16_000), timed(250.0, 16_000)]
  expect bench.turn(4, 2500) == [timed(400.0, 10_000)]
}

test "chatter isn't speed" {
  var bench = Bench()
  before = each(0..4)
  expect bench.turn(before, 10_000) == []
  for _ in 0..5 {
    expect bench.after(30, :back) is none and bench.after(70, :forward) is none
  }

  expect bench.turn(1, 9500) + bench.turn(3 - before, 10_000) == [timed(100.0, 40_000)]
}

test "a real reversal reads as the mean speed between its two edges, and then cycles begin anew" {
  var bench = Bench()
  expect bench.turn(3, 10_000) == []
  expect bench.after(6000, :back) is none
  expect bench.after(4000, :back) == timed(50.0, 40_000)
  for _ in 0..3 { expect bench.after(10_000, :back) is none }
  expect bench.after(10_000, :back) == timed(-100.0, 40_000)
}

test "silence stops the wheel once, even if it rests on a chattering edge" {
  var bench = Bench()
  _ = bench.turn(each(4, 21), each(1000, 10_000))
  expect bench.after(250_000, :back) is none
  expect bench.after(249_999, :forward) is none
  expect bench.after(1, :back) == Measurement { rpm: 0.0, ticks: 0, mode: :stopped }
  expect bench.after(1, :forward) is none and bench.after(900_000, :still) is none

  // The silence isn't a gap to be timed.
  expect bench.turn(5, 10_000) == [timed(100.0, 40_000)]
}

test "the gap with an illegal step in it is left out" {
  var bench = Bench()
  expect bench.turn(5, 1000) == []
  expect bench.after(2000, :illegal) is none and bench.after(1000, :forward) is none
  expect bench.turn(7, 1000) == [counted(1000.0, 12_000)]
}

test "no speed is timed, judged or counted over fewer than 200 ticks" {
  var bench = Bench(timer_hertz: 1000)
  expect bench.turn(4, 50) == [timed(20.0, 200)]
  expect bench.turn(3, 50) + bench.turn(1, 49) == []
  expect bench.turn(3, 17) + bench.turn(1, 0) == [timed(32.0, 250)]

  expect bench.turn(199, 1) == [] and bench.speedometer.mode == :timing
  expect bench.turn(1, 1) == [] and bench.speedometer.mode == :counting
  expect bench.turn(204, 1) == [counted(1000.0, 204), counted(1000.0, 200)]
}

test "the first speed, and only that one, waits for a millisecond" {
  var bench = Bench()
  expect bench.turn(19, 50) == [] and bench.speedometer.mode == :stopped
  expect bench.turn(1, 50) == [] and bench.speedometer.mode == :counting

  bench = Bench()
  expect bench.turn(4, 10_000) == [timed(100.0, 40_000)]
  expect bench.turn(4, 50) == [] and bench.speedometer.mode == :counting
}

test "edges within one tick wait for the timer to move" {
  var bench = Bench()
  expect bench.turn(7, 0) == []
  expect bench.turn(1, 80_000) == [timed(100.0, 80_000)]
}
