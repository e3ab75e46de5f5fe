// The driver on hardware that isn't ideal. Every sample goes to both `push` and `feed`.

import random

import flywheel { Driver, Lines, Reading, Report, Settings }
import flywheel/simulator { Effort, Simulator, steady }

import ./encoder { lines_for }
import ./rig { coasting, slow_timer_64_counts, twelve_counts, usual, without_period }

const sample_period = 36us

// How much of a count late each line's edges come.
data Encoder { a_late: F64 = 0.0, b_late: F64 = 0.0 }

// The angle is in counts. Line A has the odd edges, and B has the even ones.
fn Encoder.count_at(self, angle: F64) -> Int {
  edge = angle.round().to_int() else panic("the angle is finite")
  late = if edge % 2 == 0 { @b_late } else { @a_late }
  if angle >= F64(edge) + late { edge } else { edge - 1 }
}

// Any faster, and its narrowest state could go unsampled.
fn Encoder.most_counts_per_second(self) -> F64 {
  (1.0 - (@a_late - @b_late).abs()) / sample_period.float_seconds()
}

// The wheel starts in the middle of count 0.
type Rig {
  settings: Settings,
  encoder: Encoder,
  driver: Driver,
  angle: F64 = 0.5,
  now: Duration = 0s,
  speeds: List<Reading> = [],
}

fn Rig.new(settings: Settings, encoder: Encoder = Encoder {}) -> Rig {
  Rig { settings, encoder, driver: Driver(without_period(settings), 0, 0b00) }
}

// Takes a sample at each of these angles.
fn Rig.sample(edit self, angles: [F64]) {
  var fed = copy @driver, stamps = List<u32>(), pushed = List<Report>(), told = List<Report>()
  lines = angles.map(angle => lines_for(@encoder.count_at(angle)))
  for i, angle in angles {
    (@now, @angle) = (@now + sample_period, angle)
    stamps.push(
      u32(@now.micros() * @settings.timer_hertz / 1_000_000 % (1 << @settings.timer_bits))
    )
    report = @driver.push(stamps[i], lines[i])
    reading = report.reading else continue
    pushed.push(report)
    if reading.mode != :stopped { @speeds.push(reading) }
  }

  fed.feed(stamps, lines, (_, report) => told.push(report))
  expect told == pushed and fed == @driver and @driver.illegal_steps() == 0
}

// The speed falls evenly by the fraction `loss` of itself.
fn Rig.turn(edit self, rpm: F64, duration: Duration, loss: F64 = 0.0) {
  (start, samples) = (@angle, duration / sample_period)
  stride = rpm / 60.0 * F64(@settings.counts_per_turn) * sample_period.float_seconds()
  @sample(List.filled_by(samples, i => {
    start + stride * F64(i + 1) * (1.0 - loss / 2.0 * F64(i + 1) / F64(samples))
  }))
}

// Rows from rest. The simulated wheel counts in hundredths, which gives its angle.
fn Rig.row(edit self, efforts: [Effort]) {
  var wheel = Simulator(Settings { ..@settings, counts_per_turn: @settings.counts_per_turn * 100 })
  for effort in efforts {
    wheel.row(effort, batch => @sample(batch.counts.map(count => 0.5 + F64(count) / 100.0)))
  }
}

// Stops the wheel first, which ends any drive that has begun.
fn Rig.final_strokes(edit self) -> Int {
  @turn(0.0, @settings.stop_after + 2ms)
  expect @driver.mode() == :stopped
  @driver.stroke_count()
}

fn Rig.reads_within(self, fraction: F64, rpm: F64) -> Bool {
  not @speeds.is_empty() and @speeds.all(speed => (speed.rpm / rpm - 1.0).abs() <= fraction)
}

test "uneven edges make no stroke of a steady wheel, which reads true either way round" {
  rpm = each(300.0, -300.0)
  var rig = Rig(twelve_counts, Encoder { b_late: 0.2 })
  rig.turn(rpm, 10s)
  expect rig.final_strokes() == 0
  expect rig.reads_within(0.005, rpm)
}

test "uneven edges add no stroke to a row, or to the coasting after it" {
  set_time_limit(120s)
  var rig = Rig(twelve_counts, Encoder { b_late: 0.2 })
  rig.row(List.filled(10, steady) + [coasting(100s)])
  expect rig.final_strokes() == 10
}

test "uneven edges don't take a wheel over the threshold for counting" {
  var rig = Rig(usual, Encoder { b_late: 0.3 })
  rig.turn(110.0, 10s)
  expect rig.speeds.count(speed => speed.mode != :timing) == 0
  expect rig.reads_within(0.005, 110.0)
}

test "a millisecond timer adds no stroke to a row" {
  settings = without_period(slow_timer_64_counts)
  var wheel = Simulator(settings), fed = Driver(settings, 0, 0b00), pushed = copy fed
  for _ in 0..30 {
    wheel.row(steady, batch => {
      fed.feed(batch.stamps, batch.lines, (_, _) => {})
      for i, stamp in batch.stamps { _ = pushed.push(stamp, batch.lines[i]) }
    })
  }

  expect fed.stroke_count() == 30 and pushed == fed
}

test "a millisecond timer makes no stroke of a steady wheel, which reads true" {
  var rig = Rig(slow_timer_64_counts)
  rig.turn(1000.0, 10s)
  expect rig.final_strokes() == 0
  expect rig.reads_within(0.006, 1000.0)
}

test "a fine encoder's first reading makes no stroke of a steady wheel" {
  var rig = Rig(Settings { ..usual, counts_per_turn: 8192 })
  rig.angle = F64(each(0..10)) / 10.0
  rig.turn(130.0, 100ms)
  expect rig.final_strokes() == 0
}

test "a wheel that rocks across two or three edges doesn't keep its old speed" {
  (position, edges) = (each(427..=430), each(2, 3))
  var rig = Rig(usual)
  rig.turn(100.0, position * 2344us)
  expect rig.driver.position() == position and rig.driver.rpm() > 98.0

  // It takes a step in every 50 ms, for about 5 s.
  for _ in 0..50 / edges {
    for step in [1.0, -1.0] {
      for _ in 0..edges {
        rig.sample(List.filled(50ms / sample_period, rig.angle + step))
      }
    }
  }

  expect rig.driver.position() == position and rig.driver.mode() == :timing
  expect rig.driver.rpm().abs() < 5.0 and rig.driver.smoothed_rpm().abs() < 5.0
  expect rig.final_strokes() == 0
}

// Any encoder and any timer from 1 kHz to 1 GHz, at any speed from 1.5 cycles a second to the most
// that can be sampled.
test "a wheel that nobody pulls makes no stroke, and a steady one reads true" (seed: Int) {
  set_time_limit(120s)
  var rng = random.new(seed)
  settings = Settings {
    ..usual,
    counts_per_turn: 4 * rng.between(1, 1 << rng.below(9)),
    timer_hertz: rng.between(1000, 1000 << rng.below(21)),
  }

  encoder = Encoder { a_late: any_lateness(edit rng), b_late: any_lateness(edit rng) }
  fastest = encoder.most_counts_per_second()
  counts_per_second = 6.0 * (fastest / 6.0).pow(rng.float()) * [1.0, -1.0][rng.below(2)]
  rpm = counts_per_second * 60.0 / F64(settings.counts_per_turn)
  loss = [0.0, 0.0, 0.1, 1.0][rng.below(4)]

  var rig = Rig(settings, encoder)
  rig.turn(rpm, 2s, loss)
  expect rig.final_strokes() == 0
  if loss > 0.0 { return }

  // An edge is seen up to a sample late and stamped up to a tick early, and that's all the error.
  expect not rig.speeds.is_empty()
  tick = 1.0 / F64(settings.timer_hertz)
  blur = sample_period.float_seconds() + tick
  for speed in rig.speeds {
    window = if speed.mode == :counting { settings.window.float_seconds() } else { 0.0 }
    shortest = max(4.0 / counts_per_second.abs() - blur, max(window, 200.0 * tick))
    expect (speed.rpm / rpm - 1.0).abs() <= blur / shortest
  }
}

// With a fine encoder and a fast timer, a cycle and 200 ticks may both be only a few samples long.
test "starting on a spinning wheel makes no stroke, however fine the encoder" (seed: Int) {
  set_time_limit(120s)
  var rng = random.new(seed)
  for _ in 0..10 {
    settings = Settings {
      ..usual,
      counts_per_turn: 4 * rng.between(256, 4096),
      timer_hertz: 100_000 << rng.below(10),
    }

    var rig = Rig(settings, Encoder { b_late: any_lateness(edit rng) })
    counts_per_second = rig.encoder.most_counts_per_second() * rng.float()
    rig.turn(counts_per_second * 60.0 / F64(settings.counts_per_turn), 50ms)
    expect rig.final_strokes() == 0
  }
}

fn any_lateness(edit rng: random.Rng) -> F64 { F64(rng.between(-6, 6)) * 0.05 }
