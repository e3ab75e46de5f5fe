// Signals whose edges are seen early or late, because of uneven lines, a coarse timer, chatter, a
// misplaced magnet or slow sampling. None of those may make a stroke, or lose one.

import random

import flywheel { Reading, Settings }
import flywheel/monitor { Monitor, Rowed }
import flywheel/simulator { Effort, Machine, gentle, sprint, steady }

import ./encoder { Chatter, Encoder, lines_for }
import ./rig { Rig, gym, is_within, slow_timer_64_counts, twelve_counts, usual, without_period }

fn checked_rig(settings: Settings, take encoder: Encoder = Encoder()) -> Rig {
  Rig { ..Rig.with_encoder(settings, encoder), compares_calls: true }
}

// Stops the wheel first, which ends any drive that has begun. Only a state or samples that the test
// has hidden may have made an illegal step.
fn Rig.final_strokes(edit self) -> Int {
  @turn(0.0, @settings.stop_after + @sample_period * 2 + 2ms)
  driver = @monitor.driver
  expect driver.mode() == :stopped
  if @encoder?.hidden_count is none and @lost.0 == @lost.1 { expect driver.illegal_steps() == 0 }
  driver.stroke_count()
}

fn Rig.speeds(self) -> List<Reading> { @readings.filter(reading => reading.mode != :stopped) }

fn Rig.reads_within(self, fraction: F64, rpm: F64) -> Bool {
  not @speeds().is_empty() and @speeds().all(speed => (speed.rpm / rpm - 1.0).abs() <= fraction)
}

// Rows once the wheel is turning, since a first pull may be missed.
fn Rig.expect_each_pull(edit self, effort: Effort) {
  @row(effort, 2)
  _ = @monitor.finish()
  before = @monitor.driver.stroke_count()
  @row(effort, 4)
  _ = @monitor.finish()
  totals = @monitor.totals()
  @coast(4s)
  expect @monitor.driver.stroke_count() == before + 4 and @monitor.totals() == totals
}

fn any_hardware(edit rng: random.Rng) -> Settings {
  Settings {
    ..usual,
    counts_per_turn: 4 * rng.between(3, 3 << rng.below(5)),
    timer_hertz: [1000, 32_768, 1_000_000, 1_000_000][rng.below(4)],
  }
}

fn any_lateness(edit rng: random.Rng) -> F64 { F64(rng.between(-6, 6)) * 0.05 }

// Any faster, and the narrowest state of lines that are this late could go unsampled.
fn most_counts_per_second(a_late: F64, b_late: F64) -> F64 {
  (1.0 - (a_late - b_late).abs()) / Machine {}.sample_period.float_seconds()
}

// Offsets of up to 0.2 either way, in runs of any length. They may repeat in each turn, as a
// misplaced magnet's do.
fn any_offsets(edit rng: random.Rng, counts_per_turn: Int) -> List<F64> {
  (chance, is_extreme) = ([1.0, 0.25, 0.02][rng.below(3)], rng.chance(0.5))
  var offset = 0.0
  List.filled_by([counts_per_turn, 1001][rng.below(2)], _ => {
    if rng.chance(chance) {
      offset = if is_extreme { [-0.2, 0.2][rng.below(2)] } else { rng.float() * 0.4 - 0.2 }
    }

    offset
  })
}

test "uneven edges make no stroke of a steady wheel, which reads true either way round" {
  rpm = each(300.0, -300.0)
  var rig = checked_rig(without_period(twelve_counts), Encoder([0.0, 0.2]))
  rig.turn(rpm, 10s)
  expect rig.final_strokes() == 0
  expect rig.reads_within(0.005, rpm)
}

test "uneven edges add no stroke to a row, or to the coasting after it" {
  set_time_limit(120s)
  var rig = checked_rig(without_period(twelve_counts), Encoder([0.0, 0.2]))
  rig.row(steady, 10)
  rig.coast(100s)
  expect rig.final_strokes() == 10
}

test "uneven edges don't take a wheel over the threshold for counting" {
  var rig = checked_rig(without_period(usual), Encoder([0.0, 0.3]))
  rig.turn(110.0, 10s)
  expect rig.speeds().all(speed => speed.mode == :timing)
    and rig.monitor.driver.illegal_steps() == 0
  expect rig.reads_within(0.005, 110.0)
}

test "a millisecond timer adds no stroke to a row" {
  var rig = Rig { ..Rig(without_period(slow_timer_64_counts)), compares_calls: true }
  rig.row(steady, 30)
  expect rig.monitor.driver.stroke_count() == 30
}

test "a millisecond timer makes no stroke of a steady wheel, which reads true" {
  var rig = checked_rig(without_period(slow_timer_64_counts))
  rig.turn(1000.0, 10s)
  expect rig.final_strokes() == 0
  expect rig.reads_within(0.006, 1000.0)
}

test "a fine encoder's first reading makes no stroke of a steady wheel" {
  var rig = checked_rig(Settings { ..without_period(usual), counts_per_turn: 8192 })
  rig.angle = F64(each(0..10)) / 10.0
  rig.turn(130.0, 100ms)
  expect rig.final_strokes() == 0
}

test "a wheel that rocks across two or three edges doesn't keep its old speed" {
  (position, edges) = (each(427..=430), each(2, 3))
  var rig = checked_rig(without_period(usual))
  rig.turn(100.0, position * 2344us)
  expect rig.monitor.driver.position() == position and rig.monitor.driver.rpm() > 98.0

  // It takes a step in every 50 ms, for about 5 s.
  for _ in 0..50 / edges {
    for step in [1.0, -1.0] {
      for _ in 0..edges {
        rig.move_through(List.filled(50ms / rig.sample_period, rig.angle + step))
      }
    }
  }

  expect rig.monitor.driver.position() == position and rig.monitor.driver.mode() == :timing
  expect rig.monitor.driver.rpm().abs() < 5.0 and rig.monitor.driver.smoothed_rpm().abs() < 5.0
  expect rig.final_strokes() == 0
}

// Any encoder and any timer from 1 kHz to 1 GHz, at any speed from 1.5 cycles a second to the most
// that can be sampled.
test "a wheel that nobody pulls makes no stroke, and a steady one reads true" (seed: Int) {
  set_time_limit(120s)
  var rng = random.new(seed)
  settings = Settings {
    ..without_period(usual),
    counts_per_turn: 4 * rng.between(1, 1 << rng.below(9)),
    timer_hertz: rng.between(1000, 1000 << rng.below(21)),
  }

  (a_late, b_late) = (any_lateness(edit rng), any_lateness(edit rng))
  fastest = most_counts_per_second(a_late, b_late)
  counts_per_second = 6.0 * (fastest / 6.0).pow(rng.float()) * [1.0, -1.0][rng.below(2)]
  rpm = counts_per_second * 60.0 / F64(settings.counts_per_turn)
  loss = [0.0, 0.0, 0.1, 1.0][rng.below(4)]

  var rig = checked_rig(settings, Encoder([a_late, b_late]))
  rig.turn(rpm, 2s, loss)
  expect rig.final_strokes() == 0
  if loss > 0.0 { return }

  // An edge is seen up to a sample late and stamped up to a tick early, and that's all the error.
  expect not rig.speeds().is_empty()
  tick = 1.0 / F64(settings.timer_hertz)
  blur = rig.sample_period.float_seconds() + tick
  for speed in rig.speeds() {
    window = if speed.mode == :counting { settings.window.float_seconds() } else { 0.0 }
    shortest = max(4.0 / counts_per_second.abs() - blur, max(window, 200.0 * tick))
    expect (speed.rpm / rpm - 1.0).abs() <= blur / shortest
  }
}

// With a fine encoder and a fast timer, a cycle and 200 ticks may both be only a few samples long.
test "starting on a spinning wheel makes no stroke, however fine the encoder" (seed: Int) {
  set_time_limit(120s)
  var rng = random.new(seed)
  for _ in 0..10 {
    settings = Settings {
      ..without_period(usual),
      counts_per_turn: 4 * rng.between(256, 4096),
      timer_hertz: 100_000 << rng.below(10),
    }

    b_late = any_lateness(edit rng)
    var rig = checked_rig(settings, Encoder([0.0, b_late]))
    counts_per_second = most_counts_per_second(0.0, b_late) * rng.float()
    rig.turn(counts_per_second * 60.0 / F64(settings.counts_per_turn), 50ms)
    expect rig.final_strokes() == 0
  }
}

test "one bounce before an edge makes no stroke of a steady wheel" {
  var monitor = Monitor(twelve_counts, gym, 0, 0b00)
  for i in 1..=555_555 {
    count = if i == 139_070 { 1002 } else { (5000 + 72 * i) / 10_000 }
    _ = monitor.push(u32(36 * i % 65_536), lines_for(count))
  }

  expect monitor.driver.stroke_count() == 0 and monitor.totals() == Rowed {}
}

test "chatter at every edge adds no stroke to a row" {
  set_time_limit(120s)
  (before, after) = each((0.0, 0.2), (0.2, 0.0), (0.2, 0.2))
  chatter = Chatter { before, after, hold: each(10, 3) }
  var rig =
    Rig.with_encoder(Settings { ..usual, counts_per_turn: each(12, 24) }, Encoder(chatter: chatter))
  rig.row(steady, 20)
  rig.coast(30s)
  totals = rig.monitor.totals()
  expect rig.monitor.driver.stroke_count() == 20 and rig.summaries.size == 20
  expect is_within(1.0, totals.metres, 202.8) and (totals.time - 53.8s).abs() <= 0.5s
}

test "with any chatter, each pull is one stroke, and coasting adds nothing" (seed: Int) {
  set_time_limit(120s)
  var rng = random.new(seed)
  chatter = Chatter {
    before: F64(min(rng.below(30), 20)) / 100.0,
    after: F64(min(rng.below(30), 20)) / 100.0,
    hold: rng.between(1, 1 << rng.below(8)),
    seed,
  }

  var rig = Rig.with_encoder(any_hardware(edit rng), Encoder(chatter: chatter))
  rig.expect_each_pull([gentle, steady, sprint][rng.below(3)])
}

test "with a magnet 0.2 of a count out of place, each pull is one stroke" {
  set_time_limit(120s)
  (counts_per_turn, offset) = (each(12, 24), each(-0.2, 0.2))

  // The magnet makes the first four edges of each turn.
  offsets = List.filled(4, offset) + List.filled(counts_per_turn - 4, 0.0)
  var rig = Rig.with_encoder(Settings { ..usual, counts_per_turn }, Encoder(offsets))
  rig.expect_each_pull(each(gentle, steady, sprint))
}

test "a wheel that nobody pulls makes no stroke, wherever within 0.2 of a count its edges are" (
  seed: Int,
) {
  set_time_limit(120s)
  var rng = random.new(seed)
  settings = any_hardware(edit rng)
  (rpm, loss) = (30.0 * (100.0).pow(rng.float()), [0.0, 0.0, 0.3][rng.below(3)])
  var rig = checked_rig(settings, Encoder(any_offsets(edit rng, settings.counts_per_turn)))
  rig.turn(rpm, 3s, loss)
  expect rig.final_strokes() == 0
}

test "a missed state or a lapse makes no stroke, with uneven lines or misplaced edges" (seed: Int) {
  set_time_limit(120s)
  var rng = random.new(seed)
  settings = any_hardware(edit rng)
  (rpm, loss) = (30.0 * (100.0).pow(rng.float()), [0.0, 0.0, 0.3][rng.below(3)])
  counts_per_second =
    (rpm / 60.0 * F64(settings.counts_per_turn)).to_int() else panic("it's finite")
  from = rng.below(50_000)
  var hidden_count: Int? = none, lost = 0
  if rng.chance(0.5) {
    hidden_count = rng.between(1, counts_per_second * 2)
  } else {
    lost = rng.between(60, 1800)
  }

  uneven = List.filled_by(2, _ => [-0.3, 0.0, 0.3][rng.below(3)])
  offsets = if rng.chance(0.5) { uneven } else { any_offsets(edit rng, settings.counts_per_turn) }
  var rig = checked_rig(settings, Encoder(offsets, hidden_count: hidden_count))
  rig.lose(lost, after: from)
  rig.turn(rpm, 3s, loss)
  expect rig.final_strokes() == 0
}

test "a lapse in the second reading of a spinning wheel makes no stroke" {
  var rig = checked_rig(twelve_counts, Encoder([0.0, 0.3]))
  rig.lose(448, after: 4242)
  rig.turn(432.06, 3s)
  expect rig.final_strokes() == 0
}

test "five samples for each count add no stroke to a row" {
  settings = Settings { ..twelve_counts, sample_period: 1ms }
  var rig = Rig(settings, Machine { sample_period: 1ms, chatter: 0.0 })
  rig.row(steady, 20)
  _ = rig.finish()
  totals = rig.monitor.totals()
  rig.coast(30s)
  expect rig.monitor.driver.stroke_count() == 20 and rig.monitor.driver.lapses() == 0
  expect rig.monitor.totals() == totals
  expect is_within(1.0, totals.metres, 190.0) and (totals.time - 49.5s).abs() <= 0.5s
}

test "three samples for each count are enough for a caller who gives no period" {
  machine = Machine { sample_period: each(1ms, 1.3ms), chatter: 0.0 }
  var rig = Rig(without_period(twelve_counts), machine)
  rig.row(steady, 20)
  rig.coast(30s)
  expect rig.monitor.driver.stroke_count() == 20
}

// The longest period that gives this many samples for each count.
fn period_for(samples: F64, rpm: F64, settings: Settings) -> Duration {
  micros = 60e6 / (rpm * F64(settings.counts_per_turn) * samples)
  (micros.floor().to_int() else panic("the wheel is turning")) * 1us
}

test "a wheel that nobody pulls makes no stroke, however seldom it's sampled" (seed: Int) {
  set_time_limit(120s)
  var rng = random.new(seed)
  chosen = any_hardware(edit rng)
  (rpm, loss) = (100.0 * (30.0).pow(rng.float()), [0.0, 0.0, 0.3][rng.below(3)])

  // With its edges out of place, a state may be only 0.6 of a count wide.
  (offsets, fewest) = if rng.chance(0.5) {
    (List.filled(1, 0.0), 1.0)
  } else {
    (any_offsets(edit rng, chosen.counts_per_turn), 1.0 / 0.6)
  }

  sample_period = period_for(fewest * (5.0).pow(rng.float()), rpm, chosen)
  var rig = checked_rig(Settings { ..chosen, sample_period }, Encoder(offsets))
  rig.turn(rpm, 3s, loss)
  expect rig.final_strokes() == 0
}

test "with two or more samples for each count at top speed, each pull is one stroke" (seed: Int) {
  set_time_limit(120s)
  var rng = random.new(seed)
  chosen = any_hardware(edit rng)
  (effort, top_rpm) = [(gentle, 300.0), (steady, 1250.0), (sprint, 2050.0)][rng.below(3)]
  sample_period = min(period_for(2.0 * (5.0).pow(rng.float()), top_rpm, chosen), 2ms)
  var rig = Rig.with_encoder(Settings { ..chosen, sample_period })
  rig.expect_each_pull(effort)
}
