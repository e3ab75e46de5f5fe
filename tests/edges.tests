// Rows in which the edges are seen early or late.

import random

import flywheel { Driver, Lines, Settings }
import flywheel/monitor { Monitor, Rowed, Summary }
import flywheel/simulator { Effort, Machine, Simulator, gentle, sprint, steady }

import ./encoder { lines_for }
import ./session {
  Session, coasting, gym, hardware, is_within, twelve_counts, usual, without_period,
}

// A line takes a random level from `before` each of its edges until `after` it, in hundredths of a
// count. The level is drawn afresh once in `hold` samples. A misplaced magnet makes the first four
// edges of each turn `early`.
data Chatter { before: Int = 0, after: Int = 0, hold: Int = 1, early: Int = 0 }

type Rig {
  chatter: Chatter,
  counts_per_turn: Int,
  rng: random.Rng,
  wheel: Simulator,  // It counts in hundredths.
  monitor: Monitor,
  summaries: List<Summary> = [],
  samples: Int = 0,
  has_bounced: Bool = false,
}

fn Rig.new(settings: Settings, chatter: Chatter, seed: Int = 1) -> Rig {
  fine = Settings { ..settings, counts_per_turn: settings.counts_per_turn * 100 }
  sample_period = settings.sample_period else 36us
  Rig {
    chatter,
    counts_per_turn: settings.counts_per_turn,
    rng: random.new(seed),
    wheel: Simulator(fine, Machine { sample_period }),
    monitor: Monitor(settings, gym, 0, 0b00),
  }
}

fn Rig.lines_at(edit self, hundredths: Int) -> Lines {
  if @samples % @chatter.hold == 0 { @has_bounced = @rng.chance(0.5) }
  @samples += 1
  shift = if @has_bounced { -@chatter.after } else { @chatter.before }
  early = if hundredths / 100 % @counts_per_turn < 4 { @chatter.early } else { 0 }
  lines_for((50 + hundredths + shift + early) / 100)
}

fn Rig.row(edit self, effort: Effort, pulls: Int = 1) {
  var wheel = copy @wheel
  for _ in 0..pulls {
    wheel.row(effort, batch => {
      lines = batch.counts.map(hundredths => @lines_at(hundredths))
      @monitor.feed(batch.stamps, lines, (_, update) => {
        if update.summary is some(summary) { @summaries.push(summary) }
      })
    })
  }

  @wheel = wheel
}

fn Rig.coast(edit self, time: Duration) { @row(coasting(time)) }

test "one bounce before an edge makes no stroke of a steady wheel" {
  var monitor = Monitor(twelve_counts, gym, 0, 0b00)
  for i in 1..=555_555 {
    count = if i == 139_070 { 1002 } else { (5000 + 72 * i) / 10_000 }
    _ = monitor.push(u32(36 * i % 65_536), lines_for(count))
  }

  expect monitor.driver.stroke_count() == 0 and monitor.totals() == Rowed {}
}

test "chatter at every edge adds no stroke to a row" {
  set_time_limit(120s)
  (before, after) = each((0, 20), (20, 0), (20, 20))
  chatter = Chatter { before, after, hold: each(10, 3) }
  var rig = Rig(Settings { ..usual, counts_per_turn: each(12, 24) }, chatter)
  rig.row(steady, 20)
  rig.coast(30s)
  totals = rig.monitor.totals()
  expect rig.monitor.driver.stroke_count() == 20 and rig.summaries.size == 20
  expect is_within(1.0, totals.metres, 202.8) and (totals.time - 53.8s).abs() <= 0.5s
}

fn any_hardware(edit rng: random.Rng) -> Settings {
  Settings {
    ..usual,
    counts_per_turn: 4 * rng.between(3, 3 << rng.below(5)),
    timer_hertz: [1000, 32_768, 1_000_000, 1_000_000][rng.below(4)],
  }
}

// Rows once the wheel is turning, since a first pull may be missed.
fn Rig.expect_each_pull(edit self, effort: Effort) {
  @row(effort, 2)
  _ = @monitor.finish()
  before = @monitor.driver.stroke_count()
  @row(effort, 4)
  _ = @monitor.finish()
  totals = @monitor.totals()
  @coast(4s)
  expect @monitor.driver.stroke_count() == before + 4 and @monitor.totals() == totals
}

test "with any chatter, each pull is one stroke, and coasting adds nothing" (seed: Int) {
  set_time_limit(120s)
  var rng = random.new(seed)
  chatter = Chatter {
    before: min(rng.below(30), 20),
    after: min(rng.below(30), 20),
    hold: rng.between(1, 1 << rng.below(8)),
  }

  var rig = Rig(any_hardware(edit rng), chatter, seed)
  rig.expect_each_pull([gentle, steady, sprint][rng.below(3)])
}

test "with a magnet 0.2 of a count out of place, each pull is one stroke" {
  set_time_limit(120s)
  var rig =
    Rig(Settings { ..usual, counts_per_turn: each(12, 24) }, Chatter { early: each(20, -20) })
  rig.expect_each_pull(each(gentle, steady, sprint))
}

// A state that the lines pass through unseen, or a run of samples that's lost.
type Hidden = nothing | state(Int) | samples(Int, Int)

// The wheel turns for 3 s, and loses this fraction of its speed. Each edge comes as much of a count
// late as the next of the offsets, which repeat. Then it stops, which would end any drive.
fn strokes_unpulled(
  settings: Settings,
  rpm: F64,
  loss: F64,
  offsets: [F64],
  hidden: Hidden = :nothing,
) -> Int {
  period = settings.sample_period else 36us
  (samples, per_second) = (3s / period, rpm / 60.0 * F64(settings.counts_per_turn))
  var driver = Driver(settings, 0, 0b00), count = 0
  for i in 1..samples + 0.6s / period {
    seconds = (period * min(i, samples)).float_seconds()
    angle = 0.5 + per_second * seconds * (1.0 - loss * seconds / 6.0)
    if angle >= F64(count + 1) + offsets[count % offsets.size] { count += 1 }
    stamp = (period * i).micros() * settings.timer_hertz / 1_000_000 % 65_536
    if hidden is :samples(from, to) and from <= i < to { continue }
    _ = driver.push(u32(stamp), lines_for(count - Int(hidden == :state(count))))
  }

  expect driver.mode() == :stopped
  driver.stroke_count()
}

// Offsets of up to 0.2 either way, in runs of any length. They may repeat in each turn, as a
// misplaced magnet's do.
fn any_offsets(edit rng: random.Rng, counts_per_turn: Int) -> List<F64> {
  (chance, is_extreme) = ([1.0, 0.25, 0.02][rng.below(3)], rng.chance(0.5))
  var offset = 0.0
  List.filled_by([counts_per_turn, 1001][rng.below(2)], _ => {
    if rng.chance(chance) {
      offset = if is_extreme { [-0.2, 0.2][rng.below(2)] } else { rng.float() * 0.4 - 0.2 }
    }

    offset
  })
}

test "a wheel that nobody pulls makes no stroke, wherever within 0.2 of a count its edges are" (
  seed: Int,
) {
  set_time_limit(120s)
  var rng = random.new(seed)
  settings = any_hardware(edit rng)
  (rpm, loss) = (30.0 * (100.0).pow(rng.float()), [0.0, 0.0, 0.3][rng.below(3)])
  expect strokes_unpulled(settings, rpm, loss, any_offsets(edit rng, settings.counts_per_turn)) == 0
}

test "a missed state or a lapse makes no stroke, with uneven lines or misplaced edges" (seed: Int) {
  set_time_limit(120s)
  var rng = random.new(seed)
  settings = any_hardware(edit rng)
  (rpm, loss) = (30.0 * (100.0).pow(rng.float()), [0.0, 0.0, 0.3][rng.below(3)])
  counts_per_second =
    (rpm / 60.0 * F64(settings.counts_per_turn)).to_int() else panic("it's finite")
  from = rng.below(50_000)
  hidden: Hidden = if rng.chance(0.5) {
    :state(rng.between(1, counts_per_second * 2))
  } else {
    :samples(from, from + rng.between(60, 1800))
  }

  uneven = List.filled_by(2, _ => [-0.3, 0.0, 0.3][rng.below(3)])
  offsets = if rng.chance(0.5) { uneven } else { any_offsets(edit rng, settings.counts_per_turn) }
  expect strokes_unpulled(settings, rpm, loss, offsets, hidden) == 0
}

test "a lapse in the second reading of a spinning wheel makes no stroke" {
  expect strokes_unpulled(twelve_counts, 432.06, 0.0, [0.0, 0.3], :samples(4243, 4691)) == 0
}

// At about 450 rpm, a gentle pull barely beats the drag. On a coarse encoder, it then shows little
// more than misplaced edges could.
test "a gentle pull that only just makes a swing is a stroke" (seed: Int) {
  set_time_limit(120s)
  var rng = random.new(seed)
  settings = hardware[rng.below(hardware.size)]
  var wheel = Simulator(settings), driver = Driver(settings, 0, 0b00)
  push = Effort { torque: 17.0, drive: 0.55s, recovery: rng.between(2000, 3200) * 1ms }
  wheel.row(push, batch => driver.feed(batch.stamps, batch.lines, (_, _) => {}))

  var lowest = driver.smoothed_rpm(), rise = 0.0
  wheel.row(gentle, batch => {
    driver.feed(batch.stamps, batch.lines, (_, report) => {
      rpm = report.reading?.smoothed_rpm else return
      (lowest, rise) = (min(lowest, rpm), max(rise, rpm - lowest))
    })
  })

  expect 2.0 < rise < 20.0 and driver.stroke_count() == 1 + Int(rise > 10.0)
}

test "five samples for each count add no stroke to a row" {
  settings = Settings { ..twelve_counts, sample_period: 1ms }
  var session = Session(settings, Machine { sample_period: 1ms, chatter: 0.0 })
  session.row(steady, 20)
  _ = session.finish()
  totals = session.monitor.totals()
  session.coast(30s)
  expect session.monitor.driver.stroke_count() == 20 and session.monitor.driver.lapses() == 0
  expect session.monitor.totals() == totals
  expect is_within(1.0, totals.metres, 190.0) and (totals.time - 49.5s).abs() <= 0.5s
}

test "three samples for each count are enough for a caller who gives no period" {
  var wheel = Simulator(twelve_counts, Machine { sample_period: each(1ms, 1.3ms), chatter: 0.0 })
  var driver = Driver(without_period(twelve_counts), 0, 0b00)
  for effort in List.filled(20, steady) + [coasting(30s)] {
    wheel.row(effort, batch => driver.feed(batch.stamps, batch.lines, (_, _) => {}))
  }

  expect driver.stroke_count() == 20
}

// The longest period that gives this many samples for each count.
fn period_for(samples: F64, rpm: F64, settings: Settings) -> Duration {
  micros = 60e6 / (rpm * F64(settings.counts_per_turn) * samples)
  (micros.floor().to_int() else panic("the wheel is turning")) * 1us
}

test "a wheel that nobody pulls makes no stroke, however seldom it's sampled" (seed: Int) {
  set_time_limit(120s)
  var rng = random.new(seed)
  chosen = any_hardware(edit rng)
  (rpm, loss) = (100.0 * (30.0).pow(rng.float()), [0.0, 0.0, 0.3][rng.below(3)])

  // With its edges out of place, a state may be only 0.6 of a count wide.
  (offsets, fewest) = if rng.chance(0.5) {
    (List.filled(1, 0.0), 1.0)
  } else {
    (any_offsets(edit rng, chosen.counts_per_turn), 1.0 / 0.6)
  }

  sample_period = period_for(fewest * (5.0).pow(rng.float()), rpm, chosen)
  expect strokes_unpulled(Settings { ..chosen, sample_period }, rpm, loss, offsets) == 0
}

test "with two or more samples for each count at top speed, each pull is one stroke" (seed: Int) {
  set_time_limit(120s)
  var rng = random.new(seed)
  chosen = any_hardware(edit rng)
  (effort, top_rpm) = [(gentle, 300.0), (steady, 1250.0), (sprint, 2050.0)][rng.below(3)]
  sample_period = min(period_for(2.0 * (5.0).pow(rng.float()), top_rpm, chosen), 2ms)
  var rig = Rig(Settings { ..chosen, sample_period }, Chatter {})
  rig.expect_each_pull(effort)
}
