// A wheel, its encoder and a monitor, which is how the tests turn a wheel and sample it.

import flywheel { Driver, Lines, Reading, Report, Settings, Stroke }
import flywheel/monitor { Monitor, Setup, Split, Summary }
import flywheel/simulator { Effort, Machine, Simulator }

import ./encoder { Encoder }

pub const usual: Settings = Settings {
  counts_per_turn: 256,
  timer_hertz: 1_000_000,
  timer_bits: 16,
  sample_period: 36us,
}

pub const slow_timer: Settings = Settings { ..usual, timer_hertz: 1000 }
pub const slow_timer_64_counts: Settings = Settings { ..slow_timer, counts_per_turn: 64 }
pub const twelve_counts: Settings = Settings { ..usual, counts_per_turn: 12 }

// The four kinds of hardware in README.md's tables, in their order.
pub const hardware: [Settings; 4] = [usual, slow_timer, slow_timer_64_counts, twelve_counts]

// The same, for a caller who doesn't say how often the lines are sampled.
pub fn without_period(settings: Settings) -> Settings {
  Settings { ..settings, sample_period: none }
}

pub const gym: Setup = Setup { inertia: 0.1 }

pub fn coasting(time: Duration) -> Effort { Effort { torque: 0.0, drive: 0s, recovery: time } }

pub data Rig {
  settings: Settings,
  sample_period: Duration,
  wheel: Simulator,
  monitor: Monitor,

  // Without this, the lines are the simulator's own. With it, the simulator counts in hundredths,
  // which gives the angle in counts. The wheel starts in the middle of count 0.
  encoder: Encoder? = none,
  angle: F64 = 0.5,

  // Whether a driver by itself is also given the samples, by both `push` and `feed`. That's slow.
  compares_calls: Bool = false,

  // The samples so far, and the range of them that doesn't reach the monitor.
  samples: Int = 0,
  lost: (Int, Int) = (0, 0),

  // The simulated wheel's speed at the start of each batch.
  rpms: List<F64> = [],

  // What the monitor has reported.
  readings: List<Reading> = [],
  strokes: List<Stroke> = [],
  summaries: List<Summary> = [],
  splits: List<Split> = [],
}

pub fn Rig.new(
  settings: Settings = usual,
  machine: Machine = Machine {},
  setup: Setup = gym,
) -> Rig {
  Rig {
    settings,
    sample_period: machine.sample_period,
    wheel: Simulator(settings, machine),
    monitor: Monitor(settings, setup, 0, 0b00),
  }
}

// It's sampled as often as the settings say, or else as often as the default simulator is.
pub fn Rig.with_encoder(settings: Settings, take encoder: Encoder = Encoder()) -> Rig {
  machine = Machine { sample_period: settings.sample_period else Machine {}.sample_period }
  fine = Settings { ..settings, counts_per_turn: settings.counts_per_turn * 100 }
  Rig { ..Rig(settings, machine), wheel: Simulator(fine, machine), encoder }
}

pub fn Rig.row(edit self, effort: Effort, pulls: Int = 1) {
  var wheel = copy @wheel
  for _ in 0..pulls {
    wheel.row(effort, batch => {
      @rpms.push(batch.rpms[0])
      if @encoder is none { return @receive(batch.stamps, batch.lines) }

      // The middle of a hundredth is never just at an edge, where rounding would decide.
      @sample(batch.stamps, batch.counts.map(hundredths => 0.5 + (F64(hundredths) + 0.5) / 100.0))
    })
  }

  @wheel = wheel
}

pub fn Rig.coast(edit self, time: Duration) { @row(coasting(time)) }

// Turns the wheel by hand, at a speed that falls evenly by the fraction `loss` of itself.
pub fn Rig.turn(edit self, rpm: F64, time: Duration, loss: F64 = 0.0) {
  (start, samples) = (@angle, time / @sample_period)
  stride = rpm / 60.0 * F64(@settings.counts_per_turn) * @sample_period.float_seconds()
  @move_through(List.filled_by(samples, i => {
    start + stride * F64(i + 1) * (1.0 - loss / 2.0 * F64(i + 1) / F64(samples))
  }))
}

// Puts the wheel at each of these angles for a sample. The simulator knows nothing of that, so the
// rig can't be rowed afterward.
pub fn Rig.move_through(edit self, angles: [F64]) {
  stamps = List.filled_by(angles.size, i => {
    ticks = (@sample_period * (@samples + i + 1)).micros() * @settings.timer_hertz / 1_000_000
    u32(ticks % (1 << @settings.timer_bits))
  })

  @sample(stamps, angles)
}

// Loses this many samples, once `after` more have been taken.
pub fn Rig.lose(edit self, count: Int, after: Int = 0) {
  @lost = (@samples + after, @samples + after + count)
}

fn Rig.sample(edit self, stamps: [u32], angles: [F64]) {
  edit encoder = @encoder else panic("only a rig with an encoder can be turned by hand")
  lines = angles.map(angle => encoder.lines_at(angle))
  @angle = angles.last() else @angle
  @receive(stamps, lines)
}

fn Rig.receive(edit self, stamps: [u32], lines: [Lines]) {
  from = (@lost.0 - @samples).clamp(0, stamps.size)
  to = (@lost.1 - @samples).clamp(0, stamps.size)
  @samples += stamps.size
  @feed(stamps[..from], lines[..from])
  @feed(stamps[to..], lines[to..])
}

fn Rig.feed(edit self, stamps: [u32], lines: [Lines]) {
  if @compares_calls { expect_calls_to_agree(@monitor.driver, stamps, lines) }
  @monitor.feed(stamps, lines, (_, update) => {
    if update.report.reading is some(reading) { @readings.push(reading) }
    if update.report.stroke is some(stroke) { @strokes.push(stroke) }
    if update.summary is some(summary) { @summaries.push(summary) }
    for split in copy update.splits { @splits.push(split) }
  })
}

fn expect_calls_to_agree(driver: Driver, stamps: [u32], lines: [Lines]) {
  var fed = copy driver, pushed = copy driver, told = List<Report>(), news = List<Report>()
  fed.feed(stamps, lines, (_, report) => told.push(report))
  for i, stamp in stamps {
    report = pushed.push(stamp, lines[i])
    if is_news(report) { news.push(report) }
  }

  expect told == news and fed == pushed
}

// Whether `feed` has to pass on this report.
pub fn is_news(report: Report) -> Bool {
  report.step == :illegal or report.is_after_lapse or report.reading is not none
}

pub fn Rig.finish(edit self) -> Summary? {
  summary = try @monitor.finish()
  @summaries.push(summary)
  summary
}

// What has to hold whenever the rower is resting.
pub fn expect_balance(monitor: Monitor, summaries: [Summary]) {
  totals = monitor.totals()
  expect summaries.map(summary => summary.number)
    == List.filled_by(monitor.driver.stroke_count(), i => i + 1)
  expect is_within(1e-9, summaries.sum(summary => summary.rowed.metres), totals.metres)
  expect summaries.sum(summary => summary.rowed.time.micros()) == totals.time.micros()
}

pub fn is_within(percent: F64, figure: F64?, wanted: F64) -> Bool {
  figure is some(number) and number.is_near(wanted, wanted * percent / 100.0)
}
