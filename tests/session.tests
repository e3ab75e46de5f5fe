// A monitor on the simulator, for the tests of its figures.

import flywheel { Settings, Stroke }
import flywheel/monitor { Monitor, Setup, Split, Summary }
import flywheel/simulator { Effort, Machine, Simulator }

pub const usual: Settings = Settings {
  counts_per_turn: 256,
  timer_hertz: 1_000_000,
  timer_bits: 16,
  sample_period: 36us,
}

pub const slow_timer: Settings = Settings { ..usual, timer_hertz: 1000 }
pub const slow_timer_64_counts: Settings = Settings { ..slow_timer, counts_per_turn: 64 }
pub const twelve_counts: Settings = Settings { ..usual, counts_per_turn: 12 }

// The four kinds of hardware in README.md's tables, in their order.
pub const hardware: [Settings; 4] = [usual, slow_timer, slow_timer_64_counts, twelve_counts]

// The same, for a caller who doesn't say how often the lines are sampled.
pub fn without_period(settings: Settings) -> Settings {
  Settings { ..settings, sample_period: none }
}

pub const gym: Setup = Setup { inertia: 0.1 }

pub fn coasting(time: Duration) -> Effort { Effort { torque: 0.0, drive: 0s, recovery: time } }

pub data Session {
  wheel: Simulator,
  monitor: Monitor,
  strokes: List<Stroke> = [],
  summaries: List<Summary> = [],
  splits: List<Split> = [],

  // How many of the next samples won't reach the monitor.
  to_lose: Size = 0,
}

pub fn Session.new(
  settings: Settings = usual,
  machine: Machine = Machine {},
  setup: Setup = gym,
) -> Session {
  Session { wheel: Simulator(settings, machine), monitor: Monitor(settings, setup, 0, 0b00) }
}

pub fn Session.row(edit self, effort: Effort, pulls: Int = 1) {
  for _ in 0..pulls {
    @wheel.row(effort, batch => {
      lost = min(@to_lose, batch.stamps.size)
      @to_lose -= lost
      @monitor.feed(batch.stamps[lost..], batch.lines[lost..], (_, update) => {
        if update.report.stroke is some(stroke) { @strokes.push(stroke) }
        if update.summary is some(summary) { @summaries.push(summary) }
        for split in copy update.splits { @splits.push(split) }
      })
    })
  }
}

pub fn Session.coast(edit self, time: Duration) { @row(coasting(time)) }

pub fn Session.finish(edit self) -> Summary? {
  summary = try @monitor.finish()
  @summaries.push(summary)
  summary
}

// What has to hold whenever the rower is resting.
pub fn expect_balance(monitor: Monitor, summaries: [Summary]) {
  totals = monitor.totals()
  expect summaries.map(summary => summary.number)
    == List.filled_by(monitor.driver.stroke_count(), i => i + 1)
  expect is_within(1e-9, summaries.sum(summary => summary.rowed.metres), totals.metres)
  expect summaries.sum(summary => summary.rowed.time.micros()) == totals.time.micros()
}

pub fn is_within(percent: F64, figure: F64?, wanted: F64) -> Bool {
  figure is some(number) and number.is_near(wanted, wanted * percent / 100.0)
}
