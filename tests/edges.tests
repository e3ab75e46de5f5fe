// Rows in which the edges are seen early or late.

import random

import flywheel { Lines, Settings }
import flywheel/monitor { Monitor, Rowed, Summary }
import flywheel/simulator { Effort, Machine, Simulator, steady }

import ./session { gym, is_within, usual }

const cycle: [Lines; 4] = [0b00, 0b10, 0b11, 0b01]
const coarse = Settings { ..usual, counts_per_turn: 12 }

// A line takes a random level from `before` each of its edges until `after` it, in hundredths of a
// count. The level is drawn afresh once in `hold` samples.
data Chatter { before: Int, after: Int, hold: Int }

type Rig {
  chatter: Chatter,
  rng: random.Rng,
  wheel: Simulator,  // It counts in hundredths.
  monitor: Monitor,
  summaries: List<Summary> = [],
  samples: Int = 0,
  has_bounced: Bool = false,
}

fn Rig.new(settings: Settings, chatter: Chatter, seed: Int = 1) -> Rig {
  fine = Settings { ..settings, counts_per_turn: settings.counts_per_turn * 100 }
  sample_period = settings.sample_period else 36us
  Rig {
    chatter,
    rng: random.new(seed),
    wheel: Simulator(fine, Machine { sample_period }),
    monitor: Monitor(settings, gym, 0, 0b00),
  }
}

fn Rig.lines_at(edit self, hundredths: Int) -> Lines {
  if @samples % @chatter.hold == 0 { @has_bounced = @rng.chance(0.5) }
  @samples += 1
  shift = if @has_bounced { -@chatter.after } else { @chatter.before }
  cycle[(50 + hundredths + shift) / 100 % 4]
}

fn Rig.row(edit self, effort: Effort, pulls: Int = 1) {
  var wheel = copy @wheel
  for _ in 0..pulls {
    wheel.row(effort, batch => {
      lines = batch.counts.map(hundredths => @lines_at(hundredths))
      @monitor.feed(batch.stamps, lines, (_, update) => {
        if update.summary is some(summary) { @summaries.push(summary) }
      })
    })
  }

  @wheel = wheel
}

fn Rig.coast(edit self, time: Duration) { @row(Effort { torque: 0.0, drive: 0s, recovery: time }) }

test "one bounce before an edge makes no stroke of a steady wheel" {
  var monitor = Monitor(coarse, gym, 0, 0b00)
  for i in 1..=555_555 {
    count = if i == 139_070 { 1002 } else { (5000 + 72 * i) / 10_000 }
    _ = monitor.push(u32(36 * i % 65_536), cycle[count % 4])
  }

  expect monitor.driver.stroke_count() == 0 and monitor.totals() == Rowed {}
}

test "chatter at every edge adds no stroke to a row" {
  set_time_limit(120s)
  (before, after) = each((0, 20), (20, 0), (20, 20))
  chatter = Chatter { before, after, hold: each(10, 3) }
  var rig = Rig(Settings { ..usual, counts_per_turn: each(12, 24) }, chatter)
  rig.row(steady, 20)
  rig.coast(30s)
  totals = rig.monitor.totals()
  expect rig.monitor.driver.stroke_count() == 20 and rig.summaries.size == 20
  expect is_within(1.0, totals.metres, 202.8) and (totals.time - 53.8s).abs() <= 0.5s
}
