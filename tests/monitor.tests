// The monitor's figures for simulated rows.

import flywheel { Lines, Settings }
import flywheel/monitor { Monitor, Rowed, Setup }
import flywheel/simulator { Effort, Machine, gentle, sprint, steady }

import ./encoder { lines_for }
import ./rig { Rig, expect_balance, gym, is_within, usual }

test "200 steady pulls make four splits" {
  set_time_limit(120s)
  var rig = Rig()
  rig.row(steady, 200)
  totals = rig.monitor.totals()
  expect rig.summaries.size == 199
  expect is_within(1.0, totals.metres, 2048.0) and 499.5s <= totals.time <= 500s

  expect rig.splits.map(split => split.number) == [1, 2, 3, 4]
  expect is_within(1.0, rig.splits[0].rowed.time.float_seconds(), 124.8)
  for split in rig.splits[1..] {
    expect is_within(1.0, split.rowed.time.float_seconds(), 121.1)
    expect is_within(1.0, split.rowed.pace(), 121.1) and is_within(3.0, split.rowed.watts(), 197.0)
  }

  for summary in rig.summaries[9..] {
    expect summary.is_measured and is_within(2.0, summary.drag_factor, 131.6)
    expect is_within(1.0, summary.rowed.pace(), 121.2)
    expect is_within(3.0, summary.rowed.watts(), 197.0)
    expect 10.0 <= summary.rowed.metres <= 10.6 and 1.7s <= summary.recovery <= 1.9s
  }
}

test "a sprint has the same factor" {
  var rig = Rig()
  rig.row(sprint, 20)
  expect rig.summaries.size == 19
  for summary in rig.summaries[9..] {
    expect summary.is_measured and is_within(2.0, summary.drag_factor, 130.5)
    expect is_within(1.0, summary.rowed.pace(), 73.7)
    expect is_within(3.0, summary.rowed.watts(), 875.0)
  }
}

test "the factor and the pace follow the machine's drag" {
  (drag, factor, pace) = each((0.0002, 202.4, 130.4), (0.00009, 91.1, 114.0))
  var rig = Rig(machine: Machine { drag })
  rig.row(steady, 20)
  expect rig.summaries.size == 19
  for summary in rig.summaries[9..] {
    expect is_within(2.0, summary.drag_factor, factor)
      and is_within(1.0, summary.rowed.pace(), pace)
  }
}

test "a pull that's too light for a stroke is kept out of the factor" {
  var rig = Rig()
  rig.row(sprint, 10)
  rig.row(Effort { torque: 2.0, drive: 1s, recovery: 2s }, 10)
  expect rig.monitor.driver.stroke_count() == 19 and not rig.summaries[9].is_measured
  rig.coast(10s)
  expect_balance(rig.monitor, rig.summaries)
  expect rig.summaries[2..].all(summary => 127.0 <= summary.drag_factor <= 140.0)
}

test "no split is skipped, even if each reading passes several" {
  var rig = Rig(setup: Setup { ..gym, drag_factor: 1e19, split_length: 100.0 })
  rig.row(gentle)
  count = (rig.monitor.totals().metres / 100.0).floor().to_int() else panic("it's finite")
  expect count > 1000
  expect rig.splits.map(split => split.number) == List.filled_by(count, i => i + 1)
}

test "a rest adds nothing, and each piece's last stroke ends 6 s after its peak" {
  var rig = Rig()
  for rest in [30s, 120s] {
    rig.row(steady, 10)
    rig.coast(rest - 20s)
    totals = rig.monitor.totals()
    rig.coast(20s)
    expect rig.monitor.totals() == totals
    expect_balance(rig.monitor, rig.summaries)
  }

  expect rig.summaries.size == 20
  for last in [rig.summaries[9], rig.summaries[19]] {
    expect 6s <= last.recovery <= 6.1s and is_within(2.0, last.rowed.metres, 22.3)
  }

  expect is_within(2.0, rig.monitor.totals().metres, 203.0)
  expect (rig.monitor.totals().time - 58.4s).abs() <= 0.5s
}

test "gentle pulls keep the starting factor" {
  var rig = Rig(setup: Setup { ..gym, drag_factor: 100.0 })
  rig.row(gentle, 3)
  rig.coast(120s)
  expect rig.summaries.size == 3 and rig.monitor.drag_factor() == 100.0
  expect rig.summaries.all(summary => not summary.is_measured and summary.drag_factor == 100.0)
  expect 3.9 <= rig.monitor.totals().metres <= 4.2
}

test "the summaries have every illegal step of a sprint that outruns the sampling" {
  var rig = Rig(Settings { ..usual, sample_period: 125us }, Machine { sample_period: 125us })
  rig.row(sprint, 20)
  rig.coast(120s)
  illegal_steps = rig.monitor.driver.illegal_steps()
  expect illegal_steps > 0 and rig.summaries.sum(summary => summary.illegal_steps) == illegal_steps
  expect rig.summaries.all(summary => is_within(2.0, summary.drag_factor, 131.0))
  expect_balance(rig.monitor, rig.summaries)
}

test "a wheel that's held at 1,000 rpm isn't being rowed" {
  var monitor = Monitor(usual, gym, 0, 0b00)
  for micros in 36..=60_000_000 by 36 {
    update = monitor.push(u32(micros % 65_536), lines_for(micros * 256 / 60_000))
    expect update.summary is none and (copy update.splits).count() == 0
  }

  expect is_within(1.0, monitor.driver.rpm(), 1000.0) and monitor.totals() == Rowed {}
}

test "a stroke's summary comes as soon as the next drive is recognized" {
  var rig = Rig()
  rig.row(steady)
  rig.row(Effort { ..steady, recovery: 0s })
  expect rig.monitor.driver.stroke_count() == 1 and rig.summaries.size == 1
}

test "a stroke ends 6 s after its peak, even if the plateau is longer" {
  var rig = Rig(Settings { ..usual, plateau: 9s }, Machine { drag: 0.0, friction: 0.001 })
  rig.row(gentle)
  rig.coast(12s)
  expect rig.summaries.size == 1 and 6s <= rig.summaries[0].recovery <= 6.1s
  expect_balance(rig.monitor, rig.summaries)
}

test "chatter changes no figure, even where the wheel comes to rest" {
  friction = F64(each(30..36)) / 100.0
  var clean = Rig(machine: Machine { friction, chatter: 0.0 })
  var noisy = Rig(machine: Machine { friction, chatter: 0.4 })
  pull = Effort { torque: 2.0, drive: 0.8s, recovery: 4s }
  clean.row(pull, 3)
  noisy.row(pull, 3)
  expect clean.summaries.size == 3 and clean.summaries.all(summary => summary.recovery < 4s)
  expect noisy.summaries == clean.summaries and noisy.monitor.totals() == clean.monitor.totals()
}
