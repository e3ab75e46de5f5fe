// Simulated rows in which the rower says that they've finished.

import flywheel/monitor { Rowed, Setup }
import flywheel/simulator { Effort, gentle, sprint, steady }

import ./rig { Rig, expect_balance, gym, hardware, is_within, slow_timer }

test "finishing a sprint gives its last stroke at once, and the coasting adds nothing" {
  var rig = Rig()
  rig.row(sprint, 20)
  last = rig.finish() else panic("a stroke was going on")
  expect last.number == 20 and 8.4 <= last.rowed.metres <= 8.9 and 0.75s <= last.recovery <= 0.87s
  expect is_within(3.0, last.rowed.watts(), 896.0)
  expect last.is_measured and is_within(2.0, last.drag_factor, 130.6)
  expect rig.monitor.drag_factor() == last.drag_factor

  totals = rig.monitor.totals()
  expect is_within(1.0, totals.metres, 166.9) and (totals.time - 26.9s).abs() <= 0.1s
  rig.coast(120s)
  expect rig.summaries.size == 20 and rig.monitor.totals() == totals
  expect_balance(rig.monitor, rig.summaries)
}

test "a second piece carries on from the first" {
  var rig = Rig()
  for (number, metres, time, slack) in [(10, 87.5, 24.86s, 0.1s), (20, 178.4, 49.84s, 0.2s)] {
    rig.row(steady, 10)
    last = rig.finish() else panic("a stroke was going on")
    expect last.number == number and 9.8 <= last.rowed.metres <= 10.3
    expect is_within(1.0, last.rowed.pace(), 120.8)
    expect last.is_measured and is_within(2.0, last.drag_factor, 131.5)

    totals = rig.monitor.totals()
    expect is_within(1.0, totals.metres, metres) and (totals.time - time).abs() <= slack
    expect_balance(rig.monitor, rig.summaries)
    rig.coast(30s)
  }
}

test "an unfinished split isn't reported, and the next piece completes it" {
  var rig = Rig(setup: Setup { ..gym, split_length: 100.0 })
  rig.row(steady, 11)
  expect rig.finish()?.number == 11 and is_within(1.0, rig.monitor.totals().metres, 97.8)
  rig.coast(30s)
  expect rig.splits.is_empty()

  rig.row(steady, 5)
  expect rig.splits.map(split => split.number) == [1]
  expect is_within(1.0, rig.splits[0].rowed.time.float_seconds(), 28.7)
}

test "a finish with too little coasting keeps the factor" {
  var rig = Rig()
  rig.row(steady, 9)
  rig.row(Effort { ..steady, recovery: 0.5s })
  last = rig.finish() else panic("a stroke was going on")
  expect last.number == 10 and 5.1 <= last.rowed.metres <= 5.5 and 0.45s <= last.recovery <= 0.6s
  expect not last.is_measured and last.drag_factor == rig.summaries[8].drag_factor
  expect rig.monitor.drag_factor() == last.drag_factor
}

test "finishing again changes nothing" {
  var rig = Rig(setup: Setup { ..gym, drag_factor: 100.0 })
  rig.row(gentle, 3)
  last = rig.finish() else panic("a stroke was going on")
  totals = rig.monitor.totals()
  expect last.number == 3 and 1.3 <= last.rowed.metres <= 1.5
  expect rig.monitor.drag_factor() == 100.0 and 2.7 <= totals.metres <= 3.0

  expect rig.finish() is none and rig.monitor.totals() == totals
  rig.coast(120s)
  expect rig.finish() is none and rig.monitor.totals() == totals
}

test "finishing during a rest changes nothing" {
  var rig = Rig(), plain = Rig()
  expect rig.finish() is none and rig.monitor.totals() == Rowed {}
  rig.row(steady, 10)
  rig.coast(30s)
  expect rig.finish() is none

  plain.row(steady, 10)
  plain.coast(30s)
  expect rig.summaries.size == 10 and rig.summaries == plain.summaries
  expect rig.monitor == plain.monitor and is_within(1.0, rig.monitor.totals().metres, 99.7)
}

test "a finish as the handle is let go gives one summary, before the driver counts the stroke" {
  var rig = Rig()
  rig.row(steady, 4)
  rig.row(Effort { ..steady, recovery: 0s })
  expect rig.finish()?.number == 5 and rig.monitor.driver.stroke_count() == 4

  totals = rig.monitor.totals()
  rig.coast(10s)
  expect rig.monitor.totals() == totals
  expect_balance(rig.monitor, rig.summaries)

  rig.row(steady)
  expect rig.finish()?.number == 6
  expect_balance(rig.monitor, rig.summaries)
}

test "coasting adds nothing on any hardware, however soon after a pull the rower finishes" {
  set_time_limit(120s)
  effort = each(gentle, steady, sprint)
  var warm = Rig(each(hardware))
  warm.row(effort, each(0, 3))
  for recovery in [0s, 0.05s, 0.2s, 0.5s, 2s] {
    var rig = copy warm
    rig.row(Effort { ..effort, recovery })
    _ = rig.finish()
    (totals, count) = (rig.monitor.totals(), rig.summaries.size)
    rig.coast(8s)
    expect rig.monitor.totals() == totals and rig.summaries.size == count
    expect_balance(rig.monitor, rig.summaries)
  }
}

test "a pull that isn't recognized until after the finish is the next stroke" {
  var rig = Rig(slow_timer)
  rig.row(steady, 5)
  rig.row(Effort { torque: 18.0, drive: 0.1s, recovery: 0s })
  expect rig.finish()?.number == 5

  totals = rig.monitor.totals()
  rig.coast(1s)
  expect rig.finish()?.number == 6 and rig.monitor.totals().metres > totals.metres + 3.0
  expect_balance(rig.monitor, rig.summaries)
}
