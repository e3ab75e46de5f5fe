// Simulated rows in which the rower says that they've finished.

import flywheel/monitor { Rowed, Setup }
import flywheel/simulator { Effort, gentle, sprint, steady }

import ./session { Session, expect_balance, gym, hardware, is_within, slow_timer }

test "finishing a sprint gives its last stroke at once, and the coasting adds nothing" {
  var session = Session()
  session.row(sprint, 20)
  last = session.finish() else panic("a stroke was going on")
  expect last.number == 20 and 8.4 <= last.rowed.metres <= 8.9 and 0.75s <= last.recovery <= 0.87s
  expect is_within(3.0, last.rowed.watts(), 896.0)
  expect last.is_measured and is_within(2.0, last.drag_factor, 130.6)
  expect session.monitor.drag_factor() == last.drag_factor

  totals = session.monitor.totals()
  expect is_within(1.0, totals.metres, 166.9) and (totals.time - 26.9s).abs() <= 0.1s
  session.coast(120s)
  expect session.summaries.size == 20 and session.monitor.totals() == totals
  expect_balance(session.monitor, session.summaries)
}

test "a second piece carries on from the first" {
  var session = Session()
  for (number, metres, time, slack) in [(10, 87.5, 24.86s, 0.1s), (20, 178.4, 49.84s, 0.2s)] {
    session.row(steady, 10)
    last = session.finish() else panic("a stroke was going on")
    expect last.number == number and 9.8 <= last.rowed.metres <= 10.3
    expect is_within(1.0, last.rowed.pace(), 120.8)
    expect last.is_measured and is_within(2.0, last.drag_factor, 131.5)

    totals = session.monitor.totals()
    expect is_within(1.0, totals.metres, metres) and (totals.time - time).abs() <= slack
    expect_balance(session.monitor, session.summaries)
    session.coast(30s)
  }
}

test "an unfinished split isn't reported, and the next piece completes it" {
  var session = Session(setup: Setup { ..gym, split_length: 100.0 })
  session.row(steady, 11)
  expect session.finish()?.number == 11 and is_within(1.0, session.monitor.totals().metres, 97.8)
  session.coast(30s)
  expect session.splits.is_empty()

  session.row(steady, 5)
  expect session.splits.map(split => split.number) == [1]
  expect is_within(1.0, session.splits[0].rowed.time.float_seconds(), 28.7)
}

test "a finish with too little coasting keeps the factor" {
  var session = Session()
  session.row(steady, 9)
  session.row(Effort { ..steady, recovery: 0.5s })
  last = session.finish() else panic("a stroke was going on")
  expect last.number == 10 and 5.1 <= last.rowed.metres <= 5.5 and 0.45s <= last.recovery <= 0.6s
  expect not last.is_measured and last.drag_factor == session.summaries[8].drag_factor
  expect session.monitor.drag_factor() == last.drag_factor
}

test "finishing again changes nothing" {
  var session = Session(setup: Setup { ..gym, drag_factor: 100.0 })
  session.row(gentle, 3)
  last = session.finish() else panic("a stroke was going on")
  totals = session.monitor.totals()
  expect last.number == 3 and 1.3 <= last.rowed.metres <= 1.5
  expect session.monitor.drag_factor() == 100.0 and 2.7 <= totals.metres <= 3.0

  expect session.finish() is none and session.monitor.totals() == totals
  session.coast(120s)
  expect session.finish() is none and session.monitor.totals() == totals
}

test "finishing during a rest changes nothing" {
  var session = Session(), plain = Session()
  expect session.finish() is none and session.monitor.totals() == Rowed {}
  session.row(steady, 10)
  session.coast(30s)
  expect session.finish() is none

  plain.row(steady, 10)
  plain.coast(30s)
  expect session.summaries.size == 10 and session.summaries == plain.summaries
  expect session.monitor == plain.monitor and is_within(1.0, session.monitor.totals().metres, 99.7)
}

test "a finish as the handle is let go gives one summary, before the driver counts the stroke" {
  var session = Session()
  session.row(steady, 4)
  session.row(Effort { ..steady, recovery: 0s })
  expect session.finish()?.number == 5 and session.monitor.driver.stroke_count() == 4

  totals = session.monitor.totals()
  session.coast(10s)
  expect session.monitor.totals() == totals
  expect_balance(session.monitor, session.summaries)

  session.row(steady)
  expect session.finish()?.number == 6
  expect_balance(session.monitor, session.summaries)
}

test "coasting adds nothing on any hardware, however soon after a pull the rower finishes" {
  set_time_limit(120s)
  effort = each(gentle, steady, sprint)
  var warm = Session(each(hardware))
  warm.row(effort, each(0, 3))
  for recovery in [0s, 0.05s, 0.2s, 0.5s, 2s] {
    var session = copy warm
    session.row(Effort { ..effort, recovery })
    _ = session.finish()
    (totals, count) = (session.monitor.totals(), session.summaries.size)
    session.coast(8s)
    expect session.monitor.totals() == totals and session.summaries.size == count
    expect_balance(session.monitor, session.summaries)
  }
}

test "a pull that isn't recognized until after the finish is the next stroke" {
  var session = Session(slow_timer)
  session.row(steady, 5)
  session.row(Effort { torque: 18.0, drive: 0.1s, recovery: 0s })
  expect session.finish()?.number == 5

  totals = session.monitor.totals()
  session.coast(1s)
  expect session.finish()?.number == 6 and session.monitor.totals().metres > totals.metres + 3.0
  expect_balance(session.monitor, session.summaries)
}
