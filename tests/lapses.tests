// Rows in which some of the samples are lost.

import random

import flywheel { Driver, Settings }
import flywheel/simulator { Effort, Simulator, gentle, sprint, steady }

import ./session { Session, hardware, is_within, usual }

test "a buffer that's lost after the finish adds nothing" {
  var session = Session()
  session.row(steady, 10)
  _ = session.finish()
  totals = session.monitor.totals()
  expect is_within(1.0, totals.metres, 87.5) and (totals.time - 24.9s).abs() <= 0.1s

  session.coast(1s)
  session.to_lose = each(256, 1024, 2048)
  session.coast(19s)
  expect session.monitor.driver.stroke_count() == 10 and session.monitor.totals() == totals
}

test "a buffer that's lost in a recovery doesn't split the stroke" {
  var session = Session()
  session.row(steady, 9)
  session.row(Effort { ..steady, recovery: 0.7s })
  session.to_lose = 1024
  session.coast(1s)
  _ = session.finish()
  expect session.monitor.driver.stroke_count() == 10 and session.summaries.size == 10
  expect 9.6 <= session.summaries[9].rowed.metres <= 10.3
  expect session.summaries[4..].all(summary => is_within(2.0, summary.drag_factor, 131.6))
}

// Any batch may lose its first samples, from 3 ms of them up to all but its last.
test "whatever samples are lost, each speed is one that the wheel had, and each pull a stroke" (
  seed: Int,
) {
  set_time_limit(120s)
  var rng = random.new(seed)
  (counts_per_turn, timer_hertz) = hardware[rng.below(hardware.size)]
  settings = Settings { ..usual, counts_per_turn, timer_hertz }
  effort = [gentle, steady, sprint][rng.below(3)]
  var wheel = Simulator(settings), driver = Driver(settings, 0, 0b00)
  wheel.row(effort, batch => driver.feed(batch.stamps, batch.lines, (_, _) => {}))
  wheel.row(effort, batch => driver.feed(batch.stamps, batch.lines, (_, _) => {}))
  before = driver.stroke_count()

  // The wheel's speeds in the last second, which is longer than any reading takes.
  var rpms = List.filled(30, wheel.rpm())
  for next in [effort, effort, effort, Effort { torque: 0.0, drive: 0s, recovery: 4s }] {
    wheel.row(next, batch => {
      size = batch.stamps.size
      rpms = rpms[1..] + [batch.rpms[size - 1]]
      (slowest, fastest) = (rpms.min() else 0.0, rpms.max() else 0.0)
      lost = if rng.chance(0.03) { min(rng.between(84, 1024), size - 1) } else { 0 }
      driver.feed(batch.stamps[lost..], batch.lines[lost..], (_, report) => {
        if report.reading is some(reading) {
          expect slowest * 0.99 <= reading.rpm <= fastest * 1.01
        }
      })
    })
  }

  expect driver.stroke_count() == before + 3
}
