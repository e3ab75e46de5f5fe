// Rows in which some of the samples are lost.

import flywheel/simulator { Effort, steady }

import ./session { Session, is_within }

test "a buffer that's lost after the finish adds nothing" {
  var session = Session()
  session.row(steady, 10)
  _ = session.finish()
  totals = session.monitor.totals()
  expect is_within(1.0, totals.metres, 87.5) and (totals.time - 24.9s).abs() <= 0.1s

  session.coast(1s)
  session.to_lose = each(256, 1024, 2048)
  session.coast(19s)
  expect session.monitor.driver.stroke_count() == 10 and session.monitor.totals() == totals
}

test "a buffer that's lost in a recovery doesn't split the stroke" {
  var session = Session()
  session.row(steady, 9)
  session.row(Effort { ..steady, recovery: 0.7s })
  session.to_lose = 1024
  session.coast(1s)
  _ = session.finish()
  expect session.monitor.driver.stroke_count() == 10 and session.summaries.size == 10
  expect 9.6 <= session.summaries[9].rowed.metres <= 10.3
  expect session.summaries[4..].all(summary => is_within(2.0, summary.drag_factor, 131.6))
}
