// Hard pulls from rest with short recoveries, in which the slow wheel hardly falls.

import flywheel { Settings }
import flywheel/simulator { Effort }

import ./session { Session, is_within, usual }

fn on(counts_per_turn: Int, timer_hertz: Int) -> Session {
  Session(settings: Settings { ..usual, counts_per_turn, timer_hertz })
}

const racing = Effort { torque: 12.0, drive: 0.6s, recovery: 0.6s }

test "each pull of a racing start is a stroke" {
  (counts_per_turn, timer_hertz, effort) = each(
    (64, 1000, racing),
    (256, 1000, Effort { torque: 8.5, drive: 0.6s, recovery: 0.75s }),
    (256, 1_000_000, Effort { torque: 8.5, drive: 0.6s, recovery: 0.35s }),
  )

  var session = on(counts_per_turn, timer_hertz)
  session.row(effort, 5)
  session.coast(3s)
  expect session.strokes.size == 5 and session.strokes.all(stroke => stroke.drive <= 1.1s)
}

test "a pull that soon follows a finish has its own summary" {
  var session = on(64, 1000)
  session.row(racing)
  _ = session.finish()
  session.row(racing)
  session.coast(10s)
  expect session.summaries.size == 2 and is_within(10.0, session.monitor.totals().metres, 16.9)
}
