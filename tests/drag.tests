// How good the drag factor is. README.md gives these figures.

import flywheel { Lines, Settings }
import flywheel/monitor { Monitor }
import flywheel/simulator { Effort, Simulator, sprint, steady }

import ./session { Session, gym, is_within, usual }

// It keeps the wheel at about 530 rpm.
const easy = Effort { torque: 2.0, drive: 1s, recovery: 2s }

// The factor is within `error` percent of the true one, in at least `share` of 100 recoveries.
test "the factor is as good on each kind of hardware as the README says" {
  set_time_limit(120s)
  (counts_per_turn, timer_hertz, effort, truth, error, share) = each(
    (256, 1_000_000, easy, 136.5, 0.3, 100),
    (256, 1_000_000, steady, 131.6, 0.3, 100),
    (256, 1_000_000, sprint, 130.5, 0.4, 100),
    (256, 1000, easy, 136.5, 5.0, 0),
    (256, 1000, steady, 131.6, 3.5, 45),
    (256, 1000, sprint, 130.5, 0.0, 0),
    (64, 1000, easy, 136.5, 5.0, 5),
    (64, 1000, steady, 131.6, 3.5, 30),
    (64, 1000, sprint, 130.5, 0.0, 0),
    (12, 1_000_000, easy, 136.5, 0.3, 100),
    (12, 1_000_000, steady, 131.6, 0.3, 100),
    (12, 1_000_000, sprint, 130.5, 0.4, 100),
  )

  var session = Session(settings: Settings { ..usual, counts_per_turn, timer_hertz })
  session.row(effort, 121)
  measured = session.summaries[20..].filter(summary => summary.is_measured)
  expect session.summaries.size == 120 and measured.size >= share
  expect measured.all(summary => is_within(error, summary.drag_factor, truth))
}

test "a light pull is kept out, or skews the factor by no more than the README says" {
  set_time_limit(120s)
  (torque, skew) = each((0.1, 6.0), (0.3, 16.0), (0.6, 30.0), (0.8, 3.0), (1.2, 3.0))
  var warm = Session()
  warm.row(steady, 12)
  for drive in [0.5s, 1s, 1.5s] {
    for before in [0.1s, 0.3s, 0.8s, 1.7s] {
      for after in [0.1s, 0.3s, 0.8s, 1.7s] {
        var session = copy warm
        session.row(Effort { ..steady, recovery: before })
        session.row(Effort { torque, drive, recovery: after })
        session.row(Effort { ..steady, recovery: 0s })
        expect session.summaries.size == 13
        expect is_within(skew, session.summaries[12].drag_factor, 131.6)
      }
    }
  }
}

test "a long drive with hardly any recovery lowers the factor by 5% at most" {
  counts_per_turn = each(256, 12)
  recovery = each(0s, 0.1s, 0.2s, 0.3s, 0.4s, 0.5s)
  var session = Session(settings: Settings { ..usual, counts_per_turn })
  session.row(Effort { torque: 8.0, drive: 1.5s, recovery }, 30)
  expect session.summaries[9..].all(summary => is_within(5.0, summary.drag_factor, 130.9))
}

test "a light pull that fills a recovery is within the README's limit" {
  var session = Session()
  session.row(steady, 12)
  session.row(Effort { ..steady, recovery: 0s })
  session.row(Effort { torque: 0.8, drive: 0.9s, recovery: 0s })
  session.row(steady, 2)
  expect session.summaries[4..].all(summary => is_within(3.0, summary.drag_factor, 131.6))
}

test "light rowing is within the README's limits" {
  set_time_limit(120s)
  (timer_hertz, effort, truth, error) = each(
    (1_000_000, Effort { torque: 0.8, drive: 1.5s, recovery: 0.2s }, 136.0, 5.0),
    (1000, Effort { torque: 0.8, drive: 1.2s, recovery: 1s }, 140.0, 5.0),
  )

  var session = Session(settings: Settings { ..usual, timer_hertz })
  session.row(effort, 60)
  measured = session.summaries.filter(summary => summary.is_measured)
  expect measured.size > 0 and measured.all(summary => is_within(error, summary.drag_factor, truth))
}

// The simulated wheel counts in tenths, and line B's edges come three of those late.
test "uneven edges don't show in the factor" {
  cycle: [Lines; 4] = [0b00, 0b10, 0b11, 0b01]
  var wheel = Simulator(Settings { ..usual, counts_per_turn: 120 })
  var monitor = Monitor(Settings { ..usual, counts_per_turn: 12 }, gym, 0, 0b00)
  for _ in 0..20 {
    wheel.row(steady, batch => {
      lines =
        batch.counts.map(tenths => cycle[((tenths + 5) / 10 - Int((tenths + 5) % 20 < 3)) % 4])
      monitor.feed(batch.stamps, lines, (_, update) => {
        if update.summary is some(summary) and summary.number >= 12 {
          expect summary.is_measured and is_within(0.3, summary.drag_factor, 131.6)
        }
      })
    })
  }

  expect monitor.driver.stroke_count() == 20
}
