// How good the drag factor is. README.md gives these figures.

import math { tau }
import random

import flywheel { Settings }
import flywheel/simulator { Effort, sprint, steady }

import ./encoder { Encoder }
import ./rig { Rig, hardware, is_within, slow_timer, slow_timer_64_counts, twelve_counts, usual }

// It keeps the wheel at about 530 rpm.
const easy = Effort { torque: 2.0, drive: 1s, recovery: 2s }

// The factor is within `error` percent of the true one, in at least `share` of 100 recoveries.
test "the factor is as good on each kind of hardware as the README says" {
  set_time_limit(120s)
  (settings, effort, truth, error, share) = each(
    (usual, easy, 136.5, 0.3, 100),
    (usual, steady, 131.6, 0.3, 100),
    (usual, sprint, 130.5, 0.4, 100),
    (slow_timer, easy, 136.5, 5.0, 0),
    (slow_timer, steady, 131.6, 3.5, 45),
    (slow_timer, sprint, 130.5, 0.0, 0),
    (slow_timer_64_counts, easy, 136.5, 5.0, 5),
    (slow_timer_64_counts, steady, 131.6, 3.5, 30),
    (slow_timer_64_counts, sprint, 130.5, 0.0, 0),
    (twelve_counts, easy, 136.5, 0.3, 100),
    (twelve_counts, steady, 131.6, 0.3, 100),
    (twelve_counts, sprint, 130.5, 0.4, 100),
  )

  var rig = Rig(settings)
  rig.row(effort, 121)
  measured = rig.summaries[20..].filter(summary => summary.is_measured)
  expect rig.summaries.size == 120 and measured.size >= share
  expect measured.all(summary => is_within(error, summary.drag_factor, truth))
}

test "at most moments, a light pull is kept out or skews the factor by much less than the limit" {
  set_time_limit(120s)
  (torque, skew) = each((0.1, 6.0), (0.3, 16.0), (0.6, 30.0), (0.8, 3.0), (1.2, 3.0))
  var warm = Rig()
  warm.row(steady, 12)
  for drive in [0.5s, 1s, 1.5s] {
    for before in [0.1s, 0.3s, 0.8s, 1.7s] {
      for after in [0.1s, 0.3s, 0.8s, 1.7s] {
        var rig = copy warm
        rig.row(Effort { ..steady, recovery: before })
        rig.row(Effort { torque, drive, recovery: after })
        rig.row(Effort { ..steady, recovery: 0s })
        expect rig.summaries.size == 13
        expect is_within(skew, rig.summaries[12].drag_factor, 131.6)
      }
    }
  }
}

test "a long, hard drive with hardly any recovery lowers the factor by 5% at most" {
  recovery = each(0s, 0.1s, 0.2s, 0.3s, 0.4s, 0.5s)
  var rig = Rig(each(usual, twelve_counts))
  rig.row(Effort { torque: 8.0, drive: 1.5s, recovery }, 30)
  expect rig.summaries[9..].all(summary => is_within(5.0, summary.drag_factor, 130.9))
}

test "a light pull that fills a recovery is within the README's limit" {
  var rig = Rig()
  rig.row(steady, 12)
  rig.row(Effort { ..steady, recovery: 0s })
  rig.row(Effort { torque: 0.8, drive: 0.9s, recovery: 0s })
  rig.row(steady, 2)
  expect rig.summaries[4..].all(summary => is_within(3.0 + 56.0, summary.drag_factor, 131.6))
}

test "light rowing is within the README's limits" {
  set_time_limit(120s)
  (settings, effort, truth, error) = each(
    (usual, Effort { torque: 0.8, drive: 1.5s, recovery: 0.2s }, 136.0, 12.0),
    (slow_timer, Effort { torque: 0.8, drive: 1.2s, recovery: 1s }, 140.0, 18.0),
  )

  var rig = Rig(settings)
  rig.row(effort, 60)
  measured = rig.summaries.filter(summary => summary.is_measured)
  expect measured.size > 0 and measured.all(summary => is_within(error, summary.drag_factor, truth))
}

// The simulator's drag and friction, at the middle of a stroke's speeds.
fn true_factor(rig: Rig, number: Int) -> F64 {
  rpm = (rig.strokes[number - 1].peak_rpm + rig.strokes[number].catch_rpm) / 2.0
  130.0 + 20_000.0 / (max(rpm, 300.0) * tau / 60.0).powi(2)
}

// README.md's limit in percent, for a row in which each pull is a stroke.
fn limit_for(effort: Effort, settings: Settings) -> F64 {
  (fast, slow) = if effort.drive > 1.5s {
    (15.0, 30.0)
  } else if effort.recovery < 1s {
    (12.0, 22.0)
  } else {
    (3.0, 18.0)
  }

  if settings.timer_hertz == 1000 { slow } else { fast }
}

test "in any row, each factor is within the README's limit" (seed: Int) {
  set_time_limit(120s)
  var rng = random.new(seed)
  settings = hardware[rng.below(hardware.size)]
  var rig = Rig(settings)
  effort = Effort {
    torque: 0.6 * (25.0).pow(rng.float().powi(2)),
    drive: rng.between(300, [1500, 3000][rng.below(2)]) * 1ms,
    recovery: rng.below([1000, 3000][rng.below(2)]) * 1ms,
  }

  // The first pull takes the wheel to about the speed that the others keep it at.
  share = effort.drive.float_seconds() / (effort.drive + effort.recovery).float_seconds()
  speed = (max(effort.torque * share * 0.64 - 0.02, 0.0) / 0.00013).sqrt()
  rig.row(Effort { torque: speed * 0.157, drive: 1s, recovery: 0.5s })
  rig.row(effort, 10)
  if rig.strokes.size < 10 { return }
  for summary in rig.summaries[1..8].filter(summary => summary.is_measured) {
    truth = true_factor(rig, summary.number)
    expect is_within(limit_for(effort, settings), summary.drag_factor, truth)
  }
}

test "any light pull among steady ones is within the README's limit" (seed: Int) {
  set_time_limit(120s)
  var rng = random.new(seed)
  settings = hardware[rng.below(hardware.size)]
  var rig = Rig(settings)
  rig.row(Effort { torque: 21.0, drive: 0.8s, recovery: 0.8s })
  rig.row(Effort { ..steady, recovery: rng.below(1 << rng.below(11)) * 1ms })
  (torque, drive) = (rng.float() * 1.3, rng.between(500, 3000) * 1ms)
  rig.row(Effort { torque, drive, recovery: rng.below(1 << rng.below(11)) * 1ms })
  rig.row(Effort { ..steady, recovery: 0s })

  summary = rig.summaries[1]
  limit = limit_for(steady, settings) + 70.0 * torque
  if summary.is_measured { expect is_within(limit, summary.drag_factor, 131.6) }
}

test "uneven edges don't show in the factor" {
  var rig = Rig.with_encoder(twelve_counts, Encoder([0.0, 0.3]))
  rig.row(steady, 20)
  expect rig.monitor.driver.stroke_count() == 20
  for summary in rig.summaries[11..] {
    expect summary.is_measured and is_within(0.3, summary.drag_factor, 131.6)
  }
}
