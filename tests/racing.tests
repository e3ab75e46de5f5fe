// Which pulls make a stroke each. After the first hard pull from rest, the wheel hardly falls.

import random

import flywheel/simulator { Effort }

import ./rig { Rig, hardware, is_within, slow_timer, slow_timer_64_counts, usual }

const racing = Effort { torque: 12.0, drive: 0.6s, recovery: 0.6s }

test "each pull of a racing start is a stroke" {
  (settings, effort) = each(
    (slow_timer_64_counts, racing),
    (slow_timer, Effort { torque: 8.5, drive: 0.6s, recovery: 0.75s }),
    (usual, Effort { torque: 8.5, drive: 0.6s, recovery: 0.35s }),
  )

  var rig = Rig(settings)
  rig.row(effort, 5)
  rig.coast(3s)
  expect rig.strokes.size == 5 and rig.strokes.all(stroke => stroke.drive <= 1.1s)
}

test "a pull that soon follows a finish has its own summary" {
  var rig = Rig(slow_timer_64_counts)
  rig.row(racing)
  _ = rig.finish()
  rig.row(racing)
  rig.coast(10s)
  expect rig.summaries.size == 2 and is_within(10.0, rig.monitor.totals().metres, 16.9)
}

// The pulls differ by up to half, so that each of them clearly beats the drag.
test "hard pulls are a stroke each, with recoveries as short as the README allows" (seed: Int) {
  set_time_limit(120s)
  var rng = random.new(seed)
  kind = rng.below(hardware.size)
  (shortest_drive, shortest_recovery) = [(200, 350), (300, 500), (300, 500), (500, 500)][kind]
  var rig = Rig(hardware[kind])
  lightest = 8.5 * (2.5).pow(rng.float().powi(2))
  for _ in 0..4 {
    rig.row(Effort {
      torque: lightest * (1.0 + rng.float().powi(2) / 2.0),
      drive: (shortest_drive + rng.below(1 << rng.below(11))) * 1ms,
      recovery: (shortest_recovery + rng.below(1 << rng.below(10))) * 1ms,
    })
  }

  rig.coast(1s)
  expect rig.strokes.size == 4
}

test "no pull is two strokes, however long or light it is" (seed: Int) {
  set_time_limit(120s)
  var rng = random.new(seed)
  var rig = Rig(hardware[rng.below(hardware.size)])
  for _ in 0..4 {
    before = rig.strokes.size
    torque = 0.2 * (100.0).pow(rng.float())
    rig.row(Effort { torque, drive: rng.between(200, 3000) * 1ms, recovery: 3s })
    expect rig.strokes.size <= before + 1
  }
}

test "a dead spot of under 0.1 s doesn't split a pull from rest" (seed: Int) {
  var rng = random.new(seed)
  var rig = Rig(hardware[rng.below(hardware.size)])
  (torque, drive) = (4.0 + rng.float() * 8.0, rng.between(300, 500) * 1ms)
  rig.row(Effort { torque, drive, recovery: rng.below(100) * 1ms }, 2)
  rig.coast(2s)
  expect rig.strokes.size == 1
}

test "a pull on a turning wheel is missed only if it's as light as the README says" (seed: Int) {
  set_time_limit(120s)
  var rng = random.new(seed)
  kind = rng.below(hardware.size)
  (least_rpm, least_share) = [(15.0, 0.015), (35.0, 0.035), (45.0, 0.045), (25.0, 0.025)][kind]
  var rig = Rig(hardware[kind])
  rig.row(Effort { torque: 2.0 * (15.0).pow(rng.float()), drive: 1.5s, recovery: 2s })
  (torque, drive) = (0.2 * (50.0).pow(rng.float()), rng.between(400, 1500) * 1ms)
  pull = Effort { torque, drive, recovery: 2s }

  var wheel = copy rig.wheel, lowest = wheel.rpm(), rise = 0.0
  wheel.row(pull, batch => {
    (lowest, rise) = (min(lowest, batch.rpms[0]), max(rise, batch.rpms[0] - lowest))
  })

  if rise <= max(least_rpm, least_share * rig.wheel.rpm()) { return }
  rig.row(pull)
  expect rig.strokes.size == 2
}
