// The driver's position and speed, against what the simulated wheel was doing at each sample.

import flywheel { Driver, Mode }
import flywheel/simulator { Machine, Simulator, gentle, sprint, steady }

import ./encoder { lines_for }
import ./rig { usual, without_period }

const settings = without_period(usual)

test "the position is the wheel's count, or one behind while a line has bounced back" {
  chatter = each(0.0, 0.4)
  var wheel = Simulator(settings, Machine { chatter })
  var driver = Driver(settings, 0, 0b00), bounces = 0
  for effort in [gentle, sprint, sprint] {
    wheel.row(effort, batch => {
      for i, count in batch.counts {
        _ = driver.push(batch.stamps[i], batch.lines[i])
        has_bounced = batch.lines[i] != lines_for(count)
        expect driver.position() == count - Int(has_bounced)
        bounces += Int(has_bounced)
      }
    })
  }

  expect wheel.count > 5000 and driver.illegal_steps() == 0
  expect if chatter == 0.0 { bounces == 0 } else { bounces > 5000 }
}

test "the speed follows the wheel from the first slow pull to a sprint" {
  var wheel = Simulator(settings)
  var driver = Driver(settings, 0, 0b00), modes = List<Mode>()
  var span = List<F64>()  // The wheel's speeds since the last reading, or since the second edge.
  for effort in [gentle, steady, sprint, sprint, sprint] {
    wheel.row(effort, batch => {
      for i, rpm in batch.rpms {
        if batch.counts[i] >= 2 { span.push(rpm) }
        reading = driver.push(batch.stamps[i], batch.lines[i]).reading else continue

        // A reading is a mean over its cycle or window, so it lags while the speed changes.
        expect (reading.rpm * F64(span.size) / span.sum() - 1.0).abs() <= 0.0054
        lag = if reading.mode == :timing { 2.5 } else { 1.5 }
        expect (reading.rpm - rpm).abs() <= lag + rpm * 0.025
        span.clear()
        if modes.last() != reading.mode { modes.push(reading.mode) }
      }
    })
  }

  expect wheel.rpm() > 1100.0 and modes == [:timing, :counting]
}

test "a wheel that outruns the sampling loses two counts for each illegal step" {
  var wheel = Simulator(settings, Machine { sample_period: 200us, chatter: 0.0 })
  var driver = Driver(settings, 0, 0b00)
  for _ in 0..6 {
    wheel.row(sprint, batch => {
      for i, stamp in batch.stamps { _ = driver.push(stamp, batch.lines[i]) }
    })
  }

  expect driver.illegal_steps() > 1000
  expect driver.position() == wheel.count - 2 * driver.illegal_steps()
}
