import ./flywheel { Driver, Mode }

const settings = Settings { counts_per_turn: 256, timer_hertz: 1_000_000, timer_bits: 16 }

test "with no losses, a pull gives the wheel its whole impulse" {
  var wheel = Simulator(settings, Machine { drag: 0.0, friction: 0.0 })
  wheel.row(Effort { torque: pi, drive: 1s, recovery: 100ms }, _ => {})

  // The impulse is 2 N m s, and the inertia is 0.1 kg m^2.
  expect (wheel.rpm() * tau / 60.0 - 20.0).abs() < 0.001
}

test "air drag slows the wheel as the square of its speed" {
  var wheel = Simulator(settings, Machine { friction: 0.0 })
  wheel.row(sprint, _ => {})
  before = wheel.rpm() * tau / 60.0
  wheel.coast(1.8s, _ => {})
  expect (wheel.rpm() * tau / 60.0 - before / (1.0 + 0.0013 * before * 1.8)).abs() < 0.001
}

test "the timer counts at its own rate, and wraps" {
  watch_crystal = Settings { ..settings, timer_hertz: 32_768, timer_bits: 8 }
  var wheel = Simulator(watch_crystal, Machine { sample_period: 100us, first_stamp: 250 })
  var stamps = List<u32>()
  wheel.coast(300us, batch => stamps.extend(batch.stamps))
  wheel.coast(200us, batch => stamps.extend(batch.stamps))
  expect stamps == [253, 0, 3, 7, 10]
}

test "the position is the wheel's count, or one behind while a line has bounced back" {
  chatter = each(0.0, 0.4)
  var wheel = Simulator(settings, Machine { chatter })
  var driver = Driver(settings, 0, 0b00), bounces = 0
  for effort in [gentle, sprint, sprint] {
    wheel.row(effort, batch => {
      for i, count in batch.counts {
        _ = driver.push(batch.stamps[i], batch.lines[i])
        has_bounced = batch.lines[i] != cycle[count % 4]
        expect driver.position() == count - Int(has_bounced)
        bounces += Int(has_bounced)
      }
    })
  }

  expect wheel.count > 5000 and driver.illegal_steps() == 0
  expect if chatter == 0.0 { bounces == 0 } else { bounces > 5000 }
}

test "the speed follows the wheel from the first slow pull to a sprint" {
  var wheel = Simulator(settings)
  var driver = Driver(settings, 0, 0b00), modes = List<Mode>()
  for effort in [gentle, steady, sprint, sprint, sprint] {
    wheel.row(effort, batch => {
      for i, rpm in batch.rpms {
        reading = driver.push(batch.stamps[i], batch.lines[i]).reading else continue

        // A reading is a mean over its gap or window, so it lags a little while the speed changes.
        expect (reading.rpm - rpm).abs() <= 1.5 + rpm * 0.025
        if modes.last() != reading.mode { modes.push(reading.mode) }
      }
    })
  }

  expect wheel.rpm() > 1100.0 and modes == [:timing, :counting]
}

test "a wheel that outruns the sampling loses two counts for each illegal step" {
  var wheel = Simulator(settings, Machine { sample_period: 200us, chatter: 0.0 })
  var driver = Driver(settings, 0, 0b00)
  for _ in 0..6 {
    wheel.row(sprint, batch => {
      for i, stamp in batch.stamps { _ = driver.push(stamp, batch.lines[i]) }
    })
  }

  expect driver.illegal_steps() > 1000
  expect driver.position() == wheel.count - 2 * driver.illegal_steps()
}
