// The simulator's physics and its timer. tests/plain_simulator.tests has its samples.

const settings = Settings { counts_per_turn: 256, timer_hertz: 1_000_000, timer_bits: 16 }

test "with no losses, a pull gives the wheel its whole impulse" {
  var wheel = Simulator(settings, Machine { drag: 0.0, friction: 0.0 })
  wheel.row(Effort { torque: pi, drive: 1s, recovery: 100ms }, _ => {})

  // The impulse is 2 N m s, and the inertia is 0.1 kg m^2.
  expect (wheel.rpm() * tau / 60.0 - 20.0).abs() < 0.001
}

test "air drag slows the wheel as the square of its speed" {
  var wheel = Simulator(settings, Machine { friction: 0.0 })
  wheel.row(sprint, _ => {})
  before = wheel.rpm() * tau / 60.0
  wheel.coast(1.8s, _ => {})
  expect (wheel.rpm() * tau / 60.0 - before / (1.0 + 0.0013 * before * 1.8)).abs() < 0.001
}

test "the timer counts at its own rate, and wraps" {
  watch_crystal = Settings { ..settings, timer_hertz: 32_768, timer_bits: 8 }
  var wheel = Simulator(watch_crystal, Machine { sample_period: 100us, first_stamp: 250 })
  var stamps = List<u32>()
  wheel.coast(300us, batch => stamps.extend(batch.stamps))
  wheel.coast(200us, batch => stamps.extend(batch.stamps))
  expect stamps == [253, 0, 3, 7, 10]
}
