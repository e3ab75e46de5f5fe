// A caller's mistake has to panic at once, and not give wrong readings later.

import runtime
import sim
import tasks

import flywheel { Driver, Lines, Settings }
import flywheel/monitor { Monitor, Setup }

import ./rig { usual, without_period }

const good = without_period(usual)

// Returns the message that the work panics with, or none if it returns.
fn panic_of(work: concurrent fn()) -> Text? {
  sim.allow_panics(1)
  tasks.isolated(() => work()) catch _ { return runtime.last_stop()?.message }
  none
}

fn is_refused<T>(make: concurrent fn() -> T) -> Bool {
  panic_of(() => { _ = make() }) is not none
}

test "hardware that can't exist is refused, and the least and the most that can are accepted" {
  number = each(-1, 0, 1, 32, 33)
  expect is_refused(() => Settings { ..good, counts_per_turn: number }) == (number < 1)
  expect is_refused(() => Settings { ..good, timer_hertz: number }) == (number < 1)
  expect is_refused(() => Settings { ..good, timer_bits: number }) == (number < 1 or number > 32)
}

test "thresholds that leave no band between them are refused" {
  (time_from_rpm, count_from_rpm, is_bad) = each(
    (90.0, 90.001, false),
    (0.001, F64.infinity(), false),
    (90.0, 90.0, true),
    (140.0, 90.0, true),
    (0.0, 140.0, true),
    (-90.0, 140.0, true),
    (0.0 / 0.0, 140.0, true),
    (90.0, 0.0 / 0.0, true),
  )

  expect is_refused(() => Settings { ..good, time_from_rpm, count_from_rpm }) == is_bad
}

test "a time limit has to be positive, and only smoothing may take no time" {
  time = each(-1us, 0s, 1us)
  expect is_refused(() => Settings { ..good, window: time }) == (time != 1us)
  expect is_refused(() => Settings { ..good, stop_after: time }) == (time != 1us)
  expect is_refused(() => Settings { ..good, plateau: time }) == (time != 1us)
  expect is_refused(() => Settings { ..good, sample_period: time }) == (time != 1us)
  expect is_refused(() => Settings { ..good, smoothing: time }) == (time == -1us)
}

test "a swing that's negative or isn't a number is refused" {
  swing = each(-0.001, 0.0 / 0.0, 0.0)
  expect is_refused(() => Settings { ..good, swing_rpm: swing }) == (swing != 0.0)
  expect is_refused(() => Settings { ..good, swing_fraction: swing }) == (swing != 0.0)
}

// The sizes take each of `feed`'s ways through a buffer. Every step is illegal, so a `feed` that
// began on a bad pair of buffers would call the receiver.
test "buffers of unequal size are refused before any sample is taken" {
  size = each(1, 31, 32, 64, 100)
  extra_lines = each(-1, 0, 1)
  message = panic_of(() => {
    var driver = Driver(good, 0, 0b11)
    lines = List.filled_by(size + extra_lines, i => Lines(i % 2 * 3))
    driver.feed(List.filled(size, u32(0)), lines, (_, _) => panic("a sample was taken"))
  })

  expect message is some(text) and text.contains("a sample was taken") == (extra_lines == 0)
}

test "lines with more than two bits are refused" {
  lines = each(u8(3), 4, 255)
  message = panic_of(() => {
    var driver = Driver(good, 0, 0b00)
    _ = driver.push(36, lines)
  })

  expect (message is not none) == (lines > 3)
}

test "an inertia or a starting factor that isn't positive and finite is refused" {
  number = each(-1.0, 0.0, F64.nan(), F64.infinity(), 0.001)
  expect is_refused(() => Setup { inertia: number }) == (number != 0.001)
  expect is_refused(() => Setup { inertia: 0.1, drag_factor: number }) == (number != 0.001)
}

test "a split that's under 100 m or isn't finite is refused" {
  split_length = each(-500.0, 0.0, 99.0, F64.nan(), F64.infinity(), 100.0)
  expect is_refused(() => Setup { inertia: 0.1, split_length }) == (split_length != 100.0)
}

test "a monitor refuses buffers of unequal size" {
  size = each(0, 1, 2)
  message = panic_of(() => {
    var monitor = Monitor(good, Setup { inertia: 0.1 }, 0, 0b00)
    monitor.feed(List.filled(size, u32(0)), [0b00], (_, _) => {})
  })

  expect (message is not none) == (size != 1)
}
