// The driver skims over most samples. By `feed` or by `push`, it has to give exactly the plain
// driver's answers.

import random

import flywheel { Driver, Lines, Report, Settings, TimerBits }
import flywheel/simulator { Machine, Simulator, gentle, sprint, steady }

import ./encoder { lines_for }
import ./plain_driver { PlainDriver }
import ./rig { is_news }

// Three drivers that get the same samples.
type Trio { fed: Driver, pushed: Driver, plain: PlainDriver }

fn Trio.new(settings: Settings, stamp: u32 = 0) -> Trio {
  driver = Driver(settings, stamp, 0b00)
  Trio { fed: driver, pushed: driver, plain: PlainDriver { settings, stamp, lines: 0b00 } }
}

fn Trio.compare(edit self, stamps: [u32], lines: [Lines]) {
  var got = List<(Size, Report)>(), wanted = List<(Size, Report)>()
  @fed.feed(stamps, lines, (at, report) => got.push((at, report)))
  for at, stamp in stamps {
    report = @plain.push(stamp, lines[at])
    expect @pushed.push(stamp, lines[at]) == report
    expect @pushed.position() == @plain.position and @pushed.elapsed() == @plain.elapsed()
    if is_news(report) { wanted.push((at, report)) }
  }

  expect got == wanted
  expect @fed == @pushed
  expect @fed.illegal_steps() == @plain.illegal_steps and @fed.stroke_count() == @plain.stroke_count
  expect @fed.rpm() == @plain.rpm and @fed.smoothed_rpm() == @plain.smoothed_rpm
  expect @fed.mode() == @plain.mode and @fed.lapses() == @plain.lapses
}

test "feeding and pushing match the plain driver on a simulated row" {
  settings = Settings { counts_per_turn: 256, timer_hertz: 1_000_000, timer_bits: each(10, 16, 32) }

  machine = Machine { sample_period: each(36us, 250us), chatter: 0.4 }
  size = each(32, 1024)
  var wheel = Simulator(settings, machine), trio = Trio(settings)
  for effort in [gentle, steady, sprint, sprint, sprint] {
    wheel.row(effort, batch => {
      for start in 0..batch.stamps.size by size {
        end = min(start + size, batch.stamps.size)
        trio.compare(batch.stamps[start..end], batch.lines[start..end])
      }
    })
  }

  // At the longer period, the sprint outruns the sampling.
  expect (trio.fed.illegal_steps() > 0) == (machine.sample_period == 250us)
  if machine.sample_period == 36us { expect trio.fed.stroke_count() == 5 }
}

// Extra bits for a millisecond timer. With them a reading's 200 ticks can pass in a single sample,
// so that a block may hold many readings.
fn any_finer(edit rng: random.Rng) -> Int { [0, 8][rng.below(2)] }

// Each buffer has its own speed and its own mix of steps, so that over a run there are silences,
// sprints both ways, chatter, illegal steps, lapses, stalled timers and whole periods in a block.
test "feeding and pushing match the plain driver on any signal" (seed: Int, timer_bits: TimerBits) {
  var rng = random.new(seed)
  finer = any_finer(edit rng)
  var trio = Trio(Settings {
    counts_per_turn: 60,
    timer_hertz: 1000 << finer,
    timer_bits,
    sample_period: each(none, some(rng.between(1, 5) * 490us)),
    count_from_rpm: 100.0,
    time_from_rpm: 50.0,
    window: rng.between(1, 400) * 1ms,
    stop_after: rng.between(1, 600) * 1ms,
  })

  var stamp: u32 = 0, count = 0
  for _ in 0..12 {
    longest_gap = min([0, 1, 1, 2, 5, 40, 1 << 32][rng.below(7)] << finer, 0xffff_ffff)
    moving = [0.0, 0.01, 0.1, 0.5, 1.0][rng.below(5)]
    backward = [0.0, 0.1, 0.5, 1.0][rng.below(4)]
    illegal = [0.0, 0.0, 0.01, 0.3][rng.below(4)]
    sizes = [0, 1, 31, 32, 33, 63, 64, 65, 66, 129]
    size = if rng.chance(0.4) { sizes[rng.below(sizes.size)] } else { rng.below(400) }

    var stamps = List<u32>(), lines = List<Lines>()
    for _ in 0..size {
      stamp = stamp +% u32(rng.below(longest_gap + 1))
      if rng.chance(illegal) {
        count += 2
      } else if rng.chance(moving) {
        count += if rng.chance(backward) { -1 } else { 1 }
      }

      stamps.push(stamp)
      lines.push(lines_for(count))
    }

    trio.compare(stamps, lines)
  }
}

// A wheel that chatters at its edges and changes its speed or direction, with no illegal step. This
// keeps `feed` in its blocks, where a window may be shorter than a gap, longer than a stop, or
// endless, and where a gap between samples may be just short enough for a block, or just too long.
test "feeding and pushing match the plain driver with any time limits" (seed: Int, first: u32) {
  var rng = random.new(seed)
  finer = any_finer(edit rng)
  limits = [1ms, 2ms, 7ms, 40ms, 300ms, Duration.from_seconds(1 << 40)]
  settings = Settings {
    counts_per_turn: 60,
    timer_hertz: [1000, 1000, 1 << 40][rng.below(3)] << finer,
    timer_bits: min([7, 8, 16, 32][rng.below(4)] + finer, 32),
    sample_period: each(none, some(1500us)),
    count_from_rpm: 200.0,
    time_from_rpm: 100.0,
    window: limits[rng.below(limits.size)],
    stop_after: limits[rng.below(limits.size)],
  }

  var trio = Trio(settings, first), stamp = first, quarters = 0
  for _ in 0..10 {
    (stride, gap) = (rng.between(-2, 2), [0, 1, 1, 3, 4][rng.below(5)] << finer)
    var stamps = List<u32>(), lines = List<Lines>()
    for _ in 0..[32, 64, 100, 256][rng.below(4)] {
      stamp = stamp +% u32(if rng.chance(0.9) { gap } else { rng.below(gap + 1) })
      if rng.chance(0.7) { quarters += stride }
      stamps.push(stamp)
      lines.push(lines_for((quarters + rng.below(2)).floor_div(4)))
    }

    trio.compare(stamps, lines)
  }

  expect trio.fed.illegal_steps() == 0
}

data Refused {}

test "a failure of the receiver within a block leaves the later samples untaken" {
  settings = Settings {
    counts_per_turn: 256,
    timer_hertz: 1_000_000,
    timer_bits: 16,
    window: 200us,
  }

  size = each(32, 64, 128)
  stamps = List.filled_by(size, i => u32(360 + i * 36))
  lines = List.filled_by(size, i => lines_for(i / 2))
  var fed = Driver(settings, 0, 0b00)
  for i in 1..=4 { _ = fed.push(u32(i * 72), lines_for(i)) }
  var pushed = copy fed, taken = 0

  expect fed.feed(stamps, lines, (at, _) => {
    taken = at + 1
    if at >= size - 12 { fail Refused {} }
  }) fails Refused {}

  expect size - 12 < taken < size
  for i in 0..taken { _ = pushed.push(stamps[i], lines[i]) }
  expect fed == pushed
}
