import ./flywheel { Driver, Mode, Stroke }
import ./tests/encoder { lines_for, swapped }

const settings = Settings { counts_per_turn: 256, timer_hertz: 1_000_000, timer_bits: 16 }

test "with no losses, a pull gives the wheel its whole impulse" {
  var wheel = Simulator(settings, Machine { drag: 0.0, friction: 0.0 })
  wheel.row(Effort { torque: pi, drive: 1s, recovery: 100ms }, _ => {})

  // The impulse is 2 N m s, and the inertia is 0.1 kg m^2.
  expect (wheel.rpm() * tau / 60.0 - 20.0).abs() < 0.001
}

test "air drag slows the wheel as the square of its speed" {
  var wheel = Simulator(settings, Machine { friction: 0.0 })
  wheel.row(sprint, _ => {})
  before = wheel.rpm() * tau / 60.0
  wheel.coast(1.8s, _ => {})
  expect (wheel.rpm() * tau / 60.0 - before / (1.0 + 0.0013 * before * 1.8)).abs() < 0.001
}

test "the timer counts at its own rate, and wraps" {
  watch_crystal = Settings { ..settings, timer_hertz: 32_768, timer_bits: 8 }
  var wheel = Simulator(watch_crystal, Machine { sample_period: 100us, first_stamp: 250 })
  var stamps = List<u32>()
  wheel.coast(300us, batch => stamps.extend(batch.stamps))
  wheel.coast(200us, batch => stamps.extend(batch.stamps))
  expect stamps == [253, 0, 3, 7, 10]
}

test "the position is the wheel's count, or one behind while a line has bounced back" {
  chatter = each(0.0, 0.4)
  var wheel = Simulator(settings, Machine { chatter })
  var driver = Driver(settings, 0, 0b00), bounces = 0
  for effort in [gentle, sprint, sprint] {
    wheel.row(effort, batch => {
      for i, count in batch.counts {
        _ = driver.push(batch.stamps[i], batch.lines[i])
        has_bounced = batch.lines[i] != lines_for(count)
        expect driver.position() == count - Int(has_bounced)
        bounces += Int(has_bounced)
      }
    })
  }

  expect wheel.count > 5000 and driver.illegal_steps() == 0
  expect if chatter == 0.0 { bounces == 0 } else { bounces > 5000 }
}

test "the speed follows the wheel from the first slow pull to a sprint" {
  var wheel = Simulator(settings)
  var driver = Driver(settings, 0, 0b00), modes = List<Mode>()
  var span = List<F64>()  // The wheel's speeds since the last reading, or since the second edge.
  for effort in [gentle, steady, sprint, sprint, sprint] {
    wheel.row(effort, batch => {
      for i, rpm in batch.rpms {
        if batch.counts[i] >= 2 { span.push(rpm) }
        reading = driver.push(batch.stamps[i], batch.lines[i]).reading else continue

        // A reading is a mean over its cycle or window, so it lags while the speed changes.
        expect (reading.rpm * F64(span.size) / span.sum() - 1.0).abs() <= 0.0054
        lag = if reading.mode == :timing { 2.5 } else { 1.5 }
        expect (reading.rpm - rpm).abs() <= lag + rpm * 0.025
        span.clear()
        if modes.last() != reading.mode { modes.push(reading.mode) }
      }
    })
  }

  expect wheel.rpm() > 1100.0 and modes == [:timing, :counting]
}

test "a wheel that outruns the sampling loses two counts for each illegal step" {
  var wheel = Simulator(settings, Machine { sample_period: 200us, chatter: 0.0 })
  var driver = Driver(settings, 0, 0b00)
  for _ in 0..6 {
    wheel.row(sprint, batch => {
      for i, stamp in batch.stamps { _ = driver.push(stamp, batch.lines[i]) }
    })
  }

  expect driver.illegal_steps() > 1000
  expect driver.position() == wheel.count - 2 * driver.illegal_steps()
}

// Returns the strokes that the driver finds while the wheel is rowed once.
fn strokes_during(effort: Effort, edit wheel: Simulator, edit driver: Driver) -> List<Stroke> {
  var strokes = List<Stroke>()
  wheel.row(effort, batch => {
    for i, stamp in batch.stamps {
      if driver.push(stamp, batch.lines[i]).stroke is some(stroke) { strokes.push(stroke) }
    }
  })

  strokes
}

test "every stroke is measured once, before the next begins" {
  var wheel = Simulator(settings), driver = Driver(settings, 0, 0b00)
  for i, effort in [gentle, gentle, gentle, steady, sprint, sprint, sprint, steady, steady] {
    (began_at, began_rpm) = (driver.elapsed(), wheel.rpm())
    strokes = strokes_during(effort, edit wheel, edit driver)
    expect strokes.size == 1
    stroke = strokes[0]
    expect stroke.number == i + 1 and driver.stroke_count() == i + 1

    if i == 0 {
      // From rest, the first reading comes at the sixth edge, which this pull reaches at 0.45 s.
      expect 445ms <= stroke.catch_at <= 455ms and stroke.catch_rpm < 6.5
    } else {
      expect began_at <= stroke.catch_at <= began_at + 200ms
      expect (stroke.catch_rpm - began_rpm).abs() <= 3.0 + began_rpm * 0.02
    }

    // The wheel speeds up only while the pull is stronger than the drag.
    expect effort.drive * 7 / 10 <= stroke.drive <= effort.drive + 100ms
    expect stroke.peak_rpm > wheel.rpm()
  }
}

test "a nudge that's too light to be a stroke isn't part of the next one" {
  var wheel = Simulator(settings), driver = Driver(settings, 0, 0b00)
  nudge = Effort { torque: 0.2, drive: 0.8s, recovery: 2s }  // It gains 8 rpm, and keeps 4.
  expect strokes_during(nudge, edit wheel, edit driver) == []

  began_at = driver.elapsed()
  strokes = strokes_during(steady, edit wheel, edit driver)
  expect strokes.size == 1

  // The lowest reading may be the last before the pull, and at 4 rpm they're 234 ms apart.
  expect began_at - 235ms <= strokes[0].catch_at <= began_at + 200ms
  expect strokes[0].catch_at + strokes[0].drive <= began_at + steady.drive + 100ms
}

test "pulls that are each too light to be a stroke don't add up to one" {
  var wheel = Simulator(settings), driver = Driver(settings, 0, 0b00)
  light = Effort { torque: 0.12, drive: 1.5s, recovery: 1.5s }  // It gains 8 rpm, and keeps 5.
  for _ in 0..4 { expect strokes_during(light, edit wheel, edit driver) == [] }
  expect wheel.rpm() > 20.0
}

test "with the lines wired the other way round, each pull is the same stroke" {
  size = each(1, 1024)  // `feed` pushes a buffer of one sample.
  var wheel = Simulator(settings), driver = Driver(settings, 0, 0b00), mirror = copy driver
  rest = Effort { torque: 0.0, drive: 0s, recovery: 3s }
  for effort in [gentle, gentle, steady, sprint, sprint, rest, steady] {
    var strokes = List<Stroke>(), mirrored = List<Stroke>()
    wheel.row(effort, batch => {
      driver.feed(batch.stamps, batch.lines, (_, report) => {
        if report.stroke is some(stroke) { strokes.push(stroke) }
      })

      lines = batch.lines.map(swapped)
      for start in 0..lines.size by size {
        end = min(start + size, lines.size)
        mirror.feed(batch.stamps[start..end], lines[start..end], (_, report) => {
          if report.stroke is some(stroke) { mirrored.push(stroke) }
        })
      }

      expect mirror.rpm() == -driver.rpm() and mirror.smoothed_rpm() == -driver.smoothed_rpm()
    })

    expect mirrored.size == Int(effort.torque > 0.0) and mirrored == strokes
    expect mirrored.all(stroke => stroke.drive_counts > 0 and stroke.peak_rpm > wheel.rpm())
    expect mirror.position() == -driver.position() and mirror.rpm() < 0.0
  }
}

test "a wheel that's left to run down makes no stroke, and stops" {
  var wheel = Simulator(settings, Machine { friction: 0.5, chatter: 0.4, seed: each(1, 2) })
  var driver = Driver(settings, 0, 0b00)
  _ = strokes_during(steady, edit wheel, edit driver)
  _ = strokes_during(Effort { torque: 0.0, drive: 0s, recovery: 8s }, edit wheel, edit driver)
  expect wheel.rpm() == 0.0 and driver.stroke_count() == 1
  expect driver.mode() == :stopped and driver.rpm() == 0.0 and driver.smoothed_rpm() == 0.0
}

test "a driver that starts on a spinning wheel makes up no stroke" {
  var wheel = Simulator(settings)
  for _ in 0..each(1, 5) {
    wheel.row(sprint, _ => {})
  }

  for _ in 0..20 {
    var driver: Driver? = none
    wheel.coast(110ms, batch => {
      if driver is none { driver = Driver(settings, batch.stamps[0], batch.lines[0]) }
      edit started = driver else panic("it has just been made")
      for i, stamp in batch.stamps { _ = started.push(stamp, batch.lines[i]) }
    })

    // The silence that follows would end any drive that had begun.
    edit started = driver else panic("there were samples")
    expect started.mode() == :counting
    for i in 1..20 { _ = started.push(u32(i * 60_000 % 65_536), 0b00) }
    expect started.mode() == :stopped and started.stroke_count() == 0
  }
}

type Torque = Int where 1 <= it <= 25
type DriveTenths = Int where 4 <= it <= 15
type RecoveryTenths = Int where 6 <= it <= 20
type Pulls = List<(Torque, DriveTenths, RecoveryTenths)> where it.size <= 5

test "any pull that clearly speeds the wheel up is one stroke" (pulls: Pulls, seed: Int) {
  set_time_limit(120s)
  hardware = Settings { ..settings, timer_hertz: if seed % 2 == 0 { 1_000_000 } else { 32_768 } }
  var wheel = Simulator(hardware, Machine { seed }), driver = Driver(hardware, 0, 0b00)
  for (torque, drive, recovery) in pulls {
    effort = Effort { torque: F64(torque), drive: drive * 100ms, recovery: recovery * 100ms }
    var strokes = 0, lowest = wheel.rpm(), rise = 0.0
    wheel.row(effort, batch => {
      driver.feed(batch.stamps, batch.lines, (_, report) => {
        if report.stroke is not none { strokes += 1 }
      })

      rpm = batch.rpms[0]
      (lowest, rise) = (min(lowest, rpm), max(rise, rpm - lowest))
    })

    // A pull that barely beats the drag may or may not clear the swing.
    expect strokes <= 1
    if rise > max(20.0, wheel.rpm() * 0.02) { expect strokes == 1 }
    if rise == 0.0 { expect strokes == 0 }
  }
}

// How hard a pull is. The torque doubles in every four steps, from one that can't turn the wheel.
type Strength = Int where 0 <= it <= 40
type MixedPulls = List<(Strength, DriveTenths, RecoveryTenths)> where it.size <= 5

// The most that the wheel has sped up by.
type Rise { lowest: F64, rpm: F64 = 0.0 }

fn Rise.add(edit self, rpm: F64) {
  (@lowest, @rpm) = (min(@lowest, rpm), max(@rpm, rpm - @lowest))
}

test "every stroke lies within one pull, and a light pull is none" (pulls: MixedPulls, seed: Int) {
  set_time_limit(120s)
  check_strokes(pulls, seed)
}

// Only pulls as light and as close as these can be joined, and few of the rows above have them.
test "nudges that may be joined make no stroke unless they add up to one" (seed: Int) {
  set_time_limit(120s)
  var rng = random.new(seed)
  nudges = List.filled_by(5, _ => {
    (
      Strength(rng.between(4, 16)),
      DriveTenths(rng.between(4, 8)),
      RecoveryTenths(rng.between(6, 9)),
    )
  })

  check_strokes(nudges, seed)
}

fn check_strokes(pulls: MixedPulls, seed: Int) {
  hardware = Settings { ..settings, timer_hertz: if seed % 2 == 0 { 1_000_000 } else { 32_768 } }
  var wheel = Simulator(hardware, Machine { seed }), driver = Driver(hardware, 0, 0b00)
  var read_at = List<Duration>()  // When each speed was read since the wheel last stopped.
  var earliest = 0s, last_recovery = 0s
  var joined = Rise { lowest: 0.0 }  // Over the pulls that may be joined, and made no stroke yet.
  for (strength, drive, recovery) in pulls {
    torque = 0.02 * (2.0).pow(F64(strength) / 4.0)
    effort = Effort { torque, drive: drive * 100ms, recovery: recovery * 100ms }
    began_at = driver.elapsed()

    // It takes a plateau and up to three cycles to show that the last pull has ended. If there was
    // time, the catch may be one reading before the last, or a little earlier through noise.
    cycles_per_second = wheel.rpm() / 60.0 * F64(hardware.counts_per_turn / 4)
    is_apart = read_at.is_empty()
      or (last_recovery - hardware.plateau).float_seconds() * cycles_per_second >= 3.0
    if is_apart {
      earliest = min(began_at - 200ms, read_at.last_items(2).first() else began_at)
      joined = Rise { lowest: wheel.rpm() }
    }

    last_recovery = effort.recovery

    var strokes = List<Stroke>(), rise = Rise { lowest: wheel.rpm() }
    wheel.row(effort, batch => {
      driver.feed(batch.stamps, batch.lines, (_, report) => {
        reading = report.reading else return
        if reading.mode == :stopped { read_at.clear() } else { read_at.push(reading.at) }
        if report.stroke is some(stroke) { strokes.push(stroke) }
      })

      rise.add(batch.rpms[0])
      joined.add(batch.rpms[0])
    })

    if joined.rpm < 9.0 { expect strokes == [] }
    if rise.rpm > max(20.0, wheel.rpm() * 0.02) { expect strokes.size == 1 }
    if not strokes.is_empty() { joined = Rise { lowest: wheel.rpm() } }

    // Smoothing makes the highest speed a little late.
    for stroke in strokes {
      expect stroke.catch_at >= earliest
      expect stroke.catch_at + stroke.drive <= began_at + effort.drive + 250ms
    }
  }
}
