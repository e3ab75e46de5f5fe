// Which pulls on the simulator make a stroke, and what's measured of them.

import random

import flywheel { Driver, Settings, Stroke }
import flywheel/simulator { Effort, Machine, Simulator, gentle, sprint, steady }

import ./encoder { swapped }
import ./rig {
  Rig, coasting, hardware, is_within, slow_timer, slow_timer_64_counts, usual, without_period,
}

// What came of one pull. The speeds are the wheel's, from just before it.
data Pull { strokes: List<Stroke>, rpms: List<F64> }

fn Rig.pull(edit self, effort: Effort) -> Pull {
  (strokes, batches, rpm) = (@strokes.size, @rpms.size, @wheel.rpm())
  @row(effort)
  Pull { strokes: copy @strokes[strokes..], rpms: [rpm] + @rpms[batches..] }
}

// The most that any of these speeds is above an earlier one.
fn greatest_rise(rpms: [F64]) -> F64 {
  var lowest = rpms[0], rise = 0.0
  for rpm in rpms { (lowest, rise) = (min(lowest, rpm), max(rise, rpm - lowest)) }
  rise
}

// Its driver isn't told the sample period, and is given the samples by `push` too.
fn pushed_rig(machine: Machine = Machine {}) -> Rig {
  Rig { ..Rig(without_period(usual), machine), compares_calls: true }
}

test "every stroke is measured once, before the next begins" {
  var rig = pushed_rig()
  for i, effort in [gentle, gentle, gentle, steady, sprint, sprint, sprint, steady, steady] {
    (began_at, began_rpm) = (rig.monitor.driver.elapsed(), rig.wheel.rpm())
    strokes = rig.pull(effort).strokes
    expect strokes.size == 1
    stroke = strokes[0]
    expect stroke.number == i + 1 and rig.monitor.driver.stroke_count() == i + 1

    if i == 0 {
      // From rest, the first reading comes at the sixth edge, which this pull reaches at 0.45 s.
      expect 445ms <= stroke.catch_at <= 455ms and stroke.catch_rpm < 6.5
    } else {
      expect began_at <= stroke.catch_at <= began_at + 200ms
      expect (stroke.catch_rpm - began_rpm).abs() <= 3.0 + began_rpm * 0.02
    }

    // The wheel speeds up only while the pull is stronger than the drag.
    expect effort.drive * 7 / 10 <= stroke.drive <= effort.drive + 100ms
    expect stroke.peak_rpm > rig.wheel.rpm()
  }
}

test "a nudge that's too light to be a stroke isn't part of the next one" {
  var rig = pushed_rig()
  nudge = Effort { torque: 0.2, drive: 0.8s, recovery: 2s }  // It gains 8 rpm, and keeps 4.
  expect rig.pull(nudge).strokes == []

  began_at = rig.monitor.driver.elapsed()
  strokes = rig.pull(steady).strokes
  expect strokes.size == 1

  // The lowest reading may be the last before the pull, and at 4 rpm they're 234 ms apart.
  expect began_at - 235ms <= strokes[0].catch_at <= began_at + 200ms
  expect strokes[0].catch_at + strokes[0].drive <= began_at + steady.drive + 100ms
}

test "pulls that are each too light to be a stroke don't add up to one" {
  var rig = pushed_rig()
  light = Effort { torque: 0.12, drive: 1.5s, recovery: 1.5s }  // It gains 8 rpm, and keeps 5.
  for _ in 0..4 { expect rig.pull(light).strokes == [] }
  expect rig.wheel.rpm() > 20.0
}

test "with the lines wired the other way round, each pull is the same stroke" {
  size = each(1, 1024)  // `feed` pushes a buffer of one sample.
  settings = without_period(usual)
  var wheel = Simulator(settings), driver = Driver(settings, 0, 0b00), mirror = copy driver
  for effort in [gentle, gentle, steady, sprint, sprint, coasting(3s), steady] {
    var strokes = List<Stroke>(), mirrored = List<Stroke>()
    wheel.row(effort, batch => {
      driver.feed(batch.stamps, batch.lines, (_, report) => {
        if report.stroke is some(stroke) { strokes.push(stroke) }
      })

      lines = batch.lines.map(swapped)
      for start in 0..lines.size by size {
        end = min(start + size, lines.size)
        mirror.feed(batch.stamps[start..end], lines[start..end], (_, report) => {
          if report.stroke is some(stroke) { mirrored.push(stroke) }
        })
      }

      expect mirror.rpm() == -driver.rpm() and mirror.smoothed_rpm() == -driver.smoothed_rpm()
    })

    expect mirrored.size == Int(effort.torque > 0.0) and mirrored == strokes
    expect mirrored.all(stroke => stroke.drive_counts > 0 and stroke.peak_rpm > wheel.rpm())
    expect mirror.position() == -driver.position() and mirror.rpm() < 0.0
  }
}

test "a wheel that's left to run down makes no stroke, and stops" {
  var rig = pushed_rig(Machine { friction: 0.5, chatter: 0.4, seed: each(1, 2) })
  rig.row(steady)
  rig.coast(8s)
  driver = rig.monitor.driver
  expect rig.wheel.rpm() == 0.0 and driver.stroke_count() == 1
  expect driver.mode() == :stopped and driver.rpm() == 0.0 and driver.smoothed_rpm() == 0.0
}

test "a driver that starts on a spinning wheel makes up no stroke" {
  settings = without_period(usual)
  var wheel = Simulator(settings)
  for _ in 0..each(1, 5) {
    wheel.row(sprint, _ => {})
  }

  for _ in 0..20 {
    var driver: Driver? = none
    wheel.coast(110ms, batch => {
      if driver is none { driver = Driver(settings, batch.stamps[0], batch.lines[0]) }
      edit started = driver else panic("it has just been made")
      for i, stamp in batch.stamps { _ = started.push(stamp, batch.lines[i]) }
    })

    // The silence that follows would end any drive that had begun.
    edit started = driver else panic("there were samples")
    expect started.mode() == :counting
    for i in 1..20 { _ = started.push(u32(i * 60_000 % 65_536), 0b00) }
    expect started.mode() == :stopped and started.stroke_count() == 0
  }
}

type Torque = Int where 1 <= it <= 25
type DriveTenths = Int where 4 <= it <= 15
type RecoveryTenths = Int where 6 <= it <= 20
type Pulls = List<(Torque, DriveTenths, RecoveryTenths)> where it.size <= 5

// The seed chooses the chatter, and a timer of 1 MHz or a watch crystal's.
fn seeded_rig(seed: Int) -> Rig {
  timer_hertz = if seed % 2 == 0 { 1_000_000 } else { 32_768 }
  Rig(Settings { ..without_period(usual), timer_hertz }, Machine { seed })
}

test "any pull that clearly speeds the wheel up is one stroke" (pulls: Pulls, seed: Int) {
  set_time_limit(120s)
  var rig = seeded_rig(seed)
  for (torque, drive, recovery) in pulls {
    pull =
      rig.pull(Effort { torque: F64(torque), drive: drive * 100ms, recovery: recovery * 100ms })
    rise = greatest_rise(pull.rpms)

    // A pull that barely beats the drag may or may not clear the swing.
    expect pull.strokes.size <= 1
    if rise > max(20.0, rig.wheel.rpm() * 0.02) { expect pull.strokes.size == 1 }
    if rise == 0.0 { expect pull.strokes == [] }
  }
}

// How hard a pull is. The torque doubles in every four steps, from one that can't turn the wheel.
type Strength = Int where 0 <= it <= 40
type MixedPulls = List<(Strength, DriveTenths, RecoveryTenths)> where it.size <= 5

test "every stroke lies within one pull, and a light pull is none" (pulls: MixedPulls, seed: Int) {
  set_time_limit(120s)
  check_strokes(pulls, seed)
}

// Only pulls as light and as close as these can be joined, and few of the rows above have them.
test "nudges that may be joined make no stroke unless they add up to one" (seed: Int) {
  set_time_limit(120s)
  var rng = random.new(seed)
  nudges = List.filled_by(5, _ => {
    (
      Strength(rng.between(4, 16)),
      DriveTenths(rng.between(4, 8)),
      RecoveryTenths(rng.between(6, 9)),
    )
  })

  check_strokes(nudges, seed)
}

fn check_strokes(pulls: MixedPulls, seed: Int) {
  var rig = seeded_rig(seed), earliest = 0s, last_recovery = 0s
  var joined = List<F64>()  // The speeds in the pulls that may be joined, and made no stroke yet.
  for (strength, drive, recovery) in pulls {
    torque = 0.02 * (2.0).pow(F64(strength) / 4.0)
    effort = Effort { torque, drive: drive * 100ms, recovery: recovery * 100ms }
    began_at = rig.monitor.driver.elapsed()
    last_stop = rig.readings.find_last_where(reading => reading.mode == :stopped) else -1
    since_stop = rig.readings[last_stop + 1..]

    // It takes a plateau and up to three cycles to show that the last pull has ended. If there was
    // time, the catch may be one reading before the last, or a little earlier through noise.
    cycles_per_second = rig.wheel.rpm() / 60.0 * F64(rig.settings.counts_per_turn / 4)
    is_apart = since_stop.is_empty()
      or (last_recovery - rig.settings.plateau).float_seconds() * cycles_per_second >= 3.0
    if is_apart {
      earliest = min(began_at - 200ms, since_stop.last_items(2).first()?.at else began_at)
      joined = [rig.wheel.rpm()]
    }

    last_recovery = effort.recovery

    pull = rig.pull(effort)
    joined.extend(pull.rpms[1..])
    if greatest_rise(joined) < 9.0 { expect pull.strokes == [] }
    if greatest_rise(pull.rpms) > max(20.0, rig.wheel.rpm() * 0.02) {
      expect pull.strokes.size == 1
    }

    if not pull.strokes.is_empty() { joined = [rig.wheel.rpm()] }

    // Smoothing makes the highest speed a little late.
    for stroke in pull.strokes {
      expect stroke.catch_at >= earliest
      expect stroke.catch_at + stroke.drive <= began_at + effort.drive + 250ms
    }
  }
}

test "each gentle pull from rest is a stroke, except the first on 12 counts" {
  settings = each(hardware)
  var rig = Rig(settings)
  strokes = List.filled_by(5, _ => rig.pull(gentle).strokes.size)
  expect strokes == [Int(settings.counts_per_turn > 12), 1, 1, 1, 1]
}

// At about 450 rpm, a gentle pull barely beats the drag. On a coarse encoder, it then shows little
// more than misplaced edges could.
test "a gentle pull that only just makes a swing is a stroke" (seed: Int) {
  set_time_limit(120s)
  var rng = random.new(seed)
  var rig = Rig(hardware[rng.below(hardware.size)])
  rig.row(Effort { torque: 17.0, drive: 0.55s, recovery: rng.between(2000, 3200) * 1ms })
  latest = rig.readings.size - 1
  rig.row(gentle)
  rise = greatest_rise(rig.readings[latest..].map(reading => reading.smoothed_rpm))
  expect 2.0 < rise < 20.0 and rig.monitor.driver.stroke_count() == 1 + Int(rise > 10.0)
}

// After the first hard pull from rest, the wheel hardly falls.
const racing = Effort { torque: 12.0, drive: 0.6s, recovery: 0.6s }

test "each pull of a racing start is a stroke" {
  (settings, effort) = each(
    (slow_timer_64_counts, racing),
    (slow_timer, Effort { torque: 8.5, drive: 0.6s, recovery: 0.75s }),
    (usual, Effort { torque: 8.5, drive: 0.6s, recovery: 0.35s }),
  )

  var rig = Rig(settings)
  rig.row(effort, 5)
  rig.coast(3s)
  expect rig.strokes.size == 5 and rig.strokes.all(stroke => stroke.drive <= 1.1s)
}

test "a pull that soon follows a finish has its own summary" {
  var rig = Rig(slow_timer_64_counts)
  rig.row(racing)
  _ = rig.finish()
  rig.row(racing)
  rig.coast(10s)
  expect rig.summaries.size == 2 and is_within(10.0, rig.monitor.totals().metres, 16.9)
}

// The pulls differ by up to half, so that each of them clearly beats the drag.
test "hard pulls are a stroke each, with recoveries as short as the README allows" (seed: Int) {
  set_time_limit(120s)
  var rng = random.new(seed)
  kind = rng.below(hardware.size)
  (shortest_drive, shortest_recovery) = [(200, 350), (300, 500), (300, 500), (500, 500)][kind]
  var rig = Rig(hardware[kind])
  lightest = 8.5 * (2.5).pow(rng.float().powi(2))
  for _ in 0..4 {
    rig.row(Effort {
      torque: lightest * (1.0 + rng.float().powi(2) / 2.0),
      drive: (shortest_drive + rng.below(1 << rng.below(11))) * 1ms,
      recovery: (shortest_recovery + rng.below(1 << rng.below(10))) * 1ms,
    })
  }

  rig.coast(1s)
  expect rig.strokes.size == 4
}

test "no pull is two strokes, however long or light it is" (seed: Int) {
  set_time_limit(120s)
  var rng = random.new(seed)
  var rig = Rig(hardware[rng.below(hardware.size)])
  for _ in 0..4 {
    before = rig.strokes.size
    torque = 0.2 * (100.0).pow(rng.float())
    rig.row(Effort { torque, drive: rng.between(200, 3000) * 1ms, recovery: 3s })
    expect rig.strokes.size <= before + 1
  }
}

test "a dead spot of under 0.1 s doesn't split a pull from rest" (seed: Int) {
  var rng = random.new(seed)
  var rig = Rig(hardware[rng.below(hardware.size)])
  (torque, drive) = (4.0 + rng.float() * 8.0, rng.between(300, 500) * 1ms)
  rig.row(Effort { torque, drive, recovery: rng.below(100) * 1ms }, 2)
  rig.coast(2s)
  expect rig.strokes.size == 1
}

test "a pull on a turning wheel is missed only if it's as light as the README says" (seed: Int) {
  set_time_limit(120s)
  var rng = random.new(seed)
  kind = rng.below(hardware.size)
  (least_rpm, least_share) = [(15.0, 0.015), (35.0, 0.035), (45.0, 0.045), (25.0, 0.025)][kind]
  var rig = Rig(hardware[kind])
  rig.row(Effort { torque: 2.0 * (15.0).pow(rng.float()), drive: 1.5s, recovery: 2s })
  rpm = rig.wheel.rpm()
  (torque, drive) = (0.2 * (50.0).pow(rng.float()), rng.between(400, 1500) * 1ms)
  rise = greatest_rise(rig.pull(Effort { torque, drive, recovery: 2s }).rpms)
  if rise > max(least_rpm, least_share * rpm) { expect rig.strokes.size == 2 }
}
