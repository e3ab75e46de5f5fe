import ./tests/encoder { lines_for }

fn settings_for(timer_bits: TimerBits) -> Settings {
  Settings { counts_per_turn: 256, timer_hertz: 1_000_000, timer_bits }
}

// Samples a wheel every 36 us for 0.6 s, and returns the readings. Its speed is given by the time.
fn readings_of(timer_bits: TimerBits, start: Int, count_at: fn(F64) -> F64) -> List<Reading> {
  period = 1 << timer_bits
  var driver = Driver(settings_for(timer_bits), u32(start % period), 0b00)
  var readings = List<Reading>()
  for micros in 36..600_000 by 36 {
    count = count_at(F64(micros) / 1e6).floor().to_int() else panic("the count is finite")
    report = driver.push(u32((start + micros) % period), lines_for(count))
    expect driver.position() == count and driver.elapsed() == micros * 1us
    if report.reading is some(reading) { readings.push(reading) }
  }

  readings
}

fn counts_per_second(rpm: F64) -> F64 { rpm * 256.0 / 60.0 }

test lines_of {
  false, false => 0b00
  true, false  => 0b10
  true, true   => 0b11
  false, true  => 0b01
}

test "a steady wheel reads true, from a crawl to a sprint and either way round" {
  rpm = each(6.0, 33.3, 91.0, 131.0, 150.0, 777.0, 2200.0, 6400.0) * each(1.0, -1.0)
  readings = readings_of(32, 0, seconds => 0.5 + seconds * counts_per_second(rpm))
  expect readings.size >= 3
  for reading in readings {
    expect reading.mode == if rpm.abs() < 140.0 { :timing } else { :counting }

    // The error is at most one sample in the shortest cycle that's timed, or in a window.
    expect (reading.rpm / rpm - 1.0).abs() <= if reading.mode == :timing { 0.0054 } else { 0.0036 }
  }

  last = readings.last() else panic("there are readings")
  expect (last.smoothed_rpm / rpm - 1.0).abs() <= 0.001
}

test "a wheel that hovers at a threshold doesn't dither" {
  rpm = each(140.0, 90.0)

  // It wobbles by 5% either way, 25 times a second.
  readings = readings_of(32, 0, seconds => {
    0.5 + (seconds + 0.05 * (seconds * 157.0).sin() / 157.0) * counts_per_second(rpm)
  })

  expect readings.any(reading => reading.rpm < rpm) and readings.any(reading => reading.rpm > rpm)
  expect readings.chunks_by(reading => reading.mode).size <= 2
}

test "wraparound changes no reading, even if a gap lasts for many periods" {
  rpm = each(6.0, 1500.0)
  bits = each(6, 16, 24, 32)
  start = (1 << bits) - each(1, 50) + (1 << 32) - each(0, 100_000)
  wheel = counts_per_second(rpm)
  expect readings_of(bits, start, seconds => seconds * wheel)
    == readings_of(32, 0, seconds => seconds * wheel)
}

test "an illegal step is reported, and moves nothing" {
  var driver = Driver(settings_for(32), 0, 0b10)
  expect driver.push(36, 0b01) == Report { step: :illegal }
  expect driver.position() == 0 and driver.illegal_steps() == 1
  expect driver.rpm() == 0.0 and driver.mode() == :stopped
}

test "feeding a buffer reports only its illegal steps and readings" {
  var driver = Driver(settings_for(32), 0, 0b00), news = List<(Size, Step, F64?)>()
  stamps = List.filled_by(10, i => u32(i * 15_625))
  driver.feed(stamps, [0, 1, 2, 3, 4, 5, 6, 6, 8, 9].map(lines_for), (at, report) => {
    news.push((at, report.step, report.reading?.rpm))
  })

  expect news == [(6, :forward, 15.0), (8, :illegal, none)]
  expect driver.position() == 7
}

data Refused {}

test "a failure of the receiver leaves the later samples untaken" {
  var driver = Driver(settings_for(32), 0, 0b00)
  expect driver.feed([1, 2, 3], [0b10, 0b01, 0b00], (_, _) => fail Refused {}) fails Refused {}
  expect driver.position() == 1 and driver.elapsed() == 2us
}

// The claims would still hold if every block were left to `push`, and only the speed would suffer.
test "a spinning wheel's blocks are taken whole, with or without a reading" {
  var driver = Driver(settings_for(16), 0, 0b00), skimmed = 0, readings = 0
  for i in 1..64 { _ = driver.push(u32(i * 36), lines_for(i / 5)) }
  for start in 64..6400 by 64 {
    stamps = List.filled_by(64, i => u32((start + i) * 36 % 65_536))
    lines = List.filled_by(64, i => lines_for((start + i) / 5))
    var journal: ProofOnly<Journal> = proof_only(Journal { run: driver.run_over(stamps, lines) })
    if driver.skim<64>(stamps, lines, edit journal) {
      skimmed += 1
    } else {
      expect driver.feed_long(stamps, lines, 0, edit journal, (_, _) => readings += 1) == 64
    }
  }

  // A reading comes every 280 samples.
  expect readings == 22 and skimmed == 99 - 22
}
