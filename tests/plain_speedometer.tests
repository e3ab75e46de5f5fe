// Compares the driver's speeds with a plain speedometer's. That knows the wheel's true time and
// count, keeps a list of the edges that it has crossed, and shares no code with the driver.

import flywheel { Driver, Lines, Mode, Settings }

import ./encoder { lines_for }

// With a tick of 20 us and 60 counts to a turn, a count in each tick is 50,000 rpm.
const settings = Settings {
  counts_per_turn: 60,
  timer_hertz: 50_000,
  timer_bits: 10,
  count_from_rpm: 500.0,
  time_from_rpm: 250.0,
  window: 6ms,
  stop_after: 20ms,
}

// An edge's number is the count just above it.
data Crossing { edge: Int, time: Int, follows_illegal: Bool }

type PlainSpeedometer {
  position: Int = 0,
  last_crossed: Int? = none,
  saw_illegal: Bool = false,
  mode: Mode = :stopped,

  // The new edges since the last reading's, which is the first.
  crossings: List<Crossing> = [],
}

// Returns a reading's speed and mode.
fn PlainSpeedometer.sample(edit self, time: Int, moved: Int) -> (F64, Mode)? {
  var reading: (F64, Mode)? = none
  if @crossings.last() is some(last) and time - last.time >= 1000 {
    if @mode != :stopped { reading = (0.0, :stopped) }
    @mode = :stopped
    @crossings.clear()
  }

  if moved.abs() == 2 { @saw_illegal = true }
  if moved.abs() != 1 { return reading }

  edge = max(@position, @position + moved)
  is_new = @last_crossed is some(last) and last != edge
  (@position, @last_crossed) = (@position + moved, edge)
  if not is_new { return reading }

  is_measured = not @saw_illegal and not @crossings.is_empty()
  @crossings.push(Crossing { edge, time, follows_illegal: @saw_illegal })
  @saw_illegal = false
  if is_measured { @measure(moved) } else { reading }
}

fn PlainSpeedometer.measure(edit self, moved: Int) -> (F64, Mode)? {
  var counts = 0, ticks = 0
  for i in 1..@crossings.size {
    if @crossings[i].follows_illegal { continue }
    counts += @crossings[i].edge - @crossings[i - 1].edge
    ticks += @crossings[i].time - @crossings[i - 1].time
  }

  // It waits for a whole cycle, unless this edge has undone some of the movement.
  if counts % 4 != 0 and counts.abs() > (counts - moved).abs() { return none }
  if ticks < 200 { return none }
  rpm = 50_000.0 * F64(counts) / F64(ticks)
  if @mode == :counting {
    if ticks < 300 { return none }
    if counts.abs() * 200 <= ticks { @mode = :timing }
    @crossings.remove_range(0, @crossings.size - 1)
    return (rpm, :counting)
  }

  if counts.abs() * 100 >= ticks {
    @mode = :counting
    return none
  }

  @mode = :timing
  @crossings.remove_range(0, @crossings.size - 1)
  (rpm, :timing)
}

type Moved = Int where -2 <= it <= 2
type Gap = Int where 0 <= it <= 21  // in ms, but the longest is a tick short of the timer's period
type Repeats = Int where 1 <= it <= 8

test "the driver agrees with a plain speedometer" (start: u32, runs: List<(Moved, Gap, Repeats)>) {
  var driver = Driver(settings, start % 1024, 0b00), plain = PlainSpeedometer {}
  var time = 0, count = 0
  for (moved, gap, repeats) in runs {
    for _ in 0..repeats {
      (time, count) = (time + min(gap * 50, 1023), count + moved)
      report = driver.push(u32((start + time) % 1024), lines_for(count))
      expect report.reading.map(reading => (reading.rpm, reading.mode)) == plain.sample(time, moved)
      expect (report.step == :illegal) == (moved.abs() == 2)
      expect driver.position() == plain.position and driver.mode() == plain.mode
      expect driver.elapsed() == time * 20us and driver.smoothed_rpm().is_finite()
    }
  }
}
