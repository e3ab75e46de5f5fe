// What a driver has to be told about its hardware, and what can be tuned.

import ./timer { Hertz, TimerBits }

// The tuning's defaults suit an air rower with a coarse or a fine encoder, and any timer of 1 kHz
// or faster. README.md says how often to sample, and gives the limits on each kind of hardware.
pub data Settings {
  // Every edge of either line is a count, so this is four times the lines on the encoder's disc.
  counts_per_turn: Int where it >= 1,
  timer_hertz: Hertz,
  timer_bits: TimerBits,

  // How often the lines are sampled. A gap of more than twice this, rounded up to a tick, is a
  // lapse. If it isn't given, no gap is, and a sample is taken to see an edge up to 40 us late.
  sample_period: Duration? = none,

  // The driver starts counting at the first speed, and goes back to timing at the second.
  count_from_rpm: F64 = 140.0,
  time_from_rpm: F64 = 90.0,

  // While it's counting, a reading covers at least this long. Any reading covers 200 ticks too.
  window: Duration = 10ms,

  // A wheel that reaches no new edge for this long has stopped.
  stop_after: Duration = 500ms,

  // The time constant of the smoothed speed. 0s turns smoothing off.
  smoothing: Duration = 40ms,

  // A drive begins when the smoothed speed has risen by more than a swing, which is the larger of
  // these two. It ends when that has fallen by a swing, or has set no new peak for a plateau. A
  // plateau ends a smaller rise too, which is then no part of any stroke. A rise or a fall only
  // counts if it's more than chatter and the sampling could account for.
  //
  // A hard drive also ends when it levels off. That compares the halves of the last 4/3 of a
  // plateau: the later one was once two swings faster, and now isn't half a swing faster.
  swing_rpm: F64 = 10.0,
  swing_fraction: F64 = 0.01,
  plateau: Duration = 300ms,
}
  where 0.0 < time_from_rpm < count_from_rpm,
    "time_from_rpm has to be between 0 and count_from_rpm",
    window > 0s and stop_after > 0s and plateau > 0s, "a time limit has to be positive",
    sample_period is none or (sample_period is some(period) and period > 0s),
    "a sample period has to be positive",
    smoothing >= 0s, "smoothing can't be negative",
    swing_rpm >= 0.0 and swing_fraction >= 0.0, "a swing can't be negative"
