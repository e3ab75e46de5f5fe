// Measures the drag factor in one recovery.
//
// While the wheel coasts, 1/speed grows in a straight line. But the speed peaks before the pull is
// over, and is lowest after the next one has begun, so the ends of a recovery aren't coasting. A
// pull in between bends the line, even if it's too light for a stroke.

must only panic explicitly

import math { tau }

import ./figures { DragFactor }

pub const longest_recovery = 6s

// A single reading is too rough to show a bend, so they're joined into slices of this long or more.
const slice_time = 100ms

// That's all that can begin within the longest recovery.
const most_slices = 60
expect most_slices * slice_time == longest_recovery

const slowest_rpm = 300.0

// What's enough coasting. The straightness is the fitted line's r squared.
const fewest_slices = 5
const least_straightness = 0.999

// Its start is the time since the peak. It's sound if each of its readings is fast enough, and has
// no fault, which is an illegal step or a lapse.
type Slice { start: Duration = 0s, time: Duration = 0s, radians: F64 = 0.0, is_sound: Bool = true }

fn Slice.middle(self) -> Duration { @start + @time / 2 }

fn Slice.seconds_per_radian(self) -> F64 { @time.float_seconds() / @radians }

// What the wheel has done since its peak. Until the end is known, there's no telling which slices
// are near it, so they're all kept.
pub type Recovery {
  slices: [Slice; most_slices] = [Slice {}; most_slices],
  size: Int where 0 <= it <= most_slices = 0,
  open: Slice = Slice {},
}

pub fn Recovery.new() -> Recovery { Recovery {} }

pub fn Recovery.restart(edit self) { (@size, @open) = (0, Slice {}) }

// Takes what happened between the last reading and the next.
pub fn Recovery.add(edit self, time: Duration, radians: F64, faults: Int) {
  is_fast = radians / tau * 60.0 > slowest_rpm * time.float_seconds()
  if faults != 0 or not is_fast { @open.is_sound = false }
  @open.time += time
  @open.radians += radians
  if @open.time < slice_time { return }

  if @size == most_slices { panic("nothing is added to a recovery that's over") }
  @slices[@size] = @open
  @size += 1
  @open = Slice { start: @open.start + @open.time }
}

// The factor, given how long the recovery turned out to be, or none if that had too little
// coasting.
pub fn Recovery.drag_factor(self, length: Duration, inertia: F64) -> DragFactor? {
  coasting = longest_coasting(@slices[..@size], length)
  if coasting.size < fewest_slices { return none }
  line = fit(coasting)
  if line.straightness >= least_straightness {
    DragFactor.of(1e6 * inertia * line.slope)
  } else {
    none
  }
}

// The longest unbroken run of sound slices in the middle two thirds of a recovery.
fn longest_coasting(slices: [Slice], length: Duration) -> [Slice] {
  var from = 0, best_from = 0, best_to = 0
  for i, slice in slices {
    if not slice.is_sound or not (length / 6 <= slice.middle() <= length - length / 6) {
      from = i + 1
    } else if i + 1 - from > best_to - best_from {
      (best_from, best_to) = (from, i + 1)
    }
  }

  slices[best_from..best_to]
}

type Line { slope: F64, straightness: F64 }

// Fits 1/speed against time, by least squares.
fn fit(slices: [Slice]) -> Line {
  mean_x = slices.sum(slice => slice.middle().float_seconds()) / F64(slices.size)
  mean_y = slices.sum(slice => slice.seconds_per_radian()) / F64(slices.size)
  var xx = 0.0, xy = 0.0, yy = 0.0
  for slice in slices {
    (x, y) = (slice.middle().float_seconds() - mean_x, slice.seconds_per_radian() - mean_y)
    (xx, xy, yy) = (xx + x * x, xy + x * y, yy + y * y)
  }

  Line { slope: xy / xx, straightness: xy * xy / (xx * yy) }
}
