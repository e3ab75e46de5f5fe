# flywheel

A driver for the quadrature encoder on a rowing machine's flywheel, as a Stet package. Give it
timestamped samples of the encoder's two lines. It keeps the wheel's position, flags illegal steps,
estimates the speed and measures each stroke. A simulated flywheel comes with it.

## Using it
Add it with `stet add PATH/TO/THIS/FOLDER rowing/flywheel`.

```stet
import rowing/flywheel { Driver, Settings }
import rowing/flywheel/simulator { Simulator, steady }

fn main() {
  settings = Settings { counts_per_turn: 256, timer_hertz: 1_000_000, timer_bits: 16 }
  var wheel = Simulator(settings)
  var driver = Driver(settings, 0, 0b00)  // The first sample's stamp and lines.

  for _ in 0..3 {
    wheel.row(steady, batch => {
      driver.feed(batch.stamps, batch.lines, (_, report) => {
        if report.step == :illegal { Console.print("a state went unsampled") }
        if report.stroke is some(stroke) {
          Console.print("stroke {stroke.number} reached {stroke.peak_rpm.to_fixed(0)} rpm")
        }
      })
    })
  }
}
```

A sample is the timer's count, and the lines with A in bit 1 and B in bit 0 (`lines_of(a, b)`).
Forward is 00, 10, 11, 01. Sample at least once for each count at top speed, and more often than the
timer wraps, even while the wheel is still.

| Call | What it does |
|-|-|
| `push(stamp, lines)` | Takes one sample. Its report has the step (forward, back, still or illegal), and sometimes a speed reading and a finished stroke. |
| `feed(stamps, lines, receive)` | Takes a buffer, and passes on the reports that have an illegal step or a reading. |
| `position()`, `illegal_steps()`, `stroke_count()`, `elapsed()` | The totals so far. |
| `rpm()`, `smoothed_rpm()`, `mode()` | The latest speed, and whether the driver is timing, counting or stopped. |

By default it times each gap between edges until the wheel reaches 140 rpm, and then counts edges
over windows of 10 ms until it's down to 90 rpm. Smoothing takes 40 ms, half a second of silence
means stopped, and a stroke is a rise of more than 10 rpm and 1%. settings.stet describes each
setting, and strokes.stet what's measured of a stroke.

## Demos
    stet build demo/main.stet -o tmp/demo && tmp/demo   # a monitor's view of fourteen strokes
    stet build demo/hour.stet -o tmp/hour && tmp/hour   # an hour's rowing, checked as it goes

On one core of a Xeon, the hour's hundred million samples take 0.4 s and under 1 MB. The driver's
share is 0.1 s by `feed`, or 0.5 s by `push`.

## What's proved
Of `push`, for any run of samples:
- The position is exact, and no step is illegal, if the encoder moves by at most one count between
  samples. It may go back and forth in any way, so that includes chatter.
- A sample is reported as illegal exactly when both lines changed, and then the count doesn't move.
- The driver keeps true time through any number of wraps, and no report depends on the timer's width
  or on when it wraps, if samples are less than one of its periods apart.

Of its parts:
- The speedometer goes from timing to counting only at the upper threshold, and back only at the
  lower one.
- A step that reverses the last one, or is illegal, gives no new speed and doesn't put off a stop.
  Silence, and nothing else, stops the wheel, and its speed is then zero.
- The stroke detector gives a stroke exactly when a drive ends, and numbers them in order.

Making a driver and pushing a sample never use the heap, and nor does the skimming that `feed` adds.
The driver can panic only on settings that break their rules, on buffers of unequal size, if a
64-bit total overflows, or on one index in `feed` that's checked as it runs.

## What's only tested
- That `feed`, which skims 64 samples at a time, gives the same reports and state as `push`.
- The speeds themselves, against a plain model, steady wheels and the simulator. With the defaults
  and a sample every 36 us, a steady wheel reads within 2.2% by timing and 0.36% by counting.
- That a wheel which hovers at a threshold doesn't dither.
- Smoothing, and that the detector's drives are the rower's real strokes, with none while coasting.
- The simulator's physics.
