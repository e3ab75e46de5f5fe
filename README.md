# flywheel

A driver for the quadrature encoder on a rowing machine's flywheel, as a Stet package. Give it
timestamped samples of the encoder's two lines. It keeps the wheel's position, flags illegal steps,
estimates the speed and measures each stroke. A simulated flywheel comes with it.

## Using it
Add it with `stet add PATH/TO/THIS/FOLDER rowing/flywheel`.

```stet
import rowing/flywheel { Driver, Settings }
import rowing/flywheel/simulator { Simulator, steady }

fn main() {
  settings = Settings { counts_per_turn: 256, timer_hertz: 1_000_000, timer_bits: 16 }
  var wheel = Simulator(settings)
  var driver = Driver(settings, 0, 0b00)  // The first sample's stamp and lines.

  for _ in 0..3 {
    wheel.row(steady, batch => {
      driver.feed(batch.stamps, batch.lines, (_, report) => {
        if report.step == :illegal { Console.print("a state went unsampled") }
        if report.stroke is some(stroke) {
          Console.print("stroke {stroke.number} reached {stroke.peak_rpm.to_fixed(0)} rpm")
        }
      })
    })
  }
}
```

A sample is the timer's count, and the lines with A in bit 1 and B in bit 0 (`lines_of(a, b)`).
Forward is 00, 10, 11, 01. Sample at least once for each count at top speed, and more often than the
timer wraps, even while the wheel is still.

| Call | What it does |
|-|-|
| `push(stamp, lines)` | Takes one sample. Its report has the step (forward, back, still or illegal), and sometimes a speed reading and a finished stroke. |
| `feed(stamps, lines, receive)` | Takes a buffer, and passes on the reports that have an illegal step or a reading. |
| `position()`, `illegal_steps()`, `stroke_count()`, `elapsed()` | The totals so far. |
| `rpm()`, `smoothed_rpm()`, `mode()` | The latest speed, and whether the driver is timing, counting or stopped. |

By default it times each gap between edges until the wheel reaches 140 rpm, and then counts edges
over windows of 10 ms until it's down to 90 rpm. Smoothing takes 40 ms, half a second of silence
means stopped, and a stroke is a rise of more than 10 rpm and 1%. settings.stet describes each
setting, and strokes.stet what's measured of a stroke.

## Demos
    stet build demo/main.stet -o tmp/demo && tmp/demo   # a monitor's view of fourteen strokes
    stet build demo/hour.stet -o tmp/hour && tmp/hour   # an hour's rowing, checked as it goes

On one core of a Xeon, the hour's hundred million samples take about 0.1 s and under 1 MB.

## Speed
    stet build bench/load.stet -o tmp/load && tmp/load 1024   # or 32, 1, or 0 for no driver

That rows for twenty hours, which is two thousand million samples. On the same core, with AVX-512:

| Samples are given | In all | The driver's share |
|-|-|-|
| by `feed`, 1,024 at a time | 2.1 s | 0.7 s |
| by `feed`, 32 at a time | 2.6 s | 1.1 s |
| by `push` | 5.8 s | 4.4 s |

Only a few samples reach the speedometer, and watch.stet picks those out. `feed` takes blocks of 64
or 32 samples with vector instructions, so a buffer's size is best as a multiple of 32. It goes at
about `push`'s pace in a block that has an illegal step, or whose samples are too far apart for the
block to be sure to fit in one period of the timer. A signal that's mostly illegal steps takes about
six times as long as that.

## What's proved
Of `push`, for any run of samples:
- The position is exact, and no step is illegal, if the encoder moves by at most one count between
  samples. It may go back and forth in any way, so that includes chatter.
- A sample is reported as illegal exactly when both lines changed, and then the count doesn't move.
- The driver keeps true time through any number of wraps, and no report depends on the timer's width
  or on when it wraps, if samples are less than one of its periods apart.
- A step that reverses the last one, or is illegal, gives no new speed and doesn't put off a stop.
  Silence, and nothing else, stops the wheel, and its speed is then zero.

Of its parts:
- The speedometer goes from timing to counting only at the upper threshold, and back only at the
  lower one.
- The stroke detector gives a stroke exactly when a drive ends, and numbers them in order.

Making a driver, pushing a sample and skimming a block with nothing due never use the heap. The
driver can panic only on settings that break their rules, on buffers of unequal size, if a 64-bit
total overflows, or on one check in `feed`, as it runs, that a block's samples are in order.

## What's only tested
- That `push` and `feed` give the same reports as a plain driver that takes every sample in full,
  and end in the same state as each other. That includes the watch picking out each edge that
  completes a reading, and telling the speedometer the right count of edges.
- The speeds themselves, against a plain model, steady wheels and the simulator. With the defaults
  and a sample every 36 us, a steady wheel reads within 2.2% by timing and 0.36% by counting.
- That a wheel which hovers at a threshold doesn't dither.
- Smoothing, and that the detector's drives are the rower's real strokes, with none while coasting.
- The simulator's physics, and that its samples are those of a plain simulator.
