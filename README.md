# flywheel

A driver for the quadrature encoder on a rowing machine's flywheel, as a Stet package. Give it
timestamped samples of the encoder's two lines. It keeps the wheel's position, flags illegal steps,
estimates the speed and measures each stroke. A simulated flywheel comes with it.

## Using it
Add it with `stet add PATH/TO/THIS/FOLDER rowing/flywheel`.

```stet
import rowing/flywheel { Driver, Settings }
import rowing/flywheel/simulator { Simulator, steady }

fn main() {
  settings = Settings { counts_per_turn: 256, timer_hertz: 1_000_000, timer_bits: 16 }
  var wheel = Simulator(settings)
  var driver = Driver(settings, 0, 0b00)  // The first sample's stamp and lines.

  for _ in 0..3 {
    wheel.row(steady, batch => {
      driver.feed(batch.stamps, batch.lines, (_, report) => {
        if report.step == :illegal { Console.print("a state went unsampled") }
        if report.stroke is some(stroke) {
          Console.print("stroke {stroke.number} reached {stroke.peak_rpm.to_fixed(0)} rpm")
        }
      })
    })
  }
}
```

A sample is the timer's count, and the lines with A in bit 1 and B in bit 0 (`lines_of(a, b)`).
Forward is 00, 10, 11, 01. Sample at least once for each count at top speed, and more often than the
timer wraps, even while the wheel is still.

| Call | What it does |
|-|-|
| `push(stamp, lines)` | Takes one sample. Its report has the step (forward, back, still or illegal), and sometimes a speed reading and a finished stroke. |
| `feed(stamps, lines, receive)` | Takes a buffer, and passes on the reports that have an illegal step or a reading. |
| `position()`, `illegal_steps()`, `stroke_count()`, `elapsed()` | The totals so far. |
| `rpm()`, `smoothed_rpm()`, `mode()` | The latest speed, and whether the driver is timing, counting or stopped. |

By default it times each gap between edges until the wheel reaches 140 rpm, and then counts edges
over windows of 10 ms until it's down to 90 rpm. Smoothing takes 40 ms, half a second of silence
means stopped, and a stroke is a rise of more than 10 rpm and 1%. settings.stet describes each
setting, and strokes.stet what's measured of a stroke.

Those defaults suit about 256 counts to a turn, with both the sampling and the timer at 25 kHz or
faster. With a millisecond timer, lengthen `window` and `smoothing`, or noise can pass for strokes.
With only a few counts to a turn, a light first pull from rest can be missed.

## Demos
    stet build demo/main.stet -o tmp/demo && tmp/demo   # a monitor's view of fourteen strokes
    stet build demo/hour.stet -o tmp/hour && tmp/hour   # an hour's rowing, checked as it goes

On one core of a Xeon, the hour's hundred million samples take about 0.1 s and under 1 MB.

## Speed
    stet build bench/load.stet -o tmp/load && tmp/load 1024   # or 32, 1, or 0 for no driver

That rows for twenty hours, which is two thousand million samples. On the same core, with AVX-512:

| Samples are given | In all | The driver's share |
|-|-|-|
| by `feed`, 1,024 at a time | 2.1 s | 0.7 s |
| by `feed`, 32 at a time | 2.6 s | 1.1 s |
| by `push` | 5.8 s | 4.4 s |

Only a few samples reach the speedometer, and watch.stet picks those out. `feed` takes blocks of 64
or 32 samples with vector instructions, so a buffer's size is best as a multiple of 32. It goes at
about `push`'s pace in a block that has an illegal step, or whose samples are too far apart for the
block to be sure to fit in one period of the timer. A signal that's mostly illegal steps takes about
six times as long as that.

## What's proved
model.stet describes a driver that takes every sample in full, by the caller's settings. `push` is
proved to give the model's report and end in its state. So is `feed`, however the samples are cut
into buffers or mixed with pushes. Its receiver is told of each illegal step and each reading, once
and in order, and if it fails, no later sample is taken. So the watch and the blocks change no
answer, and all of the following holds of both calls (laws.stet, speed_laws.stet and the claims on
`push`). A *new edge* is a step in the same direction as the last one that moved.

- **Position.** It's exact, and no step is illegal, if the encoder moves by at most one count
  between samples. It may go back and forth in any way, so that includes chatter.
- **Illegal steps.** A sample is reported as illegal exactly when both lines changed, and then the
  count doesn't move.
- **Wraparound.** The driver keeps true time through any number of wraps, and no report depends on
  the timer's width or on when it wraps, if samples are less than one of its periods apart.
- **A turning wheel is read.** If two new edges are a `window` apart, a speed is reported by the
  next new edge after them, unless a stop or an illegal step comes between.
- **The speed.** If no state has gone unsampled, it's the counts between two edges that the wheel
  really crossed, over the time between the samples that saw them. It's finite, and has that
  movement's sign. A counted one covers at least a `window`. A reading has its own sample's time.
- **Chatter isn't speed.** Only a new edge gives a speed or puts off a stop.
- **Stopping.** `stop_after` without a new edge stops the wheel, and nothing else does. That's
  reported once, and both speeds are zero for as long as it's stopped.
- **The thresholds.** Counting begins only at a new edge that reaches the upper one, and gives way
  to timing exactly when a reading is down to the lower one.
- **Smoothing never overshoots.** Each smoothed speed is between the last one and the new speed,
  give or take 1e-14 of their sizes for rounding, at any speed up to 1e50 rpm.
- **Strokes.** They're numbered in order, and counted exactly when they're reported. From the start
  or from the last stroke, there's no other until the smoothed speed has risen by a swing.
  If two readings are a `plateau` apart, and the smoothed speed gets no higher than the first's in
  that time, no later stroke began before them.

Making a driver, pushing, and a whole row by the simulator and `feed` never use the heap or loop
forever, unless the receiver does. The driver can panic only on settings or lines that break their
rules, on buffers of unequal size, or if a 64-bit total overflows. Those are checked as it runs.

### Where the proofs stop
- They're about calls that return or fail, and the laws about a stop, a turning wheel and a
  reading's time are about the first 2^63 ticks.
- What `feed` tells its receiver is proved of a record that only proofs keep. `tell`, in
  feeding.stet, writes that record and makes the call, and that no other code calls the receiver is
  only tested. `feed` is proved with this package's receivers, one of which fails.
- A sample sees an edge a little late, so the speed isn't quite the wheel's. No claim bounds that
  error, or says how far the smoothed speed lags.
- The strokes are proved to be the model's. No claim says that those are the rower's.

## What's only tested
- How close the speeds are, on steady wheels and the simulator. With the defaults and a sample every
  36 us, a steady wheel reads within 2.2% by timing and 0.36% by counting.
- That a wheel which hovers at a threshold doesn't dither, which depends on that error.
- That each real pull is one stroke, which lies within that pull, with the lines wired either way
  round, and that a coasting wheel's noise is too small to make one.
- That bad settings, bad lines and buffers of unequal size are refused.
- That an hour passes in seconds, that five hours need no more memory than one, and that `feed`
  takes an ordinary block whole.
- That the built vector code, with and without AVX-512, gives the untuned driver's readings. Tests
  also compare `push` and `feed` with a plain driver that shares no code with them or the model.
- The simulator's physics, and that its samples are those of a plain simulator.
- That a program which imports the package passes `stet prove`. Run slow/importer.sh for that, since
  `stet test` doesn't. Such a program proves `feed`'s conditions again, so its first proof is slow.
