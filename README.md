# flywheel

A driver for the quadrature encoder on a rowing machine's flywheel, as a Stet package. Give it
timestamped samples of the encoder's two lines. It keeps the wheel's position, flags illegal steps
and lapses, estimates the speed and measures each stroke. A monitor adds the rower's metres, pace,
watts, drag factor and splits. A simulated flywheel comes with it.

## Using it
Add it with `stet add PATH/TO/THIS/FOLDER rowing/flywheel`.

```stet
import rowing/flywheel { Driver, Settings }
import rowing/flywheel/simulator { Simulator, steady }

fn main() {
  settings = Settings {
    counts_per_turn: 256,
    timer_hertz: 1_000_000,
    timer_bits: 16,
    sample_period: 36us,
  }

  var wheel = Simulator(settings)
  var driver = Driver(settings, 0, 0b00)  // The first sample's stamp and lines.

  for _ in 0..3 {
    wheel.row(steady, batch => {
      driver.feed(batch.stamps, batch.lines, (_, report) => {
        if report.step == :illegal { Console.print("a state went unsampled") }
        if report.is_after_lapse { Console.print("some samples were lost") }
        if report.stroke is some(stroke) {
          Console.print("stroke {stroke.number} reached {stroke.peak_rpm.to_fixed(0)} rpm")
        }
      })
    })
  }
}
```

A sample is the timer's count, and the lines with A in bit 1 and B in bit 0 (`lines_of(a, b)`).
Forward is 00, 10, 11, 01.

**Sample at least twice for each count at top speed, at least every 2 ms, and more often than the
timer wraps,** even while the wheel is still. For a sprint's 2,000 rpm, that's every 58 us with 256
counts to a turn, and every 1.25 ms with 12. Give the period as `sample_period`. Without that, the
driver assumes 40 us, and slower sampling can make strokes unless it has three samples for each
count and no chatter.

| Call | What it does |
|-|-|
| `push(stamp, lines)` | Takes one sample. Its report has the step (forward, back, still or illegal), whether it `is_after_lapse`, and sometimes a speed reading and a finished stroke. |
| `feed(stamps, lines, receive)` | Takes a buffer, and passes on the reports that have an illegal step, a lapse or a reading. |
| `position()`, `illegal_steps()`, `lapses()`, `stroke_count()`, `elapsed()` | The totals so far. |
| `rpm()`, `smoothed_rpm()`, `mode()` | The latest speed, and whether the driver is timing, counting or stopped. |

By default it times each cycle of four counts until the wheel reaches 140 rpm, and then counts whole
cycles over windows of 10 ms until it's down to 90 rpm. Smoothing takes 40 ms, half a second of
silence means stopped, and a stroke is a rise of more than 10 rpm and 1%. settings.stet describes
each setting, and strokes.stet what's measured of a stroke.

Every speed covers at least 200 ticks of the timer, and whole cycles while the wheel turns one way
with no illegal step or lapse. So the defaults need no retuning for a line that's up to 0.3 of a
count early or late, or for any timer from 1 kHz up, given a sample every 36 us.

### Strokes and noise
On a coarse encoder, chatter or slow sampling moves a reading by far more than 10 rpm. So a rise
only makes a stroke if **no steady or slowing wheel could have given the same edges**, with each
seen up to 0.2 of a count early or late, and timed to within a sample and a tick. To tell, the
driver compares the last stretch of readings with the one before it, at every length up to 31
readings. A fall only ends a drive on the same terms. If the readings jump about by more than
10 rpm, a drive may also stall for three times its `plateau` of 0.3 s before it's over.

In a racing start, the wheel hardly slows between the pulls. So **a hard drive also ends when it
levels off**: the last 0.2 s was once over 20 rpm faster than the 0.2 s before, and now isn't 5 rpm
faster. Above 1,000 rpm, those are 2% and 0.5%. Limits, below, has the recovery that this needs.

### Lapses
Set `sample_period` to how often you sample, or to the longest that you mean to wait if that varies.
A *lapse* is a gap between two stamps of **more than twice that, rounded up to a whole tick**, as
when a buffer is lost. So even sampling is never one. Without the setting, no lapse is noticed.

A lapse is reported once, at the sample after it. It's left out of the speed, and no drag factor is
measured across it. But the position and the illegal steps only follow the lines, so the counts that
were missed stay missed, and add no metres. A lapse is also silence, so one that leaves the wheel
with no new edge for `stop_after` reads as a stop, and ends the stroke.

With a sample every 36 us, these can go unnoticed. If counts were missed, they read as a dip in
speed, which may make a stroke:
- With a 1 MHz timer, a gap of up to 72 us, which is one lost sample.
- With a 1 kHz timer, a gap of under 2 ms, which is up to 54 lost samples.
- A gap that's no more than that over a whole number of the timer's periods, which are 65.5 ms for
  16 bits at 1 MHz. Any lapse's whole periods are missing from the time too.

## The rower's figures
For these, use a `Monitor` in place of the driver. It has the same `push` and `feed`, and the
driver's other calls are on `monitor.driver`.

```stet
import rowing/flywheel { Settings }
import rowing/flywheel/monitor { Monitor, Setup }
import rowing/flywheel/simulator { Simulator, steady }

fn main() {
  settings = Settings {
    counts_per_turn: 256,
    timer_hertz: 1_000_000,
    timer_bits: 16,
    sample_period: 36us,
  }

  var wheel = Simulator(settings)
  var monitor = Monitor(settings, Setup { inertia: 0.1 }, 0, 0b00)

  for _ in 0..60 {
    wheel.row(steady, batch => {
      monitor.feed(batch.stamps, batch.lines, (_, update) => {
        if update.summary is some(summary) and summary.rowed.watts() is some(watts) {
          Console.print("stroke {summary.number} made {watts.to_fixed(0)} W")
        }

        for split in copy update.splits {
          Console.print("split {split.number} took {split.rowed.time.seconds()} s")
        }
      })
    })
  }

  if monitor.finish() is some(summary) {
    Console.print("finished stroke {summary.number} at {monitor.totals().metres.to_fixed(0)} m")
  }
}
```

| Name | What it is |
|-|-|
| `Setup` | The flywheel's `inertia` in kg m^2, a starting `drag_factor` (130) and a `split_length` (500 m). Each has to be positive and finite, and a split at least 100 m. Anything else panics, as bad settings do. |
| `totals()`, `drag_factor()` | The metres and the rowing time so far, and the factor that's in force. |
| `finish()` | Says that the rower has finished, and returns the last stroke's summary, or none if the rower was already resting. |
| `update.report` | What the driver reported of that sample. |
| `update.summary` | A stroke, as soon as its end is known: its `number`, what was `rowed`, its `recovery` from its peak to its end, its `illegal_steps`, the `drag_factor` from now on, and whether that `is_measured` by this recovery. |
| `update.splits` | The splits that the metres have just reached, each with its `number` and what was `rowed`. A split's end is interpolated between the totals before and after. |
| `Rowed` | `metres` and `time`, with `pace()` in seconds for 500 m and `watts()`, which are 2.8 times the cube of metres a second. With no metres or no time, both are none. |

A stroke lasts from its catch until the next catch, the stop, the first reading that's 6 s after its
peak, or a finish. From then until the next catch the rower is resting, which adds nothing. A catch
that's placed before the last stroke's reported end counts from that end. During a stroke, each
radian adds the cube root of (drag factor / 2,800,000) in metres.

### Finishing
Call `finish()` when the rower presses the finish button, between any two samples or buffers. It
ends the stroke at the latest reading and returns its summary, which no update repeats. The recovery
runs from the peak to that reading, and measures the drag factor if it has enough coasting. The
rower then rests until the next catch, however fast the wheel still turns. If the rower is already
resting, the call changes nothing.

Nothing is reset, and no unfinished split is reported. If the rower pulls again, the totals, the
strokes' numbers, the splits and the drag factor carry on. For a fresh start, make a new monitor.

- **During a drive,** the rest of that drive adds nothing. The driver still reports the stroke when
  the drive ends, so until then its `stroke_count()` is one less than the summary's number.
- **A pull that hasn't been recognized yet** isn't ended. It's the next stroke, and its coasting
  counts as usual, unless you finish again. Recognizing a `steady` pull takes about 0.2 s, or up to
  0.5 s with a 1 kHz timer or 12 counts, and a `gentle` one takes up to about 1.5 s.

### The drag factor
It's a million times the inertia, times how fast 1/speed grows while the wheel coasts. That includes
bearing friction, so it's higher on a slower wheel. A new one takes effect with its stroke's
summary.

**What's enough coasting.** The recovery's readings are joined into slices of 0.1 s or more. Its
first and last sixth are left out, since the speed peaks before a pull is over and is lowest after
the next has begun. From the rest, the monitor takes the longest run of slices that's all above
300 rpm and has no illegal step or lapse. That's enough if it has **five slices whose 1/speed lies
on a straight line, with an r squared of 0.999 or more**. Otherwise the factor stays. So a recovery
needs about 0.75 s, or 1.5 s with a 1 kHz timer.

**How good it is.** This is how often a recovery measures the factor on the default simulator, and
how close that then is to the true one. The last three rows are for pulls of any torque, if each is
a stroke. They're the worst that a search of 16,000 rows found on each kind, with a margin.

| Counts to a turn, and timer | 256, 1 MHz | 256, 1 kHz | 64, 1 kHz | 12, 1 MHz |
|-|-|-|-|-|
| 2 N m for 1 s in every 3 s, at about 530 rpm | always, 0.3% | hardly ever, 5% | 1 in 10, 5% | always, 0.3% |
| `steady` | always, 0.3% | 1 in 2, 3.5% | 1 in 3, 3.5% | always, 0.3% |
| `sprint` | always, 0.4% | never | never | always, 0.4% |
| Drives of up to 1.5 s, and recoveries of 1 s or more | 3% | 18% | 18% | 3% |
| Drives of up to 1.5 s, and any recovery | 12% | 22% | 22% | 12% |
| Drives of up to 3 s, and any recovery | 15% | 30% | 30% | 15% |

The worst rows have long, light drives, whose ends pass for coasting. With a 1 kHz timer, give a
good starting factor, since a bad one that's measured may stay in force for many strokes. The metres
are out by a third as much as the factor is, and the watts by as much.

The table is for a sample every 36 us, and chatter that doesn't move the edges. On a coarse encoder,
slower sampling or worse chatter makes the factor rougher, and no limit is promised. With 12 counts
and a sample every 1 ms, it has been 40% out. Such a signal seldom measures the factor, so one from
a slow early stroke may stay in force.

**A pull that's too light for a stroke** usually bends the line, and that keeps it out. But one that
fills most of the recovery can go unnoticed, and lowers the factor until the next recovery that
measures one. It can take off up to a million times its peak torque, over the square of the speed in
rad/s. Among `steady` pulls, that's **up to 7% for each 0.1 N m**, on top of the table's 3% or 18%.
So 0.8 N m can take off 56%. On a slower wheel, a lighter pull does as much.

## Limits
A reading has to wait for those cycles and ticks, so the fewer the counts and the slower the timer,
the later it comes. These figures are for the default tuning and the default simulator.

| Counts to a turn, and timer | 256, 1 MHz | 256, 1 kHz | 64, 1 kHz | 12, 1 MHz |
|-|-|-|-|-|
| Time between readings at 20 rpm | 47 ms | 234 ms | 375 ms | 1 s |
| Time between readings at 1,000 rpm | 10 ms | 200 ms | 203 ms | 20 ms |
| The first reading of a `steady` pull from rest comes at | 0.14 s | 0.29 s | 0.35 s | 0.48 s |
| A 0.4 s pull from rest can be missed up to about | 21 rpm | 31 rpm | 56 rpm | 185 rpm |
| A 1.5 s pull from rest can be missed up to about | 14 rpm | 14 rpm | 22 rpm | 51 rpm |
| Once the wheel turns, a pull of 0.4 to 1.5 s can be missed if it gains under | 15 rpm or 1.5% | 35 rpm or 3.5% | 45 rpm or 4.5% | 25 rpm or 2.5% |
| Pulls of 8.5 N m or more that gain more than that are a stroke each, with recoveries of at least | 0.35 s | 0.5 s | 0.5 s | 0.5 s |
| and drives of at least | 0.2 s | 0.3 s | 0.3 s | 0.5 s |

- **Chatter and misplaced magnets.** A steady or coasting wheel makes no stroke as long as each edge
  is seen within 0.2 of a count of its place, whatever the cause. With 12 counts, that's 6 degrees.
  A line that's always early or late by up to 0.3 of a count doesn't use any of that up. An edge
  that's further out can make strokes, with no warning. With 12 or 24 counts and edges all over that
  range, up to 2 in 1,000 pulls of under 2 N m have been counted twice.
- **A missed state or a lapse** makes no stroke by itself, with either uneven lines or such edges.
  With both, or with several in a row on a coarse encoder, it can. A long lapse can also hide a
  pull, or the recovery between two.
- **A shorter recovery** may be taken for a dead spot, which makes two pulls one stroke. A dead spot
  of 0.1 s or more may be taken for a recovery, and so may any in which the wheel loses a swing.
  Lighter or shorter pulls may need a recovery of over a second.
- A stroke from rest is measured from the first reading, which is why a light one can be missed.
- A catch may be placed one reading early or late. With a 1 kHz timer, that's 0.2 s or more.
- A reading is a mean, so it lags a wheel that's speeding up. With 256 counts and a 1 MHz timer,
  that's by up to 4.9% above 20 rpm in the demo's hour.
- The end of a light pull takes a `plateau` and up to three readings to show, and a pull that comes
  sooner may be joined to it. With 256 counts and a 1 MHz timer, that can happen under 10 rpm after
  a recovery of 0.6 s, and under about 2 rpm after one of 2 s.

## Demos
    stet build demo/main.stet -o tmp/demo && tmp/demo   # sixteen strokes and a finish, with their figures
    stet build demo/hour.stet -o tmp/hour && tmp/hour   # an hour's rowing, checked as it goes

On one core of a Xeon, the hour's hundred million samples take about 0.1 s and under 1 MB.

## Speed
    stet build bench/load.stet -o tmp/load && tmp/load 1024   # or 32, 1, or 0 for no driver
    stet build bench/figures.stet -o tmp/figures && tmp/figures 1024   # the same, with a monitor

Each rows for twenty hours, which is two thousand million samples. On the same core, with AVX-512:

| Samples are given | In all | The driver's share |
|-|-|-|
| by `feed`, 1,024 at a time | 2.1 s | 0.8 s |
| by `feed`, 32 at a time | 2.8 s | 1.4 s |
| by `push` | 5.5 s | 4.1 s |

A monitor adds about 1 s to each of those, which is 0.05 s for an hour's rowing.

Only a few samples reach the speedometer, and watch.stet picks those out. `feed` takes blocks of 64
or 32 samples with vector instructions, so a buffer's size is best as a multiple of 32. It goes at
about `push`'s pace in a block that has an illegal step or a lapse, or whose samples are too far
apart for the block to be sure to fit in one period of the timer. A signal that's mostly illegal
steps takes about six times as long as that.

## What's proved
### The driver
`push` and `feed` give the same answers, however the samples are cut into buffers or mixed with
pushes. Both are proved to match the *model* in model.stet, a simple driver with no shortcuts for
speed. `feed` tells its receiver of each illegal step, each lapse and each reading, once and in
order. If the receiver fails, no later sample is taken.

The rules below hold of both calls (laws.stet, speed_laws.stet and the claims on `push`). A *new
edge* is a step in the same direction as the last one that moved. A *swing* is the least rise in
speed that makes a stroke. `window`, `stop_after` and `plateau` are settings.

- **Position.** It's exact, and no step is illegal, if the encoder moves by at most one count
  between samples. It may go back and forth in any way, so that includes chatter.
- **Illegal steps.** A sample is reported as illegal exactly when both lines changed, and then the
  count doesn't move.
- **Lapses.** A sample is reported as following a lapse, and adds one to their total, exactly when
  the stamps show a gap of more than twice `sample_period`, rounded up to a tick. So even sampling
  has none. From that sample up to the first new edge after it, nothing goes into a speed.
- **Wraparound.** The driver keeps true time through any number of wraps, and no report depends on
  the timer's width or on when it wraps, if samples are less than one of its periods apart.
- **A turning wheel is read.** If two new edges are both a `window` and 200 ticks apart, a speed is
  reported by the seventh new edge after them, unless there's a stop, an illegal step or a lapse.
  The edges may go either way, so that includes a wheel that only rocks.
- **The speed.** This is proved as long as there's been no unsampled state or lapse at all.
  A speed is the counts between two edges that the wheel really crossed, over the time between the
  samples that saw them. It's finite, and has that movement's sign. A counted one covers at least a
  `window`. A reading has its own sample's time.
- **Whole cycles and 200 ticks.** On the same condition, every speed that's reported or that starts
  the counting covers at least 200 ticks. If its new edges all go one way, it covers whole cycles
  too.
- **Chatter isn't speed.** Only a new edge gives a speed or puts off a stop.
- **Stopping.** `stop_after` without a new edge stops the wheel, and nothing else does. That's
  reported once, and both speeds are zero for as long as it's stopped.
- **The thresholds.** Counting begins only at a new edge that reaches the upper one, and gives way
  to timing exactly when a reading is down to the lower one.
- **Smoothing never overshoots.** Each smoothed speed is between the last one and the new speed,
  give or take 1e-14 of their sizes for rounding, at any speed up to 1e50 rpm.
- **Strokes.** They're numbered in order, and counted exactly when they're reported. Each needs a
  new rise of the smoothed speed by a swing. No stroke reaches back across a lull, which is two
  readings three plateaus apart with the smoothed speed getting no higher than the first's. One
  `plateau` is enough unless the driver finds that the readings jump about.

Making a driver, pushing, and a whole row by the simulator and `feed` never use the heap or loop
forever, unless the receiver does. The driver can panic only on settings or lines that break their
rules, on buffers of unequal size, or if a 64-bit total overflows. Those are checked as it runs.

### The monitor
These hold of a monitor that's given any samples by `push`, with finishes anywhere among them
(monitor.stet, ledger.stet, `summarize_row` and `rest_after_finish`). That its `feed` gives the same
updates is only tested.

- **The driver is unchanged.** It gives the same reports inside a monitor as by itself.
- **The totals never go down,** and they stand still while the rower rests. For the metres, that
  depends on the sign of a cube root, which is checked on every call.
- **The summaries agree with the totals.** Each has just the metres and the time that the totals
  gained from the last one's end to its own. Whenever the rower is resting, the summaries cover all
  of the totals, and their times add up exactly.
- **Each stroke has one summary,** in order, by the time that the rower is resting. If the rower
  finishes during a drive, the summary comes before the driver counts that stroke.
- **Finishing** leaves the rower resting, and the totals, the splits and the driver as they were. It
  gives a summary unless the rower was already resting, and then it changes nothing at all.
- **After a finish,** the totals stand still and there's no further summary until the driver finds a
  new drive. That it finds none in a coasting wheel is only tested.
- **The factor** is positive and finite, and only changes with a summary that measured it.
- **Splits** are numbered in order, and each is given once, by the reading whose metres reach it.

A monitor's `push` and `finish` never use the heap. A monitor can panic as the driver can, and on a
setup that breaks its rules. The number of splits is a 64-bit total too, which a factor such as 1e60
would overflow. It also checks a few things that it assumes of its own parts, which no test has
found false.

### Where the proofs stop
- **That the totals are what was rowed is only tested.** No claim says that each metre and second
  gets into them once, or that a rest stays out of them when the next stroke begins. Nor does any
  say where a monitor begins and ends a stroke, what a summary's recovery and illegal steps are, how
  long a split took, or what factor a recovery measures.
- **That each pull makes one stroke is only tested.** The proofs allow a pull to be missed or joined
  to the next, and noise to make a stroke. The model shares trail.stet, which judges whether a rise
  or a fall is real, whether a drive has levelled off and whether the readings jump about. No claim
  says that it's right.
- A sample sees an edge a little late, so the speed isn't quite the wheel's. No claim bounds that
  error, or says how far the smoothed speed lags.
- What `feed` tells its receiver is proved of a record that only proofs keep. `tell`, in
  feeding.stet, writes that record and makes the call, and that no other code calls the receiver is
  only tested. `feed` is proved with this package's receivers, one of which fails.
- The rules are about calls that don't panic. Those about a stop, a turning wheel and a reading's
  time cover the first 2^63 ticks.

## What's only tested
- How close the speeds are, on steady wheels and the simulator. With the defaults and a sample every
  36 us, a steady wheel reads within 0.54% by timing and 0.36% by counting, with 256 counts and a
  1 MHz timer. On other hardware it's out by at most a sample and a tick in the time that it covers.
- That a wheel which rocks across two or three edges comes to read about zero.
- That speeds cover whole cycles again after an illegal step or a lapse, by comparison with the
  plain driver.
- That a wheel which hovers at a threshold doesn't dither, which depends on that error.
- That each real pull is one stroke, which lies within that pull, with the lines wired either way
  round, and that a steady or coasting wheel's noise is too small to make one, with uneven edges,
  4 to 16,384 counts to a turn, and timers from 1 kHz up.
- That chatter, a misplaced magnet, slow sampling, a missed state and a lapse make no stroke, with
  12 to 192 counts to a turn, and the limits above on short recoveries and light pulls.
- That a monitor's strokes, metres, rowing time and splits follow the rules above on any signal,
  with and without finishes, by comparison with a model that has hindsight. That they're the same in
  any buffers and with the lines swapped, and that chatter adds nothing.
- Pace and watts, the rule for enough coasting, that no factor is measured across a lapse, and how
  good the factor is.
- That bad settings, bad setups, bad lines and buffers of unequal size are refused.
- That an hour passes in seconds, that five hours need no more memory than one, with or without a
  monitor, and that `feed` takes an ordinary block whole.
- That the built vector code, with and without AVX-512, gives the same readings in buffers of any
  size. Tests also compare `push` and `feed` with a plain driver that shares no code with them or the model.
- The simulator's physics, and that its samples are those of a plain simulator.
- That a program which imports the package passes `stet prove`. Run slow/importer.sh for that, since
  `stet test` doesn't. Such a program proves `feed`'s conditions again, so its first proof is slow.
