# flywheel

This Stet package is the measuring part of a rowing machine's monitor. The machine's flywheel has a
quadrature encoder, which is a sensor with two lines that switch in turn as the wheel goes round.
You sample those lines, and the package works out the wheel's position and speed, finds each stroke,
and gives the rower's metres, pace, watts, drag factor and splits. It comes with a simulated
flywheel, so you can try it with no hardware.

The next two sections are all that you need to begin. The [Reference](#reference) and the
[Limits](#limits) come after them, and AGENTS.md is for those who change the package.

## First steps
Add the package to your program with `stet add PATH/TO/THIS/FOLDER rowing/flywheel`. Then put this
in src/main.stet, and run it with `stet run src/main.stet`. It rows twelve strokes on the simulator,
and gives the samples to a `Monitor`.

```stet
import rowing/flywheel { Settings }
import rowing/flywheel/monitor { Monitor, Setup, Summary }
import rowing/flywheel/simulator { Simulator, steady }

fn main() {
  settings = Settings {
    counts_per_turn: 256,
    timer_hertz: 1_000_000,
    timer_bits: 16,
    sample_period: 36us,
  }

  // The last two arguments are the first sample's stamp and lines.
  var monitor = Monitor(settings, Setup { inertia: 0.1, split_length: 100.0 }, 0, 0b00)
  var wheel = Simulator(settings)

  for _ in 0..12 {
    wheel.row(steady, batch => {
      monitor.feed(batch.stamps, batch.lines, (_, update) => {
        if update.report.step == :illegal { Console.print("a state went unsampled") }
        if update.report.is_after_lapse { Console.print("some samples were lost") }
        if update.summary is some(summary) { show(summary) }
        for split in copy update.splits {
          Console.print("split {split.number} took {split.rowed.time.seconds()} s")
        }
      })
    })
  }

  // The rower presses the finish button, which ends the last stroke.
  if monitor.finish() is some(summary) { show(summary) }
  Console.print("{monitor.totals().metres.to_fixed(0)} m in all")
}

fn show(summary: Summary) {
  watts = summary.rowed.watts() else return
  metres = summary.rowed.metres
  Console.print("stroke {summary.number}: {metres.to_fixed(1)} m at {watts.to_fixed(0)} W")
}
```

It prints this:

```text
stroke 1: 3.1 m at 6 W
stroke 2: 6.4 m at 44 W
stroke 3: 8.2 m at 97 W
stroke 4: 9.3 m at 140 W
stroke 5: 9.8 m at 168 W
stroke 6: 10.0 m at 183 W
stroke 7: 10.3 m at 189 W
stroke 8: 10.2 m at 194 W
stroke 9: 10.3 m at 195 W
stroke 10: 10.3 m at 196 W
stroke 11: 10.3 m at 196 W
split 1 took 27 s
stroke 12: 10.0 m at 199 W
108 m in all
```

On a real machine, there are three things to do.

1. **Describe it.** `counts_per_turn` is how many edges the two lines make in one turn of the wheel,
   and `inertia` is the flywheel's, in kg m^2. `timer_hertz` and `timer_bits` are the rate and the
   width of the timer that stamps the samples.
2. **Sample it often enough,** even while the wheel is still. Take at least two samples for each
   count at top speed, at least one in every 2 ms, and more often than the timer wraps. For a
   sprint's 2,000 rpm, that's every 58 us with 256 counts to a turn, and every 1.25 ms with 12. Set
   `sample_period` to your period, or to the longest that you mean to wait if it varies.
3. **Pass on the samples,** in buffers by `feed`, or one at a time by `push`. A sample is the
   timer's count, which is its *stamp*, and the lines, with A in bit 1 and B in bit 0.
   `lines_of(a, b)` packs them. Going forward they run 00, 10, 11, 01, but the rower's figures are
   the same either way round.

The example warns of the two ways in which sampling goes wrong. An *illegal step* is a sample in
which both lines have changed, so the wheel passed a state unseen. A *lapse* is a gap between two
stamps of more than twice `sample_period`, rounded up to a whole tick, as when a buffer is lost.

## What's proved and what's only tested
These rules are proved for any samples. [The proofs in detail](#the-proofs-in-detail) has the finer
ones, and says where the proofs stop.

- **The position is exact,** and no step is illegal, if the encoder moves by at most one count
  between samples. It may go back and forth in any way, so that includes a line that chatters.
- **Every illegal step is reported,** and never moves the count. No other sample is called illegal.
- **Every lapse is reported and counted once,** at the sample after it, and is left out of the
  speed. No other gap is called a lapse, so even sampling has none.
- **The timer can wrap any number of times.** If the samples are less than one of its periods apart,
  the time stays true, and no report depends on the timer's width or on when it wraps.
- **The totals never go down,** and they stand still while the rower rests. For the metres, that
  depends on the sign of a cube root, which is checked on every call.
- **Each stroke has one summary,** in order, by the time that the rower is resting.
- **The summaries agree with the totals.** Each has just the metres and the time that the totals
  gained from the last one's end to its own. Whenever the rower is resting, the summaries cover all
  of the totals, and their times add up exactly.
- **Each split is given once,** in order, as soon as the metres reach it.

These things are only tested.

- **Each pull makes one stroke, and noise makes none,** within the [Limits](#limits). The proofs
  would allow a pull to be missed or joined to the next, and noise to make a stroke. The tests use
  uneven edges on 4 to 16,384 counts to a turn, timers from 1 kHz up, and lines that are wired
  either way round. On 12 to 192 counts, they add chatter, misplaced magnets, slow sampling, missed
  states and lapses. They also check that each stroke lies within its pull.
- **The totals are what was rowed.** No claim says that each metre and second gets into them once,
  or that a rest stays out of them when the next stroke begins. Nor does any say where a stroke
  begins and ends, what a summary's recovery and illegal steps are, or how long a split took. Tests
  compare all of that with a model that has hindsight, on any signal, with and without finishes.
- **The figures are accurate.** That covers how close the speeds are, the pace, the watts, and when
  and how well the drag factor is measured.
- **A monitor's figures are the same** by `feed` as by `push`, in any buffers, and with the lines
  swapped. Chatter adds nothing to them.
- **An hour's rowing passes in seconds,** and five hours need no more memory than one.

## Reference
### The monitor
| Name | What it is |
|-|-|
| `Setup` | The flywheel's `inertia`, a starting `drag_factor` (130) and a `split_length` (500 m). Each has to be positive and finite, and a split at least 100 m. Anything else panics, as bad settings do. |
| `push(stamp, lines)` | Takes one sample, and returns an update. |
| `feed(stamps, lines, receive)` | Takes a buffer, and passes on the index and the update of each sample that's illegal, follows a lapse or has a reading of the speed. |
| `totals()`, `drag_factor()` | The metres and the rowing time so far, and the factor that's in force. |
| `finish()` | Says that the rower has finished, and returns the last stroke's summary, or none if the rower was already resting. |
| `driver` | The monitor's [driver](#the-driver), which has the wheel's position and speed. |
| `update.report` | What the driver reported of that sample. |
| `update.summary` | A stroke, as soon as its end is known. It has its `number`, what was `rowed`, its `recovery` from its peak to its end, its `illegal_steps`, the `drag_factor` from now on, and whether that `is_measured` by this recovery. |
| `update.splits` | The splits that the metres have just reached, each with its `number` and what was `rowed`. A split's end is interpolated between the totals before and after. |
| `Rowed` | `metres` and `time`. Its `pace()` is in seconds for 500 m, and its `watts()` are 2.8 times the cube of metres a second. With no metres or no time, both are none. |

A stroke begins at its *catch*, where the wheel is slowest. The speed rises through the *drive* to a
peak, and falls in the *recovery*. The stroke lasts until the next catch, a stop, the first reading
that's 6 s after its peak, or a finish. From then until the next catch the rower is *resting*. A
catch that's placed before the last stroke's reported end counts from that end. During a stroke,
each radian adds the cube root of (drag factor / 2,800,000) in metres.

### Finishing
You can call `finish()` between any two samples or buffers. It ends the stroke at the latest
reading, and no update repeats that summary. The recovery runs from the peak to that reading, and
measures the drag factor if it has enough coasting. The rower then rests until the next catch,
however fast the wheel still turns.

Nothing is reset, and no unfinished split is reported. If the rower pulls again, the totals, the
strokes' numbers, the splits and the drag factor carry on. For a fresh start, make a new monitor.

- **After a finish during a drive,** the rest of that drive adds nothing. The driver still reports
  the stroke when the drive ends, so until then its `stroke_count()` is one less than the summary's
  number.
- **A pull that hasn't been recognized yet** isn't ended. It's the next stroke, and its coasting
  counts as usual, unless you finish again. Recognizing a `steady` pull takes about 0.2 s, or up to
  0.5 s with a 1 kHz timer or 12 counts, and a `gentle` one takes up to about 1.5 s.

### The drag factor
The factor is a million times the inertia, times how fast 1/speed grows while the wheel coasts. That
includes bearing friction, so it's higher on a slower wheel. A new one takes effect with its
stroke's summary.

To measure it, the recovery's readings are joined into slices of 0.1 s or more. Its first and last
sixth are left out, since the speed peaks before a pull is over and is lowest after the next has
begun. From the rest, the monitor takes the longest run of slices that's all above 300 rpm and has
no illegal step or lapse. That's enough if it has five slices whose 1/speed lies on a straight line,
with an r squared of 0.999 or more. Otherwise the factor stays. So a recovery needs about 0.75 s, or
1.5 s with a 1 kHz timer.

### The driver
If you only want the wheel's position, speed and strokes, import `Driver` from `rowing/flywheel`,
and make one with `Driver(settings, stamp, lines)`. Its `push` and `feed` are like the monitor's,
but give reports in place of updates.

| Name | What it is |
|-|-|
| `Report` | The `step` (forward, back, still or illegal), whether the sample `is_after_lapse`, and sometimes a `reading` of the speed and a `stroke` whose drive is over. strokes.stet says what's measured of a stroke. |
| `position()`, `illegal_steps()`, `lapses()`, `stroke_count()`, `elapsed()` | The totals so far. |
| `rpm()`, `smoothed_rpm()`, `mode()` | The latest speed, and whether the driver is timing, counting or stopped. |

settings.stet describes each setting, and this page gives the defaults. The driver times each cycle
of four counts until the wheel reaches 140 rpm. It then counts whole cycles over a `window` of 10 ms
until the wheel is down to 90 rpm. Smoothing takes 40 ms, and the wheel has stopped after a
`stop_after` of half a second with no new edge. A *new edge* is a step in the same direction as the
last one that moved.

### Strokes
A drive begins when the smoothed speed has risen by more than a *swing*, which is the larger of
10 rpm and 1%. It ends when the speed has fallen by a swing, or has set no new peak for a `plateau`
of 0.3 s. If the readings jump about by more than a swing, that takes three plateaus.

On a coarse encoder, chatter or slow sampling moves a reading by far more than a swing. So a rise
only counts if no steady or slowing wheel could have given the same edges, with each seen up to 0.2
of a count early or late, and timed to within a sample and a tick. To tell, the driver compares the
last stretch of readings with the one before it, at every length up to 31 readings. A fall only
counts on the same terms.

In a racing start, the wheel hardly slows between the pulls. So a hard drive also ends when it
levels off. That's when the last 0.2 s was once over two swings faster than the 0.2 s before, and
now isn't half a swing faster.

### The simulator
`Simulator(settings, machine)` is an air rower at rest, and the default `Machine` is roughly a
gym's, sampled every 36 us. `row` takes an `Effort`, such as `gentle` (under 1 W), `steady` (about
200 W) or `sprint` (about 900 W), and `coast` lets the wheel run down.

## Limits
These figures are for the default tuning and the default simulator, unless they say otherwise.

### Sampling and lapses
- **If `sample_period` is far too short,** under half of the real period, every sample can be a
  lapse. The position is then still right, but there's no reading, no stroke and no distance, and
  only the lapses warn of it. With a 1 MHz timer and a sample every 36 us, a setting of 17 us does
  that, and one of 18 us doesn't.
- **Without `sample_period`,** no lapse is noticed, and the driver assumes 40 us. Slower sampling
  can then make strokes, unless it has three samples for each count and no chatter.
- **The counts that a lapse missed stay missed,** and add no metres, since the position and the
  illegal steps only follow the lines.
- **A lapse is silence.** One that leaves the wheel with no new edge for `stop_after` reads as a
  stop, and ends the stroke. If a slow pull goes on after that, it may count again.
- **A short gap can go unnoticed.** With a 1 MHz timer, that's up to 72 us, which is one lost
  sample. With a 1 kHz timer, it's under 2 ms, which is up to 54. Any counts that were missed read
  as a dip in speed, which may make a stroke.
- **So can a gap that's no more than that over a whole number of the timer's periods,** which are
  65.5 ms for 16 bits at 1 MHz. Any lapse's whole periods are missing from the time too.

### Speeds
With a sample every 36 us, the defaults need no retuning for any timer from 1 kHz up, or for a line
that's up to 0.3 of a count early or late. That's because a reading waits for whole cycles and
200 ticks. So the fewer the counts and the slower the timer, the later it comes.

| Counts to a turn, and timer | 256, 1 MHz | 256, 1 kHz | 64, 1 kHz | 12, 1 MHz |
|-|-|-|-|-|
| Time between readings at 20 rpm | 47 ms | 234 ms | 375 ms | 1 s |
| Time between readings at 1,000 rpm | 10 ms | 200 ms | 203 ms | 20 ms |
| The first reading of a `steady` pull from rest comes at | 0.14 s | 0.29 s | 0.35 s | 0.48 s |

With 256 counts and a 1 MHz timer, a steady wheel reads within 0.54% by timing and 0.36% by
counting. On other hardware, it's out by at most a sample and a tick in the time that it covers. A
reading is a mean, so it lags a wheel that's speeding up. In the demo's hour, that's by up to 4.9%
above 20 rpm.

### Finding strokes
| Counts to a turn, and timer | 256, 1 MHz | 256, 1 kHz | 64, 1 kHz | 12, 1 MHz |
|-|-|-|-|-|
| A 0.4 s pull from rest can be missed up to about | 21 rpm | 31 rpm | 56 rpm | 185 rpm |
| A 1.5 s pull from rest can be missed up to about | 14 rpm | 14 rpm | 22 rpm | 51 rpm |
| Once the wheel turns, a pull of 0.4 to 1.5 s can be missed if it gains under | 15 rpm or 1.5% | 35 rpm or 3.5% | 45 rpm or 4.5% | 25 rpm or 2.5% |
| Pulls of 8.5 N m or more that gain more than that are a stroke each, with recoveries of at least | 0.35 s | 0.5 s | 0.5 s | 0.5 s |
| and drives of at least | 0.2 s | 0.3 s | 0.3 s | 0.5 s |

- **A stroke from rest is measured from the first reading,** which is why a light one can be missed.
  With 12 counts, the first `gentle` pull is.
- **A shorter recovery may be taken for a dead spot,** which makes two pulls one stroke. A dead spot
  of 0.1 s or more may be taken for a recovery, and so may any in which the wheel loses a swing.
  Lighter or shorter pulls may need a recovery of over a second.
- **The end of a light pull takes a `plateau` and up to three readings to show,** and a pull that
  comes sooner may be joined to it. With 256 counts and a 1 MHz timer, that can happen under 10 rpm
  after a recovery of 0.6 s, and under about 2 rpm after one of 2 s.
- **A catch may be placed one reading early or late.** With a 1 kHz timer, that's 0.2 s or more.
- **Each edge has to be seen within 0.2 of a count of its place,** whatever the cause, such as
  chatter or a misplaced magnet. With 12 counts, that's 6 degrees. A line that's always early or
  late by up to 0.3 of a count doesn't use any of that up. An edge that's further out can make
  strokes of a steady or coasting wheel, with no warning. With 12 or 24 counts and edges all over
  that range, up to 2 in 1,000 pulls of under 2 N m have been counted twice.
- **A missed state or a lapse makes no stroke by itself,** with either uneven lines or such edges.
  With both, or with several in a row on a coarse encoder, it can. A long lapse can also hide a
  pull, or the recovery between two.

### How good the drag factor is
This is how often a recovery measures the factor, and how close that then is to the true one. The
last three rows are for pulls of any torque, if each is a stroke. They're the worst that a search of
16,000 rows found on each kind of hardware, with a margin.

| Counts to a turn, and timer | 256, 1 MHz | 256, 1 kHz | 64, 1 kHz | 12, 1 MHz |
|-|-|-|-|-|
| 2 N m for 1 s in every 3 s, at about 530 rpm | always, 0.3% | hardly ever, 5% | 1 in 10, 5% | always, 0.3% |
| `steady` | always, 0.3% | 1 in 2, 3.5% | 1 in 3, 3.5% | always, 0.3% |
| `sprint` | always, 0.4% | never | never | always, 0.4% |
| Drives of up to 1.5 s, and recoveries of 1 s or more | 3% | 18% | 18% | 3% |
| Drives of up to 1.5 s, and any recovery | 12% | 22% | 22% | 12% |
| Drives of up to 3 s, and any recovery | 15% | 30% | 30% | 15% |

The metres are out by a third as much as the factor is, and the watts by as much. The worst rows
have long, light drives, whose ends pass for coasting.

- **With a 1 kHz timer, give a good starting factor.** A bad one that's measured may stay in force
  for many strokes.
- **The table is for a sample every 36 us, and chatter that doesn't move the edges.** On a coarse
  encoder, slower sampling or worse chatter makes the factor rougher, and no limit is promised. With
  12 counts and a sample every 1 ms, it has been 40% out. Such a signal seldom measures the factor,
  so one from a slow early stroke may stay in force.
- **A pull that's too light for a stroke can lower the factor** until the next recovery that
  measures one. It usually bends the line, which keeps it out, but one that fills most of the
  recovery can go unnoticed. It can take off up to a million times its peak torque, over the square
  of the speed in rad/s. Among `steady` pulls, that's up to 7% for each 0.1 N m, on top of the
  table's 3% or 18%. So 0.8 N m can take off 56%. On a slower wheel, a lighter pull does as much.

### Running time
On one core of a Xeon with AVX-512, an hour's hundred million samples take about 0.1 s and under
1 MB. These are the times for twenty hours, with the simulator. A monitor adds about 1 s to each.

| Samples are given | In all | The driver's share |
|-|-|-|
| by `feed`, 1,024 at a time | 2.1 s | 0.8 s |
| by `feed`, 32 at a time | 2.8 s | 1.4 s |
| by `push` | 5.5 s | 4.1 s |

`feed` takes blocks of 64 or 32 samples with vector instructions, so a buffer's size is best as a
multiple of 32. It's only about as fast as `push` in a block that has an illegal step or a lapse, or
whose samples are too far apart for the block to be sure to fit in one period of the timer. A signal
that's mostly illegal steps takes about six times as long as that.

A program that imports the package proves `feed`'s conditions again, so its first `stet prove` is
slow. That it passes is only tested, by slow/importer.sh.

## The proofs in detail
### The driver's proofs
The driver's `push` and `feed` are both proved to match the *model* in model.stet, which is a simple
driver with no shortcuts for speed. So they give the same answers, however the samples are cut into
buffers or mixed with pushes, and each rule here holds of both. `feed` tells its receiver of each
illegal step, each lapse and each reading, once and in order. If the receiver fails, no later sample
is taken.

- **A turning wheel is read.** If two new edges are both a `window` and 200 ticks apart, a speed is
  reported by the seventh new edge after them, unless there's a stop, an illegal step or a lapse.
  The edges may go either way, so that includes a wheel that only rocks.
- **A speed is the wheel's,** as long as there's been no unsampled state or lapse at all. It's the
  counts between two edges that the wheel really crossed, over the time between the samples that saw
  them. It's finite, and has that movement's sign. A counted one covers at least a `window`. A
  reading has its own sample's time.
- **A speed covers whole cycles and 200 ticks.** On the same condition, every speed that's reported
  or that starts the counting covers at least 200 ticks. If its new edges all go one way, it covers
  whole cycles too.
- **Nothing goes into a speed** from the sample after a lapse up to the first new edge after that.
- **Chatter isn't speed.** Only a new edge gives a speed or puts off a stop.
- **Only `stop_after` without a new edge stops the wheel,** and it always does. That's reported
  once, and both speeds are zero for as long as it's stopped.
- **The thresholds are kept.** Counting begins only at a new edge that reaches the upper one, and
  gives way to timing exactly when a reading is down to the lower one.
- **Smoothing never overshoots.** Each smoothed speed is between the last one and the new speed,
  give or take 1e-14 of their sizes for rounding, at any speed up to 1e50 rpm.
- **Strokes are numbered in order,** and counted exactly when they're reported. Each needs a new
  rise of the smoothed speed by a swing. No stroke reaches back across a lull, which is two readings
  three plateaus apart with the smoothed speed getting no higher than the first's. One `plateau` is
  enough unless the driver finds that the readings jump about.

### The monitor's proofs
The monitor's rules, here and above, are proved of samples that are given by `push`, with finishes
anywhere among them.

- **The driver gives the same reports** inside a monitor as by itself.
- **Finishing leaves the rower resting,** and the totals, the splits and the driver as they were. It
  gives a summary unless the rower was already resting, and then it changes nothing at all.
- **After a finish, the totals stand still** and there's no further summary until the driver finds a
  new drive. That it finds none in a coasting wheel is only tested.
- **The drag factor is positive and finite,** and only changes with a summary that measured it.

### Memory and panics
Making a driver, pushing, and a whole row by the simulator and `feed` never use the heap or loop
forever, unless the receiver does. A monitor's `push` and `finish` never use the heap.

The driver can panic only on settings or lines that break their rules, on buffers of unequal size,
or if a 64-bit total overflows. Those are checked as it runs. A monitor can also panic on a setup
that breaks its rules. The number of splits is a 64-bit total too, which a factor such as 1e60 would
overflow. The monitor also checks a few things that it assumes of its own parts, which no test has
found false.

### Where the proofs stop
- The rules are about calls that don't panic. Those about a stop, a turning wheel and a reading's
  time cover the first 2^63 ticks.
- The model shares trail.stet with the driver, and no claim says that it's right. It judges whether
  a rise or a fall is real and whether the readings jump about, and it measures the gain that shows
  a drive to have levelled off.
- A sample sees an edge a little late, so the speed isn't quite the wheel's. No claim bounds that
  error, or says how far the smoothed speed lags. That a wheel which hovers at a threshold doesn't
  dither depends on that error, so it's only tested.
- It's only tested that a wheel which rocks across two or three edges comes to read about zero, that
  speeds cover whole cycles again after an illegal step or a lapse, and that no drag factor is
  measured across either. So is the refusal of bad settings, setups, lines and buffers.
- What `feed` tells its receiver is proved of a record that only proofs keep. `tell`, in
  feeding.stet, writes that record and makes the call, and that no other code calls the receiver is
  only tested. `feed` is proved with this package's receivers, one of which fails.
- It's only tested that `feed` takes an ordinary block whole, and that the built vector code gives
  the same readings as `push`, with and without AVX-512.
- The simulator's physics are only tested. Tests also compare its samples with a plain simulator's,
  and `push` and `feed` with a plain driver that shares no code with them or the model.

## Demos and benches
    stet build demo/main.stet -o tmp/demo && tmp/demo   # sixteen strokes and a finish
    stet build demo/hour.stet -o tmp/hour && tmp/hour   # an hour's rowing, checked as it goes
    stet build bench/load.stet -o tmp/load && tmp/load 1024   # or 32, 1, or 0 for no driver
    stet build bench/figures.stet -o tmp/figures && tmp/figures 1024   # the same, with a monitor
