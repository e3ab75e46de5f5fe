# Reviews

## 2027-01-07, of commit 835e658
Unless it says otherwise, each case is rowed from rest on the default simulator, with 256 counts to a
turn, a 16-bit timer at 1 MHz, the default tuning and an inertia of 0.1. A pull of (12, 0.6, 0.6) is
`Effort { torque: 12.0, drive: 0.6s, recovery: 0.6s }`.

### Bugs
**1. With a 1 kHz timer, the first two strokes of a racing start are counted as one.**
- **Input:** 64 counts to a turn, a 1 kHz timer, five pulls of (12, 0.6, 0.6), which is 50 strokes a
  minute, and 3 s of coasting.
- **Right answer:** five strokes and five summaries, as with 256 counts and 1 MHz. Rule 6 in NOTES.md
  says that every stroke is counted once with any timer from 1 kHz up. The exception there and in
  README.md is for light pulls. These are harder than `steady`: the first takes the wheel to 428 rpm,
  and it falls by more than a swing before the second.
- **What it did:** four strokes and four summaries, with no illegal step. Stroke 1 has a drive of
  1.83 s, from 129 to 798 rpm, and every later number is one too low.
- **With a finish** between the first two pulls, and 10 s of coasting after the second, that pull gets
  no summary and no metres. The total stays at 1.2 m, where 256 counts and 1 MHz give 16.9 m.
- **Other inputs** that give four strokes for five pulls: (8.5, 0.6, 0.75) and (18, 0.5, 0.5) with
  256 counts and 1 kHz, and (4, 1, 0.7), only 35 a minute, with 64 counts and 1 kHz. With 256 counts
  and 1 MHz, I saw it only with recoveries of 0.4 s or less, as in (8.5, 0.6, 0.35).

**2. A light pull of 0.8 N m lowers the drag factor by 36%, where README.md gives 3% as the worst.**
- **Input:** twelve `steady` pulls, (8.5, 0.8, 0), (0.8, 0.9, 0), and two more `steady` pulls.
- **Right answer:** summary 13 keeps the factor of 131.5, or is within 3% of it. That's README.md's
  figure for "0.8 N m or more", for a pull of 0.5 to 1.5 s on this hardware.
- **What it did:** summary 13 has a factor of 84.0, with `is_measured` true. Stroke 14 then shows
  9.8 m and 167 W. With 0.9 N m in place of 0.8, the factor is kept, and it shows 11.2 m and 260 W.
- It's rare at 0.8 N m (2 of 275 timings that I tried), and I saw none from 0.85 up. But 0.7 and
  0.75 N m lower it by 34% and 36%, which is also worse than anything in the table.

### For the owner to decide
README.md or NOTES.md names each of these gaps. They all let a coasting wheel add metres after a
finish, which the ticket says it mustn't.
- **Should a pull that began just before the finish count?** Five `steady` pulls, a jerk of
  (18, 0.04, 0), a finish and 20 s of coasting take the result from 36.5 m in 12.4 s to 52.7 m in
  18.5 s. This is NOTES.md's open question.
- **Should one missed state be able to make a stroke?** Take 12 counts to a turn, line B late by 0.1
  of a count, ten `steady` pulls and a finish. A single illegal step, 1 s into the coasting, made an
  eleventh stroke and took 87.2 m in 24.5 s to 101.8 m in 30.6 s. That happened at 12 of 20 moments
  that I tried. It happens with 24 counts too, but I didn't see it with 64 or 256. NOTES.md says only
  that uneven edges may show in one speed, and that rule 15 has just one exception.
- **Should slow sampling be supported, or warned of?** A sample every 1 ms with 12 counts to a turn
  and no chatter meets README.md's "at least once for each count", and gives no illegal step. But
  twenty `steady` pulls make 171 strokes, and coasting after a finish takes 189 m to 204 m. A sample
  every 500 us was fine. The defaults are only promised for a sample every 36 us.

### What else I tried, and found right
- 6,000 random rows, each with a finish and 150 s of coasting, on 4 to 512 counts to a turn and timers
  of 1 kHz to 16 MHz. I left out any that outran the sampling. In the rest, the position was right,
  the summaries added up, and coasting added nothing. But 222 had the wrong number of strokes. I
  looked at the 19 with 12 counts or more, and each lost one of its first two strokes, which fits
  bug 1 or what README.md says of a pull from rest.
- 4,000 random signals with reversals, illegal steps and finishes, on odd settings: timers of 1 to
  32 bits and 1 Hz to 5 GHz, and time limits of 1 us to 1,000 hours. Nothing panicked, no figure was
  negative, and the summaries and splits were in order.
- An hour in one buffer took 0.1 s, an hour of noise 2 s, and an hour of illegal steps 3 s.
- Without a finish, bench/figures.stet prints what it did before the ticket, and is as fast, as far
  as I could measure.
- README.md's figures for missed first pulls, for recognizing a pull once the wheel is turning, and
  for light pulls of up to 0.6 N m. slow/importer.sh passes.

### What's called proved
README.md said that a rest is proved to add nothing, and that nothing is lost or counted twice. The
claims say less: the totals stand still while the rest lasts, and the summaries agree with the totals.
In a scratch copy, I had the next stroke take in the whole of a 30 s rest, so that 7 m became 31 m,
and the ledger's and the monitor's claims were still proved. The committed code gets this right.
README.md now says which part is proved.

## 2027-01-07, of commit 0772fef
A second look, at what the review above didn't try. The code hasn't changed since, so its two bugs
stand. The cases have the same defaults, and a pull is written in the same way.

### Bugs
**1. On a coarse encoder, chatter at an edge makes strokes and adds metres.**
- **Input:** 12 counts to a turn, even edges, and a wheel held at 1,000 rpm for 20 s. Sample i is
  stamped 36i, and shows the count floor(0.5 + 0.0072i). But sample 139,070 shows count 1,002, which
  is 0.2 of a count early. So one line bounces once, just before its edge.
- **Right answer:** no stroke, 0 m and no rowing time, as without that bounce. NOTES.md says that
  chatter isn't speed (rule 4), that a steady wheel makes no stroke (rule 6) and that chatter adds no
  metres (rule 12). No state goes unsampled, and the edge is nearer its place than the 0.3 of a count
  that rule 6 allows. README.md lists this hardware, and sets no limit on chatter.
- **What it did:** readings of 1,052 and 953 rpm, one stroke, and 22.7 m in 6.0 s. The position was
  right, and there was no illegal step to warn of it. The same bounce at count 1,000, 1,001 or 1,003
  does no harm.
- **After a finish,** it breaks rule 15 too. Ten `steady` pulls, a finish, and one such bounce 1 s
  into the coasting take 87.2 m in 24.5 s to 101.8 m in 30.5 s. That happened at 21 of 100 moments.
- **Chatter at every edge.** For 0.2 of a count after each edge, as in the simulator, I had the line
  take a random level every third sample. Then 200 `steady` pulls and 100 s of coasting made 400
  strokes with 12 counts, and 205 with 24. With a new level every tenth sample, it was 2,845 and 270.
- I didn't see it with 48 counts or more, or with a 1 kHz timer. Nor does the simulator's own chatter
  show it, since there the first sample after an edge is always right.

**2. Long, light drives lower the drag factor by 8%, where README.md says 5%.** This one is small.
- **Input:** sixty pulls of (0.8, 1.5, 0.2).
- **Right answer:** about 136 at that speed, or up to 5% less. That's README.md's figure for "drives
  of 1.5 s and no more than 0.5 s between them".
- **What it did:** summary 46 has a factor of 125.0, with `is_measured` true.

### For the owner to decide
- **Should a lost buffer be reported?** README.md asks for a sample for each count, but doesn't say
  what a lapse costs. After ten `steady` pulls and a finish, I left out one batch of 1,024 samples,
  1 s into the coasting. That made an eleventh stroke, took 87.5 m in 24.9 s to 102.3 m in 31.1 s, and
  left the position 132 counts short. There was a false stroke and no illegal step at all 100 moments
  that I tried, though the stamps show the gap of 37 ms.
- **Should a 1 kHz timer measure the factor at all in light rowing?** README.md's table stops at
  530 rpm and 5%. Below that it's up to 10% out: in sixty pulls of (0.8, 1.2, 1), summary 39 measures
  126.6, where the truth is about 140. Such a timer seldom measures it, so a bad one stays in force.
- **Should the cycles have to be evenly spaced round the wheel?** Rule 6 only covers a line that's
  always early or late. With 12 counts, and one of the three cycles 0.2 of a count (6 degrees) early,
  as with a misplaced magnet, twenty `steady` pulls make 753 strokes. With 0.1, they make 20.

### What else I tried, and found right
- 3,000 random signals in a built importer, with reversals, illegal steps, uneven sampling, finishes
  and timers of 8 to 32 bits. A monitor's `push` matched its `feed`, in random buffers and with a
  receiver that fails. Swapping the lines changed no stroke, summary or split.
- 462 efforts, with drives of 0.4 to 2 s and recoveries of 0.5 to 5 s, on five kinds of hardware.
  Once the wheel was turning, each pull that raised it by well over a swing was counted. In 30,000
  random pulls of up to 3 s, none was counted twice.
- 1.4 million starts on a steady wheel of 900 to 1,800 rpm, with 14 timers, most of them between 1
  and 33 kHz. None made a stroke.
- README.md's table of how good the factor is, over 1,200 strokes for each entry, with and without
  uneven recoveries. A 32,768 Hz timer is within 0.6%.
- `stet prove deps` passes in an importer.
