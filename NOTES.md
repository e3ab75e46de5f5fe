# Notes

## Rules that must always hold
### The driver
1. The position is exactly the wheel's count, as long as no state goes unsampled, even if a line
   chatters at an edge. While a line has bounced back, it's the count that the lines show.
2. A sample in which both lines change is always reported as illegal, and never moves the count.
3. Each lapse is reported and counted once, at the sample after it, and is left out of the speed.
   Even sampling is never a lapse, with any timer. The position and the illegal steps follow the
   lines alone.
4. The timer's wraparound never corrupts a speed.
5. The speed is good from the first slow pull to a full sprint. It's the counts between two edges
   that the wheel really crossed, over the time between them, so chatter isn't speed. While the
   wheel turns one way with no illegal step or lapse, that's whole cycles of four counts, even for
   the first speed, or one that's judged against a threshold. Every speed covers at least 200 ticks,
   and a counted one covers a `window` too.
6. A wheel that keeps turning is read, and one that only rocks across two or three edges doesn't go
   on showing the speed that it had before. One that has gone silent reads zero, however bad the
   sampling is.
7. The driver doesn't dither between timing and counting. It changes only at the threshold for that
   direction.
8. Each pull is one stroke, and a wheel that's steady or coasting makes none, within the limits in
   README.md, given the default tuning and the sampling that it advises.
9. An hour's rowing passes in seconds, in constant memory, with or without the monitor.

### The monitor
10. It changes no position, reading or stroke. Its answers are the same however the samples are cut
    into buffers or given singly, and whichever way round the lines are wired.
11. No metre or second is lost or counted twice, and chatter and rest add none. The totals never go
    down, and whenever the rower is resting they're the sums of the summaries, give or take
    rounding. Each stroke has exactly one summary, even if a finish gives that before the driver
    counts the stroke.
12. The drag factor is measured from coasting alone, above 300 rpm, and never across an illegal step
    or a lapse. It's always positive and finite. A new one takes effect with its stroke's summary,
    and never changes metres already counted.
13. Each split is reported once and in order, as soon as the metres reach it.
14. Once the rower has finished, a coasting wheel adds no metres and no rowing time. Finishing
    resets nothing, and changes nothing if the rower is already resting. Nor does it cancel a pull
    that hasn't been recognized yet, even one that's already over.

## Other rules
### Position and speed
- A stamp's bits above the timer's width are ignored.
- After an illegal step, counting carries on from the new state, and the two counts that were missed
  stay missed.
- The gap that held an illegal step is left out of the speed, as a lapse is. Uneven edges may show
  in that one speed. After a lapse so may chatter, since the edge that ends the gap may be a bounce.
- The last speed stands until the next reading or the stop, even if no gap is free of illegal steps
  and lapses. If every step is illegal, the wheel reads as stopped.
- A wheel that outruns the sampling reads no faster than one count a sample, so its strokes may be
  missed or made up. Three counts in one sample look like a step back, which no driver can detect,
  so a wheel that fast can read as turning back.
- From rest, the first reading needs at least five new edges. The driver's very first step only sets
  its direction, so then it takes six. It also covers a millisecond, or a shorter `window`.
- A counting window opens and closes on an edge, so it can run over by one cycle.
- A new edge that undoes some of the movement since the last reading needn't wait for a whole cycle.
  So a wheel that rocks soon reads zero, though it hasn't stopped.

### Strokes
- A stroke runs from the lowest smoothed speed of one rise to its highest, whichever way the wheel
  turns. The driver reports it when its drive ends, which a stop does too. A hard drive ends at the
  reading after it has levelled off, and a pull that has begun by then has its catch there.
- A drive only counts as hard if its gain is over three times what noise could account for. The
  0.2 s that README.md compares is two thirds of a `plateau`, and no drive levels off if that's over
  31 readings.
- The readings jump about if one of the last 63 is more than a swing below both of its neighbours.
  For that and for judging a rise, a fall or a level, readings under 10 ms are joined.
- A pull that's too light to speed the wheel up by a swing isn't a stroke, and once a plateau has
  passed it's no part of the next one. Pulls that are joined have the first one's catch, and make no
  stroke unless together they speed the wheel up by a swing.
- Starting the driver on a spinning wheel isn't a stroke.
- A stroke with illegal steps in it is reported like any other.

### The rower's figures
- The monitor recognizes a stroke as soon as the smoothed speed has risen by a swing and noise can't
  account for that, which is before the driver counts it. The metres from its catch up to that
  reading are the new stroke's, at the old factor. A light pull on a coarse encoder may be
  recognized up to a plateau after its peak, and the monitor then takes that reading for the peak.
- A stroke that ends at the stop includes the `stop_after` of silence that showed it.
- The metres come from the counts between one reading's edge and the next's, in either direction. So
  the counts that an illegal step missed add none.
- No summary counts lapses, or an illegal step during a rest.
- With a `plateau` over 6 s, a drive may still be open 6 s after its highest speed. The totals then
  wait. They catch up if a higher peak comes, and otherwise the summary comes when the drive ends
  or the rower finishes. Either way, that stroke ended at the 6 s limit.
- If the rower finishes during a drive, the stroke's peak is its highest speed so far. A pull that
  the driver joins to that drive is rest too, since it has no catch.

### The simulator
- It rounds each stroke or coast down to whole samples. It works out the speed once in 32 samples,
  so its pulls are rough with samples over 5 ms apart, and one can be missed at 20 ms.
