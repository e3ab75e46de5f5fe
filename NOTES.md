# Notes

## Open questions
- Should a long lapse count as silence? It does, since rule 4 has a wheel stop however bad the
  sampling is. So if a lapse leaves the wheel with no new edge for `stop_after`, the driver reports
  a stop, and the monitor ends the stroke. If a slow pull goes on after that, it may count again.

## Rules that must always hold
1. The position is exactly the wheel's count, as long as no state goes unsampled, even if a line
   chatters at an edge. While a line has bounced back, it's the count that the lines show.
2. A sample in which both lines change is always reported as illegal, and never moves the count.
3. The timer's wraparound never corrupts a speed.
4. The speed is good from the first slow pull to a full sprint. Chatter isn't speed, and a wheel
   that has gone silent reads zero.
5. The driver doesn't dither between timing and counting. It changes only at the threshold for that
   direction.
6. Each pull is one stroke, and a wheel that's steady or coasting makes none, within the limits in
   README.md. Those take in either line early or late by up to 0.3 of a count, chatter or a
   misplaced magnet within 0.2 of a count of an edge, a missed state, a lapse, and any timer from
   1 kHz up, given the default tuning and the sampling that it advises. On its hardware, allowing
   for those loses no `gentle`, `steady` or `sprint` pull.
7. An hour's rowing passes in seconds, in constant memory, with or without the monitor.
8. A speed is the counts between two edges that the wheel really crossed, over the time between
   them. While the wheel turns one way with no illegal step or lapse, that's whole cycles of four
   counts, even for the first speed, or one that's judged against a threshold. Every speed covers at
   least 200 ticks, and a counted one covers a `window` too.
9. A wheel that keeps turning is read, and one that only rocks across two or three edges doesn't go
   on showing the speed that it had before.
10. No metre or second is lost or counted twice. The totals never go down, and whenever the rower is
    resting they're the sums of the summaries, give or take rounding, with exactly one summary for
    each stroke counted. If the rower finishes during a drive, its summary comes first, and the
    driver counts that stroke when the drive ends.
11. The monitor changes no position, reading or stroke, and a caller who doesn't use it is no
    slower.
12. The monitor's answers are the same however the samples are cut into buffers or given singly, and
    whichever way round the lines are wired. Chatter and rest add no metres.
13. The drag factor is measured from coasting alone, above 300 rpm, and never across an illegal step
    or a lapse. It's always positive and finite. A new one takes effect with its stroke's summary,
    and never changes metres already counted.
14. Each split is reported once and in order, as soon as the metres reach it.
15. Once the rower has finished, a coasting wheel adds no metres and no rowing time. Finishing
    resets nothing, and changes nothing if the rower is already resting. Nor does it cancel a pull
    that hasn't been recognized yet, even one that's already over. That pull is the next stroke, and
    its coasting counts until its usual end or another finish.
16. A caller who never finishes gets the same answers as if there were no such call, and is no
    slower.
17. Each lapse is reported and counted once, at the sample after it, and is left out of the speed.
    Even sampling is never a lapse, with any timer. The position and the illegal steps follow the
    lines alone, lapse or no lapse.

## Other rules
- After an illegal step, counting carries on from the new state. The two counts that were missed
  stay missed, and the gap that held them is left out of the speed. Uneven edges may show in that
  one speed.
- A lapse is left out of the speed in the same way, up to the first new edge after the sample that
  reports it. That edge may be a bounce, so chatter may show in that one speed too. If no gap is
  free of lapses, the last speed stands. A summary doesn't count them.
- A wheel that outruns the sampling reads no faster than one count a sample, so its strokes may be
  missed or made up. If no gap is free of illegal steps, the last speed stands. If every step is
  illegal, the wheel reads as stopped. Each illegal step is reported. Three counts in one sample
  look like a step back, which no driver can detect, so a wheel that fast can read as turning back.
- The last speed stands until the next reading or the stop. Below one count in `stop_after`, the
  wheel reads as stopped.
- From rest, the first reading needs at least five new edges. The driver's very first step only sets
  its direction, so then it takes six. It also covers a millisecond, or a shorter `window`.
- A counting window opens and closes on an edge, so it can run over by one cycle.
- A new edge that undoes some of the movement since the last reading needn't wait for a whole cycle.
  So a wheel that rocks soon reads zero, though it hasn't stopped.
- A stamp's bits above the timer's width are ignored.
- A stroke runs from the lowest smoothed speed of one rise to its highest, whichever way the wheel
  turns. It's reported once the speed has fallen by a swing, has set no new peak for a plateau, or
  has stopped, or at the reading after a hard drive has levelled off. A pull that has begun by then
  has its catch there.
- A drive only counts as hard if its gain is over three times what noise could account for. The
  README's 0.2 s is two thirds of a `plateau`, and no drive levels off if that's over 31 readings.
- The readings jump about if one of the last 63 is more than a swing below both of its neighbours.
  For that and for judging a rise, a fall or a level, readings under 10 ms are joined.
- A stroke from rest is measured from the first reading.
- A stroke with illegal steps in it is reported like any other.
- A pull that's too light to speed the wheel up by a swing isn't a stroke, and once a plateau has
  passed it's no part of the next one. Nor is starting the driver on a spinning wheel a stroke.
- The end of a light pull takes a plateau and up to three readings to show. A pull that comes sooner
  may be joined to it, so that they make one stroke, whose catch is the light pull's. Pulls that are
  joined make no stroke unless together they speed the wheel up by a swing.
- The simulator rounds each stroke or coast down to whole samples. It works out the speed once in 32
  samples, so its pulls are rough with samples over 5 ms apart, and one can be missed at 20 ms.
- The monitor recognizes a stroke as soon as the smoothed speed has risen by a swing and noise can't
  account for that, which is before the driver counts it. The metres from its catch up to that
  reading are the new stroke's, at the old factor. A light pull on a coarse encoder may be
  recognized up to a plateau after its peak, and the monitor then takes that reading for the peak.
- A stroke that ends at the stop includes the `stop_after` of silence that showed it.
- The metres come from the counts between one reading's edge and the next's, in either direction. So
  the counts that an illegal step missed add none. An illegal step during a rest is in no summary.
- With a `plateau` over 6 s, a drive may still be open 6 s after its highest speed. The totals then
  wait. They catch up if a higher peak comes, and otherwise the summary comes when the drive ends
  or the rower finishes. Either way, that stroke ended at the 6 s limit.
- If the rower finishes during a drive, the stroke's peak is its highest speed so far. The rest of
  that drive is rest, and so is a pull that the driver joins to it, since that has no catch.
