# Notes

## Open questions
- Should the tuning be fitted to the hardware, or a poor fit refused? Any is accepted. With a 1 kHz
  timer and 64 counts to a turn, the defaults find 408 strokes in a row of 30. A `window` of 100 ms
  and a `smoothing` of 200 ms find 30.
- Should timing cover a whole cycle of four edges? It takes them to be evenly spaced. If every other
  edge is a tenth of a count late, a timed reading is out by up to 13%, and starting the driver on a
  spinning wheel sometimes makes a stroke.

## Rules that must always hold
1. The position is exactly the wheel's count, as long as no state goes unsampled, even if a line
   chatters at an edge. While a line has bounced back, it's the count that the lines show.
2. A sample in which both lines change is always reported as illegal, and never moves the count.
3. The timer's wraparound never corrupts a speed.
4. The speed is good from the first slow pull to a full sprint. Chatter isn't speed, and a wheel
   that has gone silent reads zero.
5. The driver doesn't dither between timing and counting. It changes only at the threshold for that
   direction.
6. Every stroke is counted once, and a wheel that's only coasting makes none.
7. An hour's rowing passes in seconds, in constant memory.

## Other rules
- After an illegal step, counting carries on from the new state. The two counts that were missed
  stay missed, and the gap that held them is left out of the speed.
- A wheel that outruns the sampling reads no faster than one count a sample, so its strokes may be
  missed or made up. If no gap is free of illegal steps, the last speed stands. If every step is
  illegal, the wheel reads as stopped. Each illegal step is reported. Three counts in one sample
  look like a step back, which no driver can detect, so a wheel that fast can read as turning back.
- The last speed stands until the next reading or the stop. Below one count in `stop_after`, the
  wheel reads as stopped.
- From rest, the first reading needs two new edges. The driver's very first step only sets its
  direction, so then it takes three.
- A counting window opens and closes on an edge, so it can run over by one gap.
- A stamp's bits above the timer's width are ignored.
- A stroke runs from the lowest smoothed speed of one rise to its highest, whichever way the wheel
  turns. It's reported once the speed has fallen by a swing, has set no new peak for a plateau, or
  has stopped.
- A stroke from rest is measured from the first reading.
- A stroke with illegal steps in it is reported like any other.
- A pull that's too light to speed the wheel up by a swing isn't a stroke, and once a plateau has
  passed it's no part of the next one. Nor is starting the driver on a spinning wheel a stroke.
- Where edges are about a plateau apart, as they are under 1 rpm by default, the end of a light pull
  may not show, and the next stroke may then begin with it.
- The simulator rounds each stroke or coast down to whole samples. It works out the speed once in 32
  samples, so its pulls are rough with samples over 5 ms apart, and one can be missed at 20 ms.
