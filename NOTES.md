# Notes

## Open questions
None so far.

## Rules that must always hold
1. The position is exactly the wheel's count, as long as no state goes unsampled, even if a line
   chatters at an edge.
2. A sample in which both lines change is always reported as illegal, and never moves the count.
3. The timer's wraparound never corrupts a speed.
4. The speed is good from the first slow pull to a full sprint. Chatter isn't speed, and a wheel
   that has gone silent reads zero.
5. The driver doesn't dither between timing and counting. It changes only at the threshold for that
   direction.
6. Every stroke is counted once, and a wheel that's only coasting makes none.
7. An hour's rowing passes in seconds, in constant memory.
