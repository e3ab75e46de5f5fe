// Cuts the totals into splits of equal length.

must only panic explicitly

import ./figures { Rowed, Split, Total }

// The splits that ended while the totals went from `before` to `after`. That's nearly always none
// or one, but a heavy enough factor makes it any number, so each is worked out as it's asked for.
pub type Splits {
  internal readonly length: F64,
  before: Rowed = Rowed {},
  after: Rowed = Rowed {},

  // The numbers of the latest split that has been given, and of the last one that has ended.
  internal readonly given: Total = 0,
  internal readonly ended: Total = 0,

  // The rowing time up to the end of the latest split that has been given.
  given_time: Duration = 0s,
}

pub Splits is Equal

pub Splits is Iterator {
  fn next(edit self) -> Split? {
    claim (result is none) == (old @given >= @ended) and @ended == old @ended
    claim if result is some(split) { split.number == @given and @given == old @given + 1 }

    if @given >= @ended { return none }
    start = @given_time
    @given += 1
    @given_time = @end_of(@given)
    Split { number: @given, rowed: Rowed { metres: @length, time: @given_time - start } }
  }
}

internal fn no_splits(length: F64) -> Splits { Splits { length } }

// Whether the last of these is the last that fits in the totals.
internal spec fn Splits.ends_at(self, totals: Rowed) -> Bool {
  (totals.metres / @length).floor().to_int() == @ended
}

// The splits that follow these, now that the totals have grown.
internal fn Splits.up_to(self, totals: Rowed) -> Splits {
  claim result.given == @ended and result.ends_at(totals) and identical(result.length, @length)

  ended = (totals.metres / @length).floor().to_int(0, Int.max_value())
    else panic("there are under 2^63 splits")
  Splits {
    length: @length,
    before: @after,
    after: totals,
    given: @ended,
    ended,
    given_time: if @given < @ended { @end_of(@ended) } else { @given_time },
  }
}

// The distances here are in splits, and are rounded just as they were for `ended`.
fn Splits.end_of(self, number: Int) -> Duration {
  (from, to) = (@before.metres / @length, @after.metres / @length)
  seconds = (F64(number) - from) / (to - from) * (@after.time - @before.time).float_seconds()
  @before.time + (Duration.from_float_seconds(seconds) else panic("it ends between the totals"))
}
