// A driver that also gives the rower's figures: metres, pace, watts, drag factor and splits.
//
// It looks at its driver after each reading. The driver knows nothing of that, so a caller who only
// wants a driver pays nothing for it.

pub module

must only panic explicitly

import ./figures { Total }
import ./flywheel { Driver, Lines, Reading, Report, Settings }
import ./ledger { Ledger, Mark }
import ./splits { no_splits }

pub type DragFactor = figures.DragFactor

pub type Setup = figures.Setup
pub type Rowed = figures.Rowed
pub type Summary = figures.Summary
pub type Split = figures.Split
pub type Splits = splits.Splits

// What one sample showed. Only a sample with a reading has more than the driver's report.
pub data Update { report: Report, summary: Summary? = none, splits: Splits = no_splits(0.0) }

pub type Monitor {
  pub readonly driver: Driver,
  internal readonly ledger: Ledger,
  latest_splits: Splits,

  // The edge that had been crossed last at the latest reading, and the counts turned up to then.
  edge: Int = 0,
  counts: Total = 0,
}

// The strokes that the driver has counted, and the one that it will count when its drive ends.
internal spec fn Monitor.strokes_begun(self) -> Int {
  @driver.stroke_count() + Int(@driver.trend() is :driving(_))
}

// Whether the ledger has kept up with the driver.
internal spec fn Monitor.is_level(self) -> Bool {
  is_drive = @driver.trend() is :driving(_)
  @ledger.is_ready(@driver.elapsed(), @counts)
    and @ledger.is_in_drive() == is_drive
    and @ledger.strokes() == @strokes_begun()
}

// Starts from a first sample, with the rower resting.
pub fn Monitor.new(settings: Settings, setup: Setup, stamp: u32, lines: Lines) -> Monitor {
  claim result.is_level() and result.totals() == Rowed {}
  claim result.latest_splits.ended == 0 and result.latest_splits.length == setup.split_length

  Monitor {
    driver: Driver(settings, stamp, lines),
    ledger: Ledger(settings, setup),
    latest_splits: no_splits(setup.split_length),
  }
}

// Takes the next sample, as `Driver.push` does.
pub inline fn Monitor.push(edit self, stamp: u32, lines: Lines) -> Update {
  claim never allocates

  // The driver does just what it would by itself.
  spec was = old self
  claim identical(
    (@driver.model(), result.report),
    was.driver.model().sample(@driver.timer.now(), lines),
  )
  claim @driver.timer.count == was.driver.timer.count_at(stamp)

  claim @ledger.has_factor_of(was.ledger, result.summary)
  claim if @ledger.activity == :cut_short { was.ledger.activity == :cut_short }
  claim if was.is_level() { @is_level() }
  claim if was.is_level() { @ledger.has_grown_from(was.ledger) }
  claim if was.is_level() { @ledger.accounts_for(was.ledger, result.summary) }

  // An update's splits go on from the last one's, up to the last that the metres have reached.
  claim identical(@latest_splits.length, was.latest_splits.length)
  claim if result.report.reading is none {
    result.splits.given == result.splits.ended
      and identical((@latest_splits, @totals()), (was.latest_splits, was.totals()))
  } else {
    identical(result.splits, @latest_splits)
      and result.splits.given == was.latest_splits.ended
      and result.splits.ends_at(@totals())
  }

  @follow(@driver.push(stamp, lines))
}

// Takes a buffer of samples, with the same effect as pushing each in turn. `receive` gets the index
// and the update of each sample that's illegal, follows a lapse or has a reading. If it fails, the
// samples after that one aren't taken.
pub fn Monitor.feed<E>(edit self, stamps: [u32], lines: [Lines], receive: fn(Size, Update) fails E)
    fails E {
  require stamps.size == lines.size

  var at: Size = 0
  while at < stamps.size {
    pause = feed_until_report(edit @driver, stamps[at..], lines[at..]) else return
    receive(at + pause.index, @follow(pause.report))
    at += pause.index + 1
  }
}

// Says that the rower has finished, which ends the stroke at the latest reading, and returns its
// summary. The rower then rests until the next catch, and nothing is reset. If the rower is already
// resting, it changes nothing and returns none.
pub fn Monitor.finish(edit self) -> Summary? {
  claim never allocates

  spec was = old self
  claim @ledger.is_resting() and (result is none) == was.ledger.is_resting()
  claim if result is none { identical(self, was) }

  // The driver, the splits and the totals are as they were.
  claim identical(self, Monitor { ..was, ledger: @ledger }) and identical(@totals(), was.totals())

  claim @ledger.has_factor_of(was.ledger, result) and @ledger.accounts_for(was.ledger, result)
  claim if was.is_level() { @is_level() }

  @ledger.finish()
}

data Pause { index: Size, report: Report }

// A receiver can't look at the driver, but one that fails leaves it at the sample that it reported.
fn feed_until_report(edit driver: Driver, stamps: [u32], lines: [Lines]) -> Pause? {
  require stamps.size == lines.size
  claim if result is some(pause) { pause.index < stamps.size }

  driver.feed(stamps, lines, (index, report) => fail Pause { index, report }) catch pause {
    if pause.index >= stamps.size { panic("a report is of a sample in the buffer") }
    return pause
  }

  none
}

// Takes the report of the sample that the driver is at. The update is built here because one that a
// call returns is in memory, which would slow `push` for every other sample too.
inline fn Monitor.follow(edit self, report: Report) -> Update {
  summary = @take_reading(report.reading else return Update { report })
  Update { report, summary, splits: @latest_splits }
}

fn Monitor.take_reading(edit self, reading: Reading) -> Summary? {
  edge = @driver.reading_edge()
  @counts = Total.of(i128(@counts) + (i128(edge) - @edge).abs())
    else panic("the wheel has turned under 2^63 counts")
  @edge = edge

  illegal_steps = Total.of(@driver.illegal_steps()) else panic("illegal steps only add up")
  faults = Total.of(@driver.faults()) else panic("faults only add up")
  mark = Mark { at: reading.at, counts: @counts, illegal_steps, faults }
  summary = @ledger.add(mark, @driver.trend())
  @latest_splits = @latest_splits.up_to(@ledger.totals)
  summary
}

// The metres and the rowing time so far.
pub fn Monitor.totals(self) -> Rowed { @ledger.totals }

pub fn Monitor.drag_factor(self) -> F64 { @ledger.drag_factor }
