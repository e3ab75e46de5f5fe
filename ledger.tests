// Each count is a metre.
fn ledger() -> Ledger {
  Ledger { radians_per_count: 1.0, inertia: 0.1, drag_factor: 2_800_000.0 }
}

// The wheel turns ten counts in each second, and makes one illegal step.
fn Ledger.at(edit self, seconds: Int, trend: Trend) -> Summary? {
  @add(mark_at(seconds * 1s, seconds * 10, seconds), trend)
}

fn mark_at(at: Duration, counts: Int, illegal_steps: Int) -> Mark {
  Mark { at, counts, illegal_steps, faults: illegal_steps }
}

fn rowed_for(seconds: Int) -> Rowed { Rowed { metres: F64(seconds * 10), time: seconds * 1s } }

fn summary_of(number: Int, seconds: Int, recovery: Duration) -> Summary {
  Summary {
    number,
    rowed: rowed_for(seconds),
    recovery,
    illegal_steps: seconds,
    drag_factor: 2_800_000.0,
    is_measured: false,
  }
}

// The catch is at 2 s, and the peak at 4 s.
fn after_a_drive() -> Ledger {
  var book = ledger()
  expect book.at(1, :lowest) is none and book.at(2, :lowest) is none
  expect book.at(3, :undecided) is none and book.totals == Rowed {}
  expect book.at(4, :driving(4s)) is none and book.totals == rowed_for(2)
  book
}

test "a stroke ends at the next catch, once that's recognized" {
  var book = after_a_drive()
  expect book.at(5, :lowest) is none and book.at(6, :lowest) is none
  expect book.at(7, :undecided) is none and book.totals == rowed_for(5)
  expect book.at(8, :driving(8s)) == summary_of(1, 4, 2s) and book.totals == rowed_for(6)
  expect book.at(9, :stopped) == summary_of(2, 3, 1s) and book.totals == rowed_for(7)
}

test "a stroke ends at the first reading that's 6 s after its peak, and rest adds nothing" {
  var book = after_a_drive()
  end = each(10, 13)
  expect book.at(9, :lowest) is none
  expect book.at(end, :lowest) == summary_of(1, end - 2, end * 1s - 4s)
  expect book.at(20, :lowest) is none and book.at(21, :stopped) is none
  expect book.totals == rowed_for(end - 2)
}

test "a catch that's placed before the last stroke's end counts from that end" {
  var book = after_a_drive()
  expect book.at(9, :lowest) is none and book.at(10, :undecided) == summary_of(1, 8, 6s)
  expect book.at(11, :driving(11s)) is none and book.totals == rowed_for(9)
  expect book.at(12, :stopped) == summary_of(2, 2, 1s)
}

test "a catch that's recognized just as the 6 s run out is the end" {
  var book = after_a_drive()
  expect book.at(9, :lowest) is none and book.at(10, :driving(10s)) == summary_of(1, 7, 5s)
}

test "a drive that's recognized after its peak has its recovery from then" {
  var book = after_a_drive()
  expect book.at(5, :lowest) is none and book.at(6, :undecided) is none
  expect book.at(7, :driving(6s)) == summary_of(1, 3, 1s) and book.at(8, :driving(6s)) is none
  expect book.at(9, :stopped) == summary_of(2, 4, 2s)
}

test "a drive that's still open 6 s after its peak ends there" {
  var book = after_a_drive()
  expect book.at(10, :driving(4s)) is none and book.at(11, :driving(4s)) is none
  expect book.at(12, each(:lowest, :stopped)) == summary_of(1, 8, 6s)
  expect book.totals == rowed_for(8)
}

test "such a drive catches up if it sets a higher peak" {
  var book = after_a_drive()
  expect book.at(10, :driving(4s)) is none and book.at(11, :driving(4s)) is none
  expect book.at(12, :driving(12s)) is none and book.totals == rowed_for(10)
}

test "finishing ends a stroke at the latest reading, and not at its lowest" {
  var book = after_a_drive()
  expect book.at(5, :lowest) is none and book.at(6, :undecided) is none
  expect book.finish() == summary_of(1, 4, 2s) and book.finish() is none
  expect book.at(7, :lowest) is none and book.at(11, :stopped) is none
  expect book.totals == rowed_for(4)
}

test "a catch that's placed before the finish counts from the finish" {
  var book = after_a_drive()
  expect book.at(5, :lowest) is none and book.at(6, :undecided) is none
  expect book.finish()?.number == 1
  expect book.at(7, :driving(7s)) is none and book.at(8, :stopped) == summary_of(2, 2, 1s)
}

test "after a finish during a drive, the rest of that drive adds nothing" {
  var book = after_a_drive()
  expect book.finish() == summary_of(1, 2, 0s)
  expect book.at(5, :driving(5s)) is none and book.finish() is none
  expect book.at(6, each(:lowest, :stopped)) is none and book.at(7, :lowest) is none
  expect book.totals == rowed_for(2)
  expect book.at(8, :driving(8s)) is none and book.at(9, :stopped) == summary_of(2, 2, 1s)
}

test "finishing doesn't take an open drive past its 6 s" {
  var book = after_a_drive()
  expect book.at(10, :driving(4s)) is none and book.at(11, :driving(4s)) is none
  expect book.finish() == summary_of(1, 8, 6s)
  expect book.at(12, :driving(12s)) is none and book.totals == rowed_for(8)
}

test "a new factor takes effect with its summary, and only for the metres after it" {
  // Each count is a microradian, and 1/speed grows by 0.001 in each second from the peak at 4 s.
  var book = Ledger { ..after_a_drive(), radians_per_count: 1e-6 }, counts = 40
  for tenths in 41..=60 {
    counts += (1e5 / (0.01 + 0.0001 * (F64(tenths) - 40.5))).to_int() else panic("it's finite")
    expect book.add(mark_at(tenths * 100ms, counts, 4), :lowest) is none
  }

  before = book.totals.metres
  summary = book.add(mark_at(7s, counts + 1_000_000, 4), :driving(7s))
  expect summary?.is_measured == true and summary?.drag_factor == book.drag_factor
  expect book.drag_factor.is_near(100.0, 0.001) and book.totals.metres.is_near(before + 1.0, 1e-9)

  _ = book.add(mark_at(8s, counts + 2_000_000, 4), :driving(8s))
  expect book.totals.metres.is_near(before + 1.0 + 0.032932, 1e-6)
}

test "no factor is measured across an illegal step" {
  var book = Ledger { ..after_a_drive(), radians_per_count: 1e-6 }, counts = 40, illegal_steps = 4
  is_faulty = each(false, true)
  for tenths in 41..=60 {
    counts += (1e5 / (0.01 + 0.0001 * (F64(tenths) - 40.5))).to_int() else panic("it's finite")
    if is_faulty and tenths % 5 == 0 { illegal_steps += 1 }
    expect book.add(mark_at(tenths * 100ms, counts, illegal_steps), :lowest) is none
  }

  expect book.add(mark_at(6.5s, counts, illegal_steps), :stopped)?.is_measured == not is_faulty
}
