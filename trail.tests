// With 12 counts to a turn, two edges' errors come to 2 rpm over a second, and a little for the
// sample and the tick. The readings are 100 ms apart.
fn trail_of(rpms: [F64], ticks: Int = 100_000) -> Trail {
  var trail = Trail(Settings { counts_per_turn: 12, timer_hertz: 1_000_000, timer_bits: 16 })
  for rpm in rpms { trail.add(Measurement { rpm, ticks, mode: :counting }, 0) }
  trail
}

test "a change between two readings has to be more than their edges could account for" {
  expect not trail_of([500.0, 540.0]).has_sped_up() and trail_of([500.0, 541.0]).has_sped_up()
  expect not trail_of([540.0, 500.0]).has_slowed() and trail_of([541.0, 500.0]).has_slowed()
  expect trail_of([-500.0, -541.0]).has_sped_up() and not trail_of([500.0, 541.0]).has_slowed()
}

test "a smaller change shows once it has lasted" {
  readings = each(4, 5)
  trail = trail_of(List.filled(10, 500.0) + List.filled(readings, 510.0))
  expect trail.has_sped_up() == (readings == 5)
}

test "a restart forgets a change, and keeps the reading that it was made at" {
  var trail = trail_of([500.0, 600.0])
  trail.restart()
  expect not trail.has_sped_up()
  trail.add(Measurement { rpm: 550.0, ticks: 100_000, mode: :counting }, 0)
  expect trail.has_slowed() and not trail.has_sped_up()
}

test "a reading with a fault in it is in more doubt" {
  var trail = trail_of([500.0])
  rpm = each(600.0, 601.0)
  trail.add(Measurement { rpm, ticks: 100_000, mode: :counting }, 1)
  expect trail.has_sped_up() == (rpm == 601.0)
}

test "short readings are joined, so the trail reaches as far back" {
  expect trail_of(List.filled(1000, 500.0) + List.filled(1000, 520.0), 300).has_sped_up()
}

test "a dip is a reading below both of its neighbours, in the last 63" {
  expect not trail_of([500.0, 490.0, 600.0, 700.0, 600.0]).has_dip(10.0)
  later = each(1, 61, 62)
  trail = trail_of([500.0, 489.0] + List.filled(later, 500.0))
  expect trail.has_dip(10.0) == (later < 62)
}
