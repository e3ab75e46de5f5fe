fn split(number: Int, time: Duration) -> Split {
  Split { number, rowed: Rowed { metres: 100.0, time } }
}

test "a split's end is interpolated, and the next one starts there" {
  first = no_splits(100.0).up_to(Rowed { metres: 90.0, time: 20s })
  second = first.up_to(Rowed { metres: 130.0, time: 24s })
  third = second.up_to(Rowed { metres: 150.0, time: 30s })
  expect first.list() == [] and second.list() == [split(1, 21s)] and third.list() == []
  expect third.up_to(Rowed { metres: 250.0, time: 50s }).list() == [split(2, 19s)]
}

test "a split that's reached exactly is given then, and only then" {
  totals = Rowed { metres: 100.0, time: 20s }
  reached = no_splits(100.0).up_to(totals)
  expect reached.list() == [split(1, 20s)] and reached.up_to(totals).list() == []
}

test "several splits can end at once" {
  three = no_splits(100.0).up_to(Rowed { metres: 350.0, time: 7s })
  expect three.list() == [split(1, 2s), split(2, 2s), split(3, 2s)]
  expect three.up_to(Rowed { metres: 400.0, time: 17s }).list() == [split(4, 11s)]
}
