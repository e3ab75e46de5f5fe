test "500 m in 100 s is a pace of 100 s, and 350 W" {
  rowed = Rowed { metres: 500.0, time: 100s }
  expect rowed.pace() == 100.0 and rowed.watts() == 350.0
}

test "with no metres or no time, there's no pace and no watts" {
  rowed = each(Rowed {}, Rowed { metres: 1.0 }, Rowed { time: 1s })
  expect rowed.pace() is none and rowed.watts() is none
}
