test "the law of position's run ends two counts on" {
  expect follow_a_chattering_run().position() == 2
}

test "the law of wrapping's run ends with the true speed" {
  (narrow, wide) = compare_a_wrapping_run()
  expect narrow == wide and narrow.report?.reading?.rpm == 100.0
}
