test "the median is the middle pay, however extreme the others are" {
  expect rounded_median([10_000_000, 52_000, 1_000, 61_000, 48_000]) == 52_000
}

test "an even number of people meet halfway" {
  expect rounded_median([90_000, 40_000, 50_000, 60_000, 30_000, 70_000]) == 55_000
}

test "the median is rounded once, to the nearest thousand, and a tie goes up" {
  expect rounded_median([52_499]) == 52_000
  expect rounded_median([52_500]) == 53_000
  expect rounded_median([52_499, 52_500]) == 52_000
}
