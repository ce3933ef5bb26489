test "any band and any dot fit on the chart" (from: bands.Years, thousands: u8, dot: Figures) {
  band = Band { from, to: 60, people: 5, median: (Int(thousands) + 1) * 1_000 }
  scale = Scale.fitting([band], [dot])
  expect 0.0 <= scale.left(band) < scale.right(band) <= 100.0
  expect 0.0 < scale.pay.y(band.median) < 100.0
  expect 0.0 < scale.x(dot.years) < 100.0 and 0.0 < scale.pay.y(dot.pay) < 100.0
  expect (scale.left(band) < scale.x(dot.years) < scale.right(band)) == (dot.years >= from)
  expect 2 <= scale.pay.ticks().size <= 7
}

test "at every year of experience, a dot is drawn inside its own band and no other" {
  for first_of_second in 1..=60 {
    junior = Band { from: 0, to: first_of_second - 1, people: 5, median: 40_000 }
    senior = Band { from: first_of_second, to: 60, people: 5, median: 60_000 }
    for years in 0..=60 {
      scale = Scale.fitting([junior, senior], [Figures { years, pay: 50_000 }])
      around =
        [junior, senior].filter(band => scale.left(band) < scale.x(years) < scale.right(band))
      expect around == [if years < first_of_second { junior } else { senior }]
      expect scale.left(junior) == 0.0 and scale.right(senior) == 100.0
      expect scale.right(junior) == scale.left(senior)
    }
  }
}

test "at the least and the most pay, a dot is on the chart and on the right side of the median" {
  for median in [1_000, 2_000, 9_999_000, 10_000_000] {
    for amount in [1_000, 1_001, 9_999_999, 10_000_000] {
      band = Band { from: 0, to: 60, people: 5, median }
      axis = Scale.fitting([band], [Figures { years: 0, pay: amount }]).pay
      expect 0.0 < axis.y(amount) < 100.0 and 0.0 < axis.y(median) < 100.0
      expect (axis.y(amount) < axis.y(median)) == (amount > median)
      expect (axis.y(amount) == axis.y(median)) == (amount == median)
      expect axis.ticks().last() == axis.top and 2 <= axis.ticks().size <= 7
    }
  }
}
