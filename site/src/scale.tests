test "any band and any dot fit on the chart" (from: bands.Years, thousands: u8, dot: Figures) {
  band = Band { from, to: 60, people: 5, median: (Int(thousands) + 1) * 1_000 }
  scale = Scale.fitting([band], [dot])
  expect 0.0 <= scale.left(band) < scale.right(band) <= 100.0
  expect 0.0 < scale.pay.y(band.median) < 100.0
  expect 0.0 < scale.x(dot.years) < 100.0 and 0.0 < scale.pay.y(dot.pay) < 100.0
  expect (scale.left(band) < scale.x(dot.years) < scale.right(band)) == (dot.years >= from)
  expect 2 <= scale.pay.ticks().size <= 7
}
