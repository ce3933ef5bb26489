// Entries that several tests use, and what's published from them. Each entry is years of experience
// and pay.
import ./bands { Band, Years }
import ./pay { Pay }

// These make two bands:
// - 0 to 3 years has five people, whose median of 44,400 rounds to 44,000.
// - 4 to 9 years has five, and the three after them join it. Their median of 67,500 rounds to
//   68,000.
pub const editors: List<(Years, Pay)> = [
  (6, 71_400), (0, 38_000), (1, 44_400), (1, 41_000), (3, 52_000), (3, 47_500), (5, 58_000),
  (7, 61_000), (8, 66_000), (9, 64_000), (14, 69_000), (22, 88_000), (37, 240_000),
]

pub const five_juniors: List<(Years, Pay)> = [
  (3, 40_000), (3, 42_000), (3, 44_000), (3, 46_000), (3, 48_000),
]

pub const juniors_band = Band { from: 0, to: 60, people: 5, median: 44_000 }

// The fifth lowest percentage is 87.5, and the fifth highest is exactly 112.
pub const twenty_editors: List<(Years, Pay)> = [
  (1, 34_000), (1, 36_000), (1, 40_000), (1, 44_000), (1, 50_000),
  (5, 40_000), (5, 47_000), (5, 50_000), (5, 56_000), (5, 60_000),
  (10, 45_000), (10, 52_500), (10, 60_000), (10, 63_000), (10, 68_500),
  (20, 56_000), (20, 76_000), (20, 80_000), (20, 84_000), (20, 120_000),
]

pub const editors_bands: List<Text> = [
  "0-1: 40000, 34000 to 45000",
  "2-5: 50000, 43000 to 56000",
  "6-10: 60000, 52000 to 68000",
  "11-60: 80000, 69000 to 90000",
]

pub const editors_medians: List<Text> = ["0-1: 40000", "2-5: 50000", "6-10: 60000", "11-60: 80000"]

// The percentages are 0 and 101.
pub fn at_both_limits() -> List<(Years, Pay)> {
  amounts: List<Pay> = [1_000, 9_999_000, 9_999_000, 10_000_000]
  amounts.flat_map(amount => List.filled(5, (Years(3), amount)))
}

pub fn describe(band: Band) -> Text {
  range = band.range.map(it => ", {it.low} to {it.high}") else ""
  "{band.from}-{band.to}: {band.median}{range}"
}
