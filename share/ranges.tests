import random
import ./bands { Years }
import ./samples { at_both_limits, describe, editors_bands, editors_medians, twenty_editors }

fn published(figures: [(Years, Pay)], publishes_ranges: Bool = true) -> List<Text> {
  entries = figures.map(((years, amount)) => Figures { years, pay: amount })
  published_bands(entries, publishes_ranges).map(describe)
}

test "twenty entries get ranges, in whatever order they come" {
  expect published(twenty_editors) == editors_bands
  expect published(twenty_editors.reversed()) == editors_bands
}

test "nineteen entries get medians alone, and so does a round that promised that" {
  expect published(twenty_editors[..19]) == ["0-1: 40000", "2-5: 50000", "6-60: 63000"]
  expect published(twenty_editors, publishes_ranges: false) == editors_medians
  expect published([]) == [] and published(twenty_editors[..4]) == []
}

test "outliers don't move a range" {
  var figures = copy twenty_editors
  figures[15] = (20, 1_000)
  figures[19] = (20, 10_000_000)
  expect published(figures) == editors_bands
}

test "a quarter of 21 entries is rounded up to six" {
  expect published(twenty_editors + [(20, 80_000)]) == [
    "0-1: 40000, 36000 to 44000",
    "2-5: 50000, 45000 to 55000",
    "6-10: 60000, 54000 to 66000",
    "11-60: 80000, 72000 to 88000",
  ]
}

test "a range includes its median, even if nearly everyone is on one side of that" {
  seniors: List<(Years, Pay)> = [
    (10, 90_000), (10, 95_000), (10, 100_000), (10, 110_000), (10, 120_000),
  ]
  expect published(List.filled(15, (Years(1), Pay(20_400))) + seniors)
    == ["0-1: 20000, 20000 to 21000", "2-60: 100000, 100000 to 102000"]
  expect published(List.filled(15, (Years(1), Pay(19_600))) + seniors)
    == ["0-1: 20000, 19000 to 20000", "2-60: 100000, 98000 to 100000"]
}

test "a range stays within the limits of pay" {
  expect published(at_both_limits()) == ["0-60: 9999000, 1000 to 10000000"]
}

// The rules for ranges allow this, and README.md gives it as a limit.
test "nineteen false entries can show one person's pay more closely than a median does" {
  decoys: List<(Years, Pay)> = List.filled(10, (Years(1), Pay(1_000)))
    + List.filled(4, (Years(1), Pay(10_000_000)))
    + List.filled(5, (Years(60), Pay(100_000)))
  expect published(decoys + [(1, 61_250)])[1] == "2-60: 100000, 100000 to 6125000"
}

// Follows NOTES.md word for word: it puts the exact percentages in order, and only then rounds.
fn ranges_by_the_notes(entries: [Figures]) -> List<(Int, Int)> {
  plain = bands.build(entries)
  var exact = List<(Int, Int)>()
  for band in plain {
    for entry in entries {
      if band.from <= entry.years <= band.to { exact.push((100 * entry.pay, band.median)) }
    }
  }

  exact.sort_with((a, b) => a.0 * b.1 < b.0 * a.1)
  var k = 0
  while 4 * k < entries.size { k += 1 }
  (lowest, highest) = (exact[k - 1], exact.reversed()[k - 1])
  low = min(lowest.0 / lowest.1, 100)
  high = max(highest.0 / highest.1 + Int(highest.0 % highest.1 != 0), 100)
  plain.map(band => {
    var from: Int = band.median, to: Int = band.median
    while from > 1_000 and 100 * from > band.median * low { from -= 1_000 }
    while to < 10_000_000 and 100 * to < band.median * high { to += 1_000 }
    (from, to)
  })
}

test "the ranges are those that NOTES.md describes" (seed: u64, extra: u8) {
  // Coarse steps make ties and whole percentages common, and fine ones make them rare.
  (step, steps) = [(1, 9_999_001), (1, 4_000), (500, 200), (3_333_000, 4)][each(0..4)]
  var rng = random.new(seed)
  spread = 1 + rng.below(61)
  entries = List.filled_by(20 + Int(extra) % 40, _ => Figures {
    years: rng.below(spread),
    pay: 1_000 + step * rng.below(steps),
  })

  found = published_bands(entries, true).filter_map(band => band.range)
  expect found.map(range => (Int(range.low), Int(range.high))) == ranges_by_the_notes(entries)
}
