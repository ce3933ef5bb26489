// Gives each band a usual range. Five people are too few to show a spread safely, so that's taken
// from the whole job type, and laid around each band's median.
import ./bands { Band, Figures }
import ./pay { Pay, RoundedPay, UsualRange, rounding_step }

pub const min_entries = 20

// Returns one job type's bands as they're published.
pub fn published_bands(entries: [Figures], publishes_ranges: Bool) -> List<Band> {
  // Ranges change nothing else about the bands.
  spec plain = bands.build(entries)
  claim result.size == plain.size
  claim every i, band in result { Band { ..band, range: none } == plain[i] }

  claim every band in result {
    (band.range is not none) == (publishes_ranges and entries.size >= 20)
  }

  // A range never makes a median look unusual, nor a quarter of the people on either side.
  claim every band in result {
    if band.range is some(range) { range.low <= band.median <= range.high }
  }

  claim if entries.size > 0 {
    4 * entries.count(entry => is_below(entry, result)) < entries.size
  }

  claim if entries.size > 0 {
    4 * entries.count(entry => is_above(entry, result)) < entries.size
  }

  built = bands.build(entries)
  if not publishes_ranges or entries.size < min_entries { return built }
  ratios = entries.map(entry => ratio_of(entry, built))
  (low, high) = (low_percent(ratios), high_percent(ratios))
  built.map(band => Band { ..band, range: around(band.median, low, high) })
}

// Someone's pay over their own band's median, as an exact fraction.
data Ratio { pay: Pay, median: RoundedPay }

fn ratio_of(entry: Figures, built: [Band]) -> Ratio {
  band = built.first_where(it => it.covers(entry.years)) else panic("the bands cover every year")
  Ratio { pay: entry.pay, median: band.median }
}

// Rounding keeps the order, so this and `high_percent` can round before they sort.
fn low_percent(ratios: [Ratio]) -> Int {
  require not ratios.is_empty()

  in_order = ratios.map(it => 100 * it.pay / it.median).sorted()
  min(in_order[ratios.size.ceil_div(4) - 1], 100)
}

fn high_percent(ratios: [Ratio]) -> Int {
  require not ratios.is_empty()

  in_order = ratios.map(it => (100 * it.pay).ceil_div(it.median)).sorted()
  max(in_order[ratios.size - ratios.size.ceil_div(4)], 100)
}

fn around(median: RoundedPay, low: Int, high: Int) -> UsualRange {
  require 0 <= low <= 100 <= high

  from = median * low / (100 * rounding_step) * rounding_step
  to = (median * high).ceil_div(100 * rounding_step) * rounding_step
  UsualRange { low: max(from, 1_000), high: min(to, 10_000_000) }
}

spec fn is_below(entry: Figures, published: [Band]) -> Bool {
  any band in published {
    band.from <= entry.years <= band.to and band.range is some(range) and entry.pay < range.low
  }
}

spec fn is_above(entry: Figures, published: [Band]) -> Bool {
  any band in published {
    band.from <= entry.years <= band.to and band.range is some(range) and entry.pay > range.high
  }
}
