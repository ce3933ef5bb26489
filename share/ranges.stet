// Gives each band a usual range. Five people are too few to show a spread safely, so that's taken
// from the whole job type, and laid around each band's median.
import ./bands { Band, Figures }
import ./pay { Pay, RoundedPay, UsualRange, rounding_step }

pub const min_entries = 20

// Returns one job type's bands as they're published.
pub fn published_bands(entries: [Figures], publishes_ranges: Bool) -> List<Band> {
  claim never panics

  // Ranges change nothing else about the bands.
  spec plain = bands.build(entries)
  claim result.size == plain.size
  claim every i, band in result { Band { ..band, range: none } == plain[i] }

  claim every band in result {
    (band.range is not none) == (publishes_ranges and entries.size >= 20)
  }

  // A range never makes a median look unusual, nor a quarter of the people on either side.
  claim every band in result {
    if band.range is some(range) { range.low <= band.median <= range.high }
  }

  claim if entries.size > 0 {
    4 * entries.count(entry => is_below(entry, result)) < entries.size
  }

  claim if entries.size > 0 {
    4 * entries.count(entry => is_above(entry, result)) < entries.size
  }

  built = bands.build(entries)
  if not publishes_ranges or entries.size < min_entries { return built }
  ratios = entries.map(entry => ratio_of(entry, built))
  (low, high) = (low_percent(ratios), high_percent(ratios))
  ranged = built.map(band => Band { ..band, range: around(band.median, low, high) })

  // Whoever is outside their band's range is outside those percentages too.
  prove every entry in entries {
    if is_below(entry, ranged) { ratio_of(entry, built).is_under(low) }
  }

  prove every entry in entries {
    if is_above(entry, ranged) { ratio_of(entry, built).is_over(high) }
  }

  proof no_more_pass(entries, ratios, entry => is_below(entry, ranged), it => it.is_under(low))
  proof no_more_pass(entries, ratios, entry => is_above(entry, ranged), it => it.is_over(high))
  ranged
}

// Someone's pay over their own band's median, as an exact fraction.
data Ratio { pay: Pay, median: RoundedPay }

fn ratio_of(entry: Figures, built: [Band]) -> Ratio {
  proved require built.size > 0, every i in 1..built.size { built[i].from == built[i - 1].to + 1 }
  claim result.pay == entry.pay
  claim every band in built {
    if band.from <= entry.years <= band.to { result.median == band.median }
  }

  proof bands.neighbors_cover_once(built, entry.years)
  band = built.first_where(it => it.covers(entry.years)) else panic("the bands cover every year")
  Ratio { pay: entry.pay, median: band.median }
}

// Rounding keeps the order, so this and `high_percent` can round before they sort.
fn low_percent(ratios: [Ratio]) -> Int {
  require not ratios.is_empty()

  // It's the highest, up to 100, that has fewer than a quarter under it.
  claim 0 <= result <= 100 and 4 * ratios.count(it => it.is_under(result)) < ratios.size
  claim result == 100 or 4 * ratios.count(it => it.is_under(result + 1)) >= ratios.size

  percents = ratios.map(it => 100 * it.pay / it.median)
  kth = ranked(percents, ratios.size.ceil_div(4) - 1)
  proof no_more_pass(percents, ratios, it => it <= kth, it => it.is_under(kth + 1))
  min(kth, 100)
}

fn high_percent(ratios: [Ratio]) -> Int {
  require not ratios.is_empty()

  // It's the lowest, from 100 on, that has fewer than a quarter over it.
  claim result >= 100 and 4 * ratios.count(it => it.is_over(result)) < ratios.size
  claim result == 100 or 4 * ratios.count(it => it.is_over(result - 1)) >= ratios.size

  percents = ratios.map(it => (100 * it.pay).ceil_div(it.median))
  kth = ranked(percents, ratios.size - ratios.size.ceil_div(4))
  proof no_more_pass(percents, ratios, it => it >= kth, it => it.is_over(kth - 1))
  max(kth, 100)
}

// Returns the value that's at this index once they're in order.
fn ranked(values: [Int], at: Int) -> Int {
  require 0 <= at < values.size
  claim values.has(result)
  claim values.count(it => it < result) <= at < values.count(it => it <= result)
  claim values.count(it => it > result) < values.size - at <= values.count(it => it >= result)

  in_order = values.sorted()
  in_order[at]
}

fn around(median: RoundedPay, low: Int, high: Int) -> UsualRange {
  require 0 <= low <= 100 <= high
  claim result.low <= median <= result.high

  // Each end is rounded outward to the next 1,000, unless that's past the limits of pay.
  claim (result.low == 1_000 or 100 * result.low <= median * low)
    and median * low < 100 * (result.low + 1_000)
  claim (result.high == 10_000_000 or 100 * result.high >= median * high)
    and median * high > 100 * (result.high - 1_000)

  from = median * low / (100 * rounding_step) * rounding_step
  to = (median * high).ceil_div(100 * rounding_step) * rounding_step
  UsualRange { low: max(from, 1_000), high: min(to, 10_000_000) }
}

proof fn no_more_pass<A: Exact, B: Exact>(
  first: [A],
  second: [B],
  strict: fn(A) -> Bool,
  loose: fn(B) -> Bool,
) {
  require first.size == second.size
  require every i in 0..first.size {
    if strict(first[i]) { loose(second[i]) }
  }

  claim first.count(strict) <= second.count(loose)

  if first.size > 0 {
    no_more_pass(first[..first.size - 1], second[..second.size - 1], strict, loose)
  }
}

spec fn Ratio.is_under(self, percent: Int) -> Bool { 100 * @pay < @median * percent }

spec fn Ratio.is_over(self, percent: Int) -> Bool { 100 * @pay > @median * percent }

spec fn is_below(entry: Figures, published: [Band]) -> Bool {
  any band in published {
    band.from <= entry.years <= band.to and band.range is some(range) and entry.pay < range.low
  }
}

spec fn is_above(entry: Figures, published: [Band]) -> Bool {
  any band in published {
    band.from <= entry.years <= band.to and band.range is some(range) and entry.pay > range.high
  }
}
