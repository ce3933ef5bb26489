// How the page words its figures.
import locale
import ../../share/bands { Band, max_years }
import ../../share/currency { Currency }
import ../../share/pay { UsualRange, rounding_step }

pub fn money(amount: Int, currency: Currency) -> Text {
  locale.money(amount, currency.code, decimals: 0)
}

// Shortens whole thousands, as in "$68K", unless that would round them. The browser always keeps
// two digits, and has kept the rest if the next thousand on each side reads differently.
pub fn short_money(amount: Int, currency: Currency) -> Text {
  short = compact(amount, currency)
  is_exact = has_two_leading_digits(amount)
    or [-rounding_step, rounding_step].all(step => compact(amount + step, currency) != short)
  if is_exact { short } else { money(amount, currency) }
}

fn compact(amount: Int, currency: Currency) -> Text {
  locale.money(amount, currency.code, compact: true)
}

// Whether only zeros follow the first two digits.
fn has_two_leading_digits(amount: Int) -> Bool {
  amount < 100 or (amount % 10 == 0 and has_two_leading_digits(amount / 10))
}

pub fn years(count: Int) -> Text { count.with_noun("year", "years") }

pub fn turnout(in_fives: Int) -> Text {
  if in_fives == 0 { "Fewer than 5" } else { "{in_fives} or more" }
}

pub fn year_range(band: Band) -> Text {
  if band.to == max_years { return "{band.from}+" }
  if band.from == band.to { "{band.from}" } else { "{band.from}–{band.to}" }
}

pub fn experience(band: Band) -> Text {
  if band.from == band.to { years(band.from) } else { "{year_range(band)} years" }
}

pub fn band_summary(band: Band, currency: Currency) -> Text {
  summary = "{experience(band)}: {money(band.median, currency)}, from {band.people} people"
  range = band.range else return summary
  "{summary}. Usual range: {usual_range(range, currency)}"
}

pub fn usual_range(range: UsualRange, currency: Currency) -> Text {
  "{money(range.low, currency)} to {money(range.high, currency)}"
}

pub fn median_range(shown: [Band], currency: Currency) -> Text {
  medians = shown.map(band => Int(band.median))
  (some(lowest), some(highest)) = (medians.min(), medians.max()) else return ""
  if lowest == highest {
    "Median {money(lowest, currency)}"
  } else {
    "Medians from {money(lowest, currency)} to {money(highest, currency)}"
  }
}

// How far `amount` is from `base`, as in "+4.5%".
pub fn change(base: Int, amount: Int) -> Text {
  size = locale.percent(F64((amount - base).abs()) / F64(base), decimals: 1)
  if amount > base { "+{size}" } else if amount < base { "−{size}" } else { size }
}

pub fn range_gap(amount: Int, range: UsualRange, currency: Currency) -> Text {
  if amount < range.low {
    return "{money(range.low - amount, currency)} below the usual range"
  }

  if amount > range.high {
    return "{money(amount - range.high, currency)} above the usual range"
  }

  "Within the usual range"
}

pub fn gap(over_median: Int, currency: Currency) -> Text {
  if over_median == 0 { return "Right at the median" }
  side = if over_median > 0 { "above" } else { "below" }
  "{money(over_median.abs(), currency)} {side} the median"
}

pub const restore_advice = "If the server was restored from a backup, call this round off."
