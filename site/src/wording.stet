// How the page words its figures.
import locale
import ../../share/currency { Currency }

pub fn money(amount: Int, currency: Currency) -> Text {
  locale.money(amount, currency.code, decimals: 0)
}

pub fn years(count: Int) -> Text { count.with_noun("year", "years") }

pub fn turnout(in_fives: Int) -> Text {
  if in_fives == 0 { "Fewer than 5" } else { "{in_fives} or more" }
}
