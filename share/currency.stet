// The currencies on offer are those in which it makes sense to round a year's pay to 1,000.
pub table Currency | code: Str | label: Str {
  usd              | "USD"     | "US dollars"
  eur              | "EUR"     | "Euros"
  gbp              | "GBP"     | "Pounds sterling"
  chf              | "CHF"     | "Swiss francs"
  cad              | "CAD"     | "Canadian dollars"
  aud              | "AUD"     | "Australian dollars"
  nzd              | "NZD"     | "New Zealand dollars"
}

// Whether an amount was typed with the sign or the code of any of them.
pub fn is_marked_in(amount: Str) -> Bool {
  typed = amount.upper_ascii()
  ["$", "€", "£", "FR"].any(sign => typed.contains(sign))
    or Currency.all.any(currency => typed.contains(currency.code))
}
