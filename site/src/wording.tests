import messages
import ./scale { PayAxis }

// Returns the amount that someone would take a label for.
fn read_back(label: Str) -> Int? {
  unit = if label.ends_with("M") {
    1_000_000.0
  } else if label.ends_with("K") {
    1_000.0
  } else {
    1.0
  }

  number = label.bytes.filter(byte => byte.is_digit() or byte == '.').utf8_lossy()
  ((try number.to_float()) * unit).round().to_int()
}

test "every median that can be published, and each grid line on its chart, is labeled exactly" {
  with Intl = messages.English {} {
    for median in 1_000..=10_000_000 by 1_000 {
      for amount in PayAxis.fitting([median]).ticks() + [median] {
        expect read_back(short_money(amount, :usd)) == amount
      }
    }
  }
}

test "both ends of a range are within it, and a dollar more or less isn't" {
  range = UsualRange { low: 43_000, high: 56_000 }
  with Intl = messages.English {} {
    expect [42_999, 43_000, 56_000, 56_001].map(amount => range_gap(amount, range, :usd)) == [
      "$1 below the usual range",
      "Within the usual range",
      "Within the usual range",
      "$1 above the usual range",
    ]
  }
}
