// Annual pay, and the rounded figures that are published in its place.

pub const rounding_step = 1_000

pub type Pay = Int
  where 1_000 <= it <= 10_000_000, "Enter a whole year's pay, from 1,000 to 10,000,000."

pub type RoundedPay = Pay where it % rounding_step == 0

// Both ends are included.
pub data UsualRange { low: RoundedPay, high: RoundedPay } where low <= high

// For an odd number of people, `lower` and `upper` are the same person's pay.
pub fn rounded_median(pays: [Pay]) -> RoundedPay {
  require not pays.is_empty()

  // It's the median to the nearest 1,000, and a tie goes up. Doubling keeps the sums whole.
  spec ranked = pays.sorted()
  spec middle = pays.size / 2
  spec twice_median = if pays.size % 2 == 1 {
    2 * ranked[middle]
  } else {
    ranked[middle - 1] + ranked[middle]
  }

  claim 2 * result - 1_000 <= twice_median < 2 * result + 1_000

  // It never misleads by lying above or below what everyone earns, apart from the rounding.
  claim any pay in pays { pay <= result + 500 }
  claim any pay in pays { pay >= result - 500 }

  in_order = pays.sorted()
  (lower, upper) = (in_order[(pays.size - 1) / 2], in_order[pays.size / 2])
  (lower + upper + rounding_step) / (2 * rounding_step) * rounding_step
}
