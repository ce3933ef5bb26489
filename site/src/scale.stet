// Where things go on a chart. Positions are percentages, so a chart can stretch to any width while
// its text stays the same size.
import ../../share/bands { Band, Figures, max_years }
import ../../share/pay { UsualRange }

// The axis starts at zero, so that heights can be compared.
pub data PayAxis { step: Int, top: Int }

// Each has one leading digit, so that every grid line has a short label.
const steps = [1_000, 2_000, 5_000, 10_000, 20_000, 50_000, 100_000, 200_000, 500_000, 1_000_000]

pub fn PayAxis.fitting(amounts: [Int]) -> PayAxis {
  claim every amount in amounts {
    if amount >= 1_000 { amount < result.top }
  }

  // The extra tenth is room for a label.
  needed = (amounts.max() else 1_000) * 11 / 10
  step = steps.first_where(it => 6 * it >= needed) else 2_000_000
  PayAxis { step, top: needed.ceil_div(step) * step }
}

pub fn PayAxis.ticks(self) -> List<Int> { List.filled_by(@top / @step + 1, i => i * @step) }

// This is measured from the top, as SVG does.
pub fn PayAxis.y(self, amount: Int) -> F64 { 100.0 - 100.0 * F64(amount) / F64(@top) }

// Each year of experience gets an equal slot, from 0 up to `span`.
pub data Scale { span: Int, pay: PayAxis }

pub fn Scale.fitting(shown: [Band], dots: [Figures], ranges: [UsualRange] = []) -> Scale {
  claim every band in shown { result.fits_band(band) }
  claim every dot in dots { result.fits_dot(dot) }
  claim every range in ranges { range.high < result.pay.top }

  // The last band has no end, so it's drawn at least five years wide.
  last_years = shown.map(band => band.from + 5) + dots.map(dot => dot.years + 1)
  amounts = shown.map(band => Int(band.median))
    + dots.map(dot => Int(dot.pay))
    + ranges.map(range => Int(range.high))
  Scale { span: max(last_years.max() else 0, 15).ceil_div(5) * 5, pay: PayAxis.fitting(amounts) }
}

pub spec fn Scale.fits_band(self, band: Band) -> Bool {
  band.from < @span and band.median < @pay.top
}

pub spec fn Scale.fits_dot(self, dot: Figures) -> Bool { dot.years < @span and dot.pay < @pay.top }

pub fn Scale.ticks(self) -> List<Int> { List.filled_by(@span / 5, i => i * 5) }

// The middle of a year's slot.
pub fn Scale.x(self, years: Int) -> F64 { (@edge(years) + @edge(years + 1)) / 2.0 }

pub fn Scale.left(self, band: Band) -> F64 { @edge(band.from) }

// The last band reaches the edge of the chart, however wide that is.
pub fn Scale.right(self, band: Band) -> F64 {
  @edge(if band.to == max_years { @span } else { band.to + 1 })
}

fn Scale.edge(self, years: Int) -> F64 { 100.0 * F64(years) / F64(@span) }
