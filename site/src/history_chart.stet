// The chart of a member's pay over the rounds.
import ../../share/currency { Currency }
import ./band_chart { Column, PayGrid }
import ./history { OwnYear }
import ./scale { PayAxis }
import ./wording

pub view HistoryChart(own_years: List<OwnYear>, currency: Currency) {
  live axis = PayAxis.fitting(own_years.map(own => max(own.pay, own.median else 0)))
  live slot = 100.0 / F64(own_years.size)

  <div class="chart history">
    <svg role="img" aria-label="Your pay and your band's median in each round">
      <PayGrid axis={@axis} currency={currency}/>
      for i in 1..own_years.size key i {
        <line
          class="own-line"
          x1="{(F64(i) - 0.5) * @slot}%"
          y1="{@axis.y(own_years[i - 1].pay)}%"
          x2="{(F64(i) + 0.5) * @slot}%"
          y2="{@axis.y(own_years[i].pay)}%"
        />
      }
      for i, own in own_years {
        <YearColumn
          own={own}
          center={(F64(i) + 0.5) * @slot}
          width={min(@slot / 2.0, 16.0)}
          axis={@axis}
          currency={currency}
        />
      }
    </svg>
  </div>
}

view YearColumn(own: OwnYear, center: F64, width: F64, axis: PayAxis, currency: Currency) {
  if own.median is some(median) {
    <Column
      left={center - width / 2.0}
      right={center + width / 2.0}
      top={axis.y(median)}
      data-tip="Median: {wording.money(median, currency)}"
    />
  }
  <circle
    class="dot"
    cx="{center}%"
    cy="{axis.y(own.pay)}%"
    r="8"
    data-tip="You: {wording.money(own.pay, currency)}"
  />
  <text class="tick" x="{center}%" y="100%" dy="20">"{own.year}"</text>
}
