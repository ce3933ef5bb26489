// The chart of a job type's bands. Each is as wide as its years, and as tall as its median. Its
// usual range is a box around that.
import ../../share/bands { Band, Figures }
import ../../share/currency { Currency }
import ./job_round { JobRound }
import ./scale { PayAxis, Scale }
import ./wording

pub view BandChart(round: JobRound, compared: JobRound? = none, currency: Currency) {
  live scale = job_round.scale_for([round, compared else round], ranged: round.bands)
  live figures: Str = if round.has_ranges() { "Median pay and usual ranges" } else { "Median pay" }

  <div class="chart">
    <svg role="img" aria-label="{@figures} by years of experience">
      <PayGrid axis={@scale.pay} currency={currency}/>
      for years in @scale.ticks() key years {
        <text class="tick" x="{@scale.x(years)}%" y="100%" dy="20">"{years}"</text>
      }
      for band in round.bands key band.from {
        <Bar
          band={band}
          own={round.own}
          scale={@scale}
          data-tip={wording.band_summary(band, currency)}
        />
      }
      for band in round.bands key band.from {
        <RangeBox band={band} scale={@scale} data-tip={wording.band_summary(band, currency)}/>
        if round.own_band() == band {
          <OwnLabel band={band} scale={@scale} currency={currency}/>
        } else {
          <BandLabel band={band} scale={@scale} currency={currency}/>
        }
      }
      if compared is some(other) {
        <Outline round={other} scale={@scale} currency={currency}/>
      }
      if round.own is some(own) {
        <Dot figures={own} scale={@scale} r="8" data-tip="You: {wording.money(own.pay, currency)}"/>
      }
    </svg>
    <p class="axis-title">"Years of experience"</p>
  </div>
}

// Each round has its own bands, so another round is drawn over the bars, and not beside them.
view Outline(round: JobRound, scale: Scale, currency: Currency) {
  <g class="other">
    for band in round.bands key band.from {
      y = scale.pay.y(band.median)
      <line x1="{scale.left(band)}%" x2="{scale.right(band)}%" y1="{y}%" y2="{y}%"/>
    }
    if round.own is some(own) {
      <Dot
        figures={own}
        scale={scale}
        r="6"
        data-tip="You in {round.year}: {wording.money(own.pay, currency)}"
      />
    }
  </g>
}

// The same shape without any words, for a card.
pub view Thumbnail(shown: List<Band>, own: Figures?, scale: Scale) {
  <svg class="thumbnail" aria-hidden="true">
    for band in shown key band.from { <Bar band={band} own={own} scale={scale}/> }
    if own is some(figures) { <Dot figures={figures} scale={scale} r="6"/> }
  </svg>
}

pub view PayGrid(axis: PayAxis, currency: Currency) {
  for amount in axis.ticks() key amount {
    y = axis.y(amount)
    <line class="grid-line" x1="0" x2="100%" y1="{y}%" y2="{y}%"/>
    <text class="tick pay" x="-10" y="{y}%" dy="4">{wording.short_money(amount, currency)}</text>
  }
}

pub view Column(left: F64, right: F64, top: F64, is_own: Bool = false, ...g) {
  <g class="band" class.own={is_own} ...>
    <rect x="{left}%" y="{top}%" width="{right - left}%" height="{100.0 - top}%"/>
    <line x1="{left}%" x2="{right}%" y1="{top}%" y2="{top}%"/>
  </g>
}

view Bar(band: Band, own: Figures?, scale: Scale, ...Column) {
  <Column
    left={scale.left(band)}
    right={scale.right(band)}
    top={scale.pay.y(band.median)}
    is_own={own is some(figures) and band.covers(figures.years)}
    ...
  />
}

// It's as wide as its band, so that a dot is inside it just when that pay is within the range.
view RangeBox(band: Band, scale: Scale, ...rect) {
  if band.range is some(range) {
    (top, bottom) = (scale.pay.y(range.high), scale.pay.y(range.low))
    <rect
      class="range"
      x="{scale.left(band)}%"
      width="{scale.right(band) - scale.left(band)}%"
      y="{top}%"
      height="{bottom - top}%"
      ...
    />
  }
}

// A band that's too narrow for its label leaves that to its tooltip and the table.
view BandLabel(band: Band, scale: Scale, currency: Currency) {
  width = scale.right(band) - scale.left(band)
  center = scale.left(band) + width / 2.0
  median = wording.short_money(band.median, currency)
  letters = F64(max(median.char_count(), 5))

  if width >= 0.8 * letters {
    <g class.cramped={width < 2.8 * letters}>
      <text class="median" x="{center}%" y="100%" dy="-26">{median}</text>
      <text class="tick" x="{center}%" y="100%" dy="-10">{wording.year_range(band)}</text>
    </g>
  }
}

// This goes above the chart, where there's room however narrow the band is, and no dot can cover
// it.
view OwnLabel(band: Band, scale: Scale, currency: Currency) {
  center = (scale.left(band) + scale.right(band)) / 2.0

  <g class="own-label" class.at-end={center > 85.0}>
    <line x1="{center}%" x2="{center}%" y1="-8" y2="{scale.pay.y(band.median)}%"/>
    <text class="median" x="{center}%" y="-30">{wording.short_money(band.median, currency)}</text>
    <text class="tick" x="{center}%" y="-14">{wording.year_range(band)}</text>
  </g>
}

view Dot(figures: Figures, scale: Scale, ...circle) {
  <circle class="dot" cx="{scale.x(figures.years)}%" cy="{scale.pay.y(figures.pay)}%" .../>
}
