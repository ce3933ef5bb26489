// Small views that the screens of results share.
import icons { Icon }
import ../../share/bands { Band, Figures }
import ../../share/currency { Currency }
import ./wording

pub view YearPicker(years: List<Int>, chosen: Int, on.pick: Int) {
  <label class="inline-field">
    "Round"
    <select value={chosen} on.change={on.pick(value)}>
      for year in years.reversed() key year { <option value="{year}">"{year}"</option> }
    </select>
  </label>
}

// How a member's pay compares with their band's median and usual range.
pub view PayStanding(own: Figures, band: Band, currency: Currency) {
  <dl class="stats standing">
    <div>
      <dt>"Your pay"</dt>
      <dd>{wording.money(own.pay, currency)}</dd>
      <dd>"With {wording.years(own.years)} of experience"</dd>
    </div>
    <div>
      <dt>"Your band's median"</dt>
      <dd>{wording.money(band.median, currency)}</dd>
      <dd>"{band.people} people, {wording.experience(band)}"</dd>
    </div>
    <div>
      <dt>"Difference"</dt>
      <dd>{wording.change(band.median, own.pay)}</dd>
      <dd>{wording.gap(own.pay - band.median, currency)}</dd>
      if band.range is some(range) { <dd>{wording.range_gap(own.pay, range, currency)}</dd> }
    </div>
  </dl>
}

pub view Unpublished() {
  <div class="empty">
    <Icon name={icons.lock}/>
    <h2>"Not published"</h2>
    <p>"Fewer than five people entered this job type, so a chart could give one of them away."</p>
  </div>
}
