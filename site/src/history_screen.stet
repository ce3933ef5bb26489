// A member's own pay, round by round.
import icons { Icon }
import extra/data_table
import ../../share/currency { Currency }
import ../../src/results
import ./discretion
import ./history { OwnYear }
import ./history_chart { HistoryChart }
import ./layout { Shell }
import ./wording

view HistoryScreen() at "/my-pay" in Shell {
  live archive = await Server.results.archive()
  live own_years = history.own_years(@archive.rounds)

  <title>"My pay"</title>
  <header>
    <hgroup>
      <h1>"Your pay, round by round"</h1>
      <p>"Only you can see this page."</p>
    </hgroup>
  </header>
  if discretion.is_pay_hidden {
    <div class="empty">
      <Icon name={icons.eye_off}/><p>"You've hidden your pay on this device."</p>
    </div>
  } else if @own_years.is_empty() {
    <div class="empty">
      <Icon name={icons.trending_up}/>
      <p>"Once a round that you've entered has closed, you'll see here how your pay compares."</p>
    </div>
  } else {
    <div class="card stack">
      <ul class="legend">
        <li class="own-key">"Your pay"</li>
        <li class="median-key">"Your band's rounded median"</li>
      </ul>
      <HistoryChart own_years={@own_years} currency={@archive.currency}/>
    </div>
    <HistoryTable own_years={@own_years} currency={@archive.currency}/>
  }
}

view HistoryTable(own_years: List<OwnYear>, currency: Currency) {
  live has_ranges = own_years.any(own => own.range is not none)
  live columns = [
    data_table.column("round", "Round", has_data: false),
    data_table.column("title", "Job type", sortable: false),
    data_table.column("years", "Experience", sortable: false),
    data_table.column("pay", "Your pay", sortable: false),
    data_table.column("median", "Band's median", sortable: false),
    data_table.column("difference", "Difference", numeric: true, has_data: false),
    data_table.column(
      "usual",
      "Usual range",
      hidden: not @has_ranges,
      numeric: true,
      has_data: false,
    ),
  ]
  live table =
    data_table.table(own_years.reversed(), own => "{own.year}", @columns, is_paged: false)

  <data_table.Table table={@table} label="Your entries" class.ranged={@has_ranges}>
    view cell(own, field) {
      match field {
        "round" => <a href="/results/{own.job_id}?year={own.year}">"{own.year}"</a>
        "title" => "{own.title}"
        "years" => "{wording.years(own.years)}"
        "pay" => "{wording.money(own.pay, currency)}"
        "median" => "{own.median.map(median => wording.money(median, currency)) else "Not published"}"
        "usual" => if own.range is some(range) {
          <div class="own-range">
            <div>{wording.usual_range(range, currency)}</div>
            <small class="muted">{wording.range_gap(own.pay, range, currency)}</small>
          </div>
        }
        else => "{own.median.map(median => wording.change(median, own.pay)) else "–"}"
      }
    }
  </data_table.Table>
}
