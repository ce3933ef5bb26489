// One job type's results, by themselves or beside those of another round.
import icons { Icon }
import ../../share/currency { Currency }
import ../../share/titles
import ../../src/results
import ./band_chart { BandChart }
import ./band_table { BandTable }
import ./discretion
import ./job_round { JobRound }
import ./layout { Shell }
import ./result_parts { PayStanding, Unpublished, YearPicker }

view JobScreen(
  job_id: Text,
  edit year: Int? = none,
  edit against: Int? = none,
) at "/results/{job_id}" in Shell {
  live archive = await Server.results.archive()
  live rounds = job_round.all_for(job_id, discretion.screened(@archive.rounds))
  live chosen = @rounds.last_where(round => @year is none or round.year == @year)
  live others = @rounds.filter(round => round.is_published() and round.year != @chosen?.year)

  if @chosen is some(round) {
    <title>"{round.title}, {round.year}"</title>
    <header>
      <hgroup>
        <a class="back" href="/results?year={round.year}">
          <Icon name={icons.arrow_left}/>"All job types"
        </a>
        <h1>"{round.title} pay in {round.year}"</h1>
      </hgroup>
      <YearPicker years={@rounds.map(it => it.year)} chosen={round.year} on.pick={@year = value}/>
    </header>
    if round.is_published() {
      <Published
        round={round}
        others={@others}
        against={edit @against}
        currency={@archive.currency}
      />
    } else {
      <Unpublished/>
    }
  } else {
    <p class="empty">"There are no results for that job type and year."</p>
  }
}

view Published(round: JobRound, others: List<JobRound>, edit against: Int?, currency: Currency) {
  live compared = others.first_where(other => other.year == @against)

  <div class="stack roomy">
    if round.own is some(own) and round.own_band() is some(band) {
      <PayStanding own={own} band={band} currency={currency}/>
    }
    <div class="card stack">
      <div class="row spread">
        <Legend round={round} compared={@compared}/>
        if not others.is_empty() {
          <ComparisonPicker others={others} chosen={@compared?.year} on.pick={@against = value}/>
        }
      </div>
      <BandChart round={round} compared={@compared} currency={currency}/>
      <small class="muted range-note">{range_note(round)}</small>
    </div>
    <div class="columns">
      <BandTable round={round} name="{round.year}" currency={currency}/>
      if @compared is some(other) {
        <BandTable round={other} name={name_beside(other, round)} currency={currency}/>
      }
    </div>
  </div>
}

view ComparisonPicker(others: List<JobRound>, chosen: Int?, on.pick: Int?) {
  <label class="inline-field">
    "Compare with"
    <select value={chosen} on.change={on.pick(value)}>
      <option value="">"No other round"</option>
      for other in others.reversed() key other.year {
        <option value="{other.year}">"{other.year}"</option>
      }
    </select>
  </label>
}

view Legend(round: JobRound, compared: JobRound?) {
  <ul class="legend">
    <li class="median-key">"Rounded median, from {round.people()} people"</li>
    if round.has_ranges() { <li class="range-key">"Usual range"</li> }
    if round.own is not none { <li class="own-key">"You (nobody else sees this)"</li> }
    if compared is some(other) {
      <li class="median-key other">"Median in {name_beside(other, round)}"</li>
      if other.own is not none {
        <li class="own-key other">"You in {name_beside(other, round)}"</li>
      }
    }
  </ul>
}

fn range_note(round: JobRound) -> Str {
  if not round.publishes_ranges { return "This round published medians only." }
  if not round.has_ranges() { return "Ranges need 20 entries in a job type." }
  "At least half of this job type's entries are within their band's usual range. Ranges come from the spread of the whole job type."
}

// A job type can be reworded between rounds, and its figures mustn't pass for the other title's.
fn name_beside(other: JobRound, shown: JobRound) -> Text {
  if titles.read_alike(other.title, shown.title) { return "{other.year}" }
  "{other.year} ({other.title})"
}
