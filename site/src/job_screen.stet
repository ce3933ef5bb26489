// One job type's results.
import icons { Icon }
import ../../share/currency { Currency }
import ../../src/results
import ./band_chart { BandChart }
import ./band_table { BandTable }
import ./job_round { JobRound }
import ./layout { Shell }
import ./result_parts { Standing, Unpublished, YearPicker }

view JobScreen(job_id: Text, edit year: Int? = none) at "/results/{job_id}" in Shell {
  live archive = await Server.results.archive()
  live rounds = job_round.all_for(job_id, @archive.rounds)
  live chosen = @rounds.last_where(round => @year is none or round.year == @year)

  if @chosen is some(round) {
    <title>"{round.title}, {round.year}"</title>
    <header>
      <hgroup>
        <a class="back" href="/results?year={round.year}"><Icon name={icons.arrow_left}/>"All job types"</a>
        <h1>"{round.title} pay in {round.year}"</h1>
      </hgroup>
      <YearPicker years={@rounds.map(it => it.year)} chosen={round.year} on.pick={@year = value}/>
    </header>
    if round.is_published() {
      <ChartCard round={round} currency={@archive.currency}/>
      <BandTable round={round} currency={@archive.currency}/>
    } else {
      <Unpublished/>
    }
  } else {
    <p class="empty">"There are no results for that job type and year."</p>
  }
}

view ChartCard(round: JobRound, currency: Currency) {
  <div class="card stack">
    if round.own is some(own) and round.own_band() is some(band) {
      <Standing own={own} band={band} currency={currency}/>
    }
    <ul class="legend">
      <li class="median-key">
        "Rounded median, from {round.people()} people"
      </li>
      if round.own is not none {
        <li class="own-key">"You" <Icon name={icons.lock}/> "Nobody else sees this dot"</li>
      }
    </ul>
    <BandChart
      shown={round.bands}
      own={round.own}
      scale={job_round.scale_for([round])}
      currency={currency}
    />
  </div>
}
