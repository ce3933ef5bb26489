// A round's results at a glance, with a card for each job type.
import icons { Icon }
import locale
import ../../share/currency { Currency }
import ../../share/waiting
import ../../src/results { PublishedRound }
import ./band_chart { Thumbnail }
import ./discretion
import ./explainer { Explainer }
import ./job_round { JobRound }
import ./layout { Shell }
import ./result_parts { YearPicker }
import ./scale { Scale }
import ./wording

view ResultsScreen(edit year: Int? = none) at "/results" in Shell {
  live archive = await Server.results.archive()
  live chosen =
    discretion.screened(@archive.rounds).last_where(round => @year is none or round.year == @year)

  <title>"Results"</title>
  if @chosen is some(round) {
    <header>
      <hgroup>
        <h1>"Results for {round.year}"</h1>
        <p>
          "Entries were frozen on {locale.moment_date(round.closed_at)}. Each bar is the rounded median of at least five people."
        </p>
      </hgroup>
      <YearPicker
        years={@archive.rounds.map(it => Int(it.year))}
        chosen={round.year}
        on.pick={@year = value}
      />
    </header>
    <JobCards round={round} currency={@archive.currency}/>
  } else {
    <h1>"Results"</h1>
    <div class="empty">
      <Icon name={icons.snowflake}/>
      if @archive.waiting_year is some(waiting_year) {
        <p>{waiting.message(waiting_year)}</p>
      } else {
        <p>"Results appear here once a round has closed and its entries are frozen."</p>
      }
    </div>
    <Explainer/>
  }
}

view JobCards(round: PublishedRound, currency: Currency) {
  live published = job_round.all_in(round).filter(job => job.is_published())
  live unpublished = round.jobs.filter(job => job.bands.is_empty())

  // The cards share a scale, so that job types can be compared by eye.
  live scale = job_round.scale_for(@published)

  <div class="job-cards">
    for job in @published key job.job_id {
      <JobCard job={job} scale={@scale} currency={currency}/>
    }
  </div>
  if not @unpublished.is_empty() {
    <section class="stack">
      <hgroup>
        <h2>"Not published"</h2>
        <p>"Fewer than five people entered each of these."</p>
      </hgroup>
      <div class="row unpublished">
        for job in @unpublished {
          <a class="button" href="/results/{job.job_id}?year={round.year}">
            <Icon name={icons.lock}/>{job.title}
          </a>
        }
      </div>
    </section>
  }
}

view JobCard(job: JobRound, scale: Scale, currency: Currency) {
  <a class="card job-card" href="/results/{job.job_id}?year={job.year}">
    <div class="row spread">
      <h2>{job.title}</h2>
      if job.own is not none { <span class="badge primary">"Yours"</span> }
    </div>
    <p class="figure">{wording.median_range(job.bands, currency)}</p>
    <Thumbnail shown={job.bands} own={job.own} scale={scale}/>
    <small class="muted">
      "Medians of {job.people()} people in {job.bands.size.with_noun("band", "bands")}"
    </small>
  </a>
}
