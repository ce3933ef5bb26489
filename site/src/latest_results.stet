// Points from the first screen to the newest results.
import ../../share/currency { Currency }
import ../../src/results { PublishedRound }
import ./band_chart { Thumbnail }
import ./job_round
import ./wording

pub view LatestResults(round: PublishedRound, currency: Currency) {
  live own_job = job_round.all_in(round).first_where(job => job.own is not none)

  <div class="card latest">
    if @own_job is some(job) and job.own is some(own) and job.own_band() is some(band) {
      <div>
        <h2>"Where you stood in {round.year}"</h2>
        <p class="figure">{wording.gap(own.pay - band.median, currency)}</p>
        if band.range is some(range) { <p>{wording.range_gap(own.pay, range, currency)}</p> }
        <a href="/results/{job.job_id}?year={round.year}">"See the {job.title} chart"</a>
      </div>
      <Thumbnail shown={job.bands} own={own} scale={job_round.scale_for([job])}/>
    } else {
      <div>
        <h2>"The {round.year} results are in"</h2>
        <a href="/results">"See the results"</a>
      </div>
    }
  </div>
}
