// One job type in one round, which is what a chart shows.
import ../../share/bands { Band, Figures }
import ../../share/ranges
import ../../src/results { PublishedRound }
import ./scale { Scale }

// `own` is none unless the member entered this very job type.
pub data JobRound {
  year: Int,
  job_id: Text,
  title: Text,
  publishes_ranges: Bool,
  bands: List<Band>,
  own: Figures?,
}

pub fn all_in(round: PublishedRound) -> List<JobRound> {
  claim result.size == round.jobs.size
  claim every i, job in round.jobs {
    result[i].year == round.year
      and result[i].publishes_ranges == round.publishes_ranges
      and result[i].job_id == job.job_id
      and result[i].bands == job.bands
  }

  claim every job in result {
    if round.own is some(own) and own.job_id == job.job_id {
      job.own == Figures { years: own.years, pay: own.pay }
    } else {
      job.own is none
    }
  }

  round.jobs.map(job => JobRound {
    year: round.year,
    job_id: job.job_id,
    title: job.title,
    publishes_ranges: round.publishes_ranges,
    bands: job.bands,
    own: own_figures(round, job.job_id),
  })
}

// Returns the rounds that list this job type, oldest first.
pub fn all_for(job_id: Str, rounds: [PublishedRound]) -> List<JobRound> {
  claim every job in result {
    job.job_id == job_id and any round in rounds { all_in(round).has(job) }
  }

  claim every round in rounds {
    every job in all_in(round) { job.job_id != job_id or result.has(job) }
  }

  rounds.flat_map(all_in).filter(it => it.job_id == job_id)
}

pub fn JobRound.is_published(self) -> Bool { not @bands.is_empty() }

pub fn JobRound.has_ranges(self) -> Bool { @bands.any(band => band.range is not none) }

pub fn JobRound.people(self) -> Int { @bands.sum(band => band.people) }

pub fn JobRound.band_at(self, years: Int) -> Band? {
  @bands.first_where(band => band.covers(years))
}

pub fn JobRound.own_band(self) -> Band? {
  claim if result is some(band) {
    @bands.has(band) and @own is some(own) and band.from <= own.years <= band.to
  }

  @band_at(try @own?.years)
}

// Whatever a contributor's years, one band is theirs, and the chart highlights no other.
pub proof fn one_band_is_yours(
  job: JobRound,
  entries: [Figures],
  publishes_ranges: Bool,
  own: Figures,
) {
  require entries.size >= 5
    and job.bands == ranges.published_bands(entries, publishes_ranges)
    and job.own == own

  claim job.own_band() is not none
  claim every band in job.bands { band.covers(own.years) == (job.own_band() == band) }

  bands.neighbors_cover_once(job.bands, own.years)
}

// `ranged` has the bands whose ranges are drawn.
pub fn scale_for(rounds: [JobRound], ranged: [Band] = []) -> Scale {
  claim every round in rounds {
    (every band in round.bands { result.fits_band(band) })
      and if round.own is some(own) { result.fits_dot(own) }
  }

  claim every band in ranged {
    if band.range is some(range) { range.high < result.pay.top }
  }

  Scale.fitting(
    rounds.flat_map(it => copy it.bands),
    rounds.filter_map(it => it.own),
    ranges: ranged.filter_map(it => it.range),
  )
}

fn own_figures(round: PublishedRound, job_id: Str) -> Figures? {
  own = try round.own
  if own.job_id == job_id { Figures { years: own.years, pay: own.pay } } else { none }
}
