// One job type in one round, which is what a chart shows.
import ../../share/bands { Band, Figures }
import ../../src/results { PublishedRound }
import ./scale { Scale }

// `own` is none unless the member entered this very job type.
pub data JobRound { year: Int, job_id: Text, title: Text, bands: List<Band>, own: Figures? }

pub fn all_in(round: PublishedRound) -> List<JobRound> {
  round.jobs.map(job => JobRound {
    year: round.year,
    job_id: job.job_id,
    title: job.title,
    bands: job.bands,
    own: own_figures(round, job.job_id),
  })
}

// Returns the rounds that list this job type, oldest first.
pub fn all_for(job_id: Str, rounds: [PublishedRound]) -> List<JobRound> {
  rounds.flat_map(all_in).filter(it => it.job_id == job_id)
}

pub fn JobRound.is_published(self) -> Bool { not @bands.is_empty() }

pub fn JobRound.people(self) -> Int { @bands.sum(band => band.people) }

pub fn JobRound.band_at(self, years: Int) -> Band? {
  @bands.first_where(band => band.covers(years))
}

pub fn JobRound.own_band(self) -> Band? { @band_at(try @own?.years) }

pub fn scale_for(rounds: [JobRound]) -> Scale {
  Scale.fitting(rounds.flat_map(it => copy it.bands), rounds.filter_map(it => it.own))
}

fn own_figures(round: PublishedRound, job_id: Str) -> Figures? {
  own = try round.own
  if own.job_id == job_id { Figures { years: own.years, pay: own.pay } } else { none }
}
