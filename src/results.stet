// The published rounds, each with the caller's own entry.
import server/backend { User }
import ../share/bands { Band, Years }
import ../share/currency { Currency }
import ../share/pay { Pay }
import ./access
import ./state { State, Year }

// `bands` is empty for a job type that had too few entries to publish.
pub data JobResult { key job_id: Text, title: Text, bands: List<Band> }

pub data OwnEntry { job_id: Text, title: Text, years: Years, pay: Pay }

pub data PublishedRound { key year: Year, closed_at: Moment, jobs: List<JobResult>, own: OwnEntry? }

// The oldest round comes first.
pub data Archive { currency: Currency, rounds: List<PublishedRound> }

export query archive(user: User, db: State) -> Archive {
  member = access.member(user)
  published = member.rounds(db).filter(((_, round)) => round.is_published())
  rounds = published.map(((year, round)) => {
    entry = member.own_entry(db, year)
    present(year, round, entry, db.jobs.get(entry?.job_id else "")?.title else "")
  })

  Archive { currency: db.currency, rounds }
}

// The entry gets its job type's title from the results, unless that was retired and left out.
fn present(
  year: Year,
  round: state.Round,
  entry: state.Entry?,
  current_title: Str,
) -> PublishedRound {
  jobs = (round.results else []).map(job => JobResult {
    job_id: job.job_id,
    title: job.title,
    bands: job.bands,
  })

  own = entry.map(saved => OwnEntry {
    job_id: saved.job_id,
    title: jobs.first_where(job => job.job_id == saved.job_id)?.title else current_title,
    years: saved.figures.years,
    pay: saved.figures.pay,
  })

  PublishedRound { year, closed_at: round.closes_at, jobs, own }
}
