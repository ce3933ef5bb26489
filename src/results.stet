// The published rounds, each with the caller's own entry.
import server/backend { User }
import ../share/bands { Band, Years }
import ../share/currency { Currency }
import ../share/pay { Pay }
import ./access
import ./roles { Role }
import ./state { State, Year }

// `bands` is empty for a job type that had too few entries to publish.
pub data JobResult { key job_id: Text, title: Text, bands: List<Band> }

pub data OwnEntry { job_id: Text, title: Text, years: Years, pay: Pay }

pub data PublishedRound {
  key year: Year,
  closed_at: Moment,
  publishes_ranges: Bool,
  jobs: List<JobResult>,
  own: OwnEntry?,
}

// The oldest round comes first. `waiting_year` is that of a round that waits for an organizer.
pub data Archive { currency: Currency, rounds: List<PublishedRound>, waiting_year: Year? = none }

export query archive(user: User, db: State) -> Archive {
  claim succeeds == (user.role >= Role.member.rank())
  claim if succeeds { result.waiting_year == db.waiting_year() }

  // It has each published round once, and no other.
  spec saved = db.rounds.entries().filter(((_, round)) => round.results is not none)
  claim if succeeds {
    result.currency == db.currency and result.rounds.size == saved.size
  }

  claim if succeeds {
    every i, (year, round) in saved {
      result.rounds[i].year == year
        and shows_round(result.rounds[i], round)
        and shows_entry(result.rounds[i].own, db.entry_of(user.id, year))
    }
  }

  member = access.member(user)
  published = member.rounds(db).filter(((_, round)) => round.is_published())
  rounds = published.map(((year, round)) => {
    entry = member.own_entry(db, year)
    present(year, round, entry, db.jobs.get(entry?.job_id else "")?.title else "")
  })

  Archive { currency: db.currency, rounds, waiting_year: db.waiting_year() }
}

// The entry gets its job type's title from the results, unless that was retired and left out.
fn present(
  year: Year,
  round: state.Round,
  entry: state.Entry?,
  current_title: Str,
) -> PublishedRound {
  jobs = (round.results else []).map(job => JobResult {
    job_id: job.job_id,
    title: job.title,
    bands: job.bands,
  })

  own = entry.map(saved => OwnEntry {
    job_id: saved.job_id,
    title: jobs.first_where(job => job.job_id == saved.job_id)?.title else current_title,
    years: saved.figures.years,
    pay: saved.figures.pay,
  })

  PublishedRound {
    year,
    closed_at: round.closes_at,
    publishes_ranges: round.publishes_ranges,
    jobs,
    own,
  }
}

spec fn shows_round(shown: PublishedRound, round: state.Round) -> Bool {
  saved = round.results else return false
  shown.closed_at == round.closes_at
    and shown.publishes_ranges == round.publishes_ranges
    and shown.jobs.size == saved.size
    and every i, job in saved {
      shown.jobs[i].job_id == job.job_id
        and shown.jobs[i].title == job.title
        and shown.jobs[i].bands == job.bands
    }
}

spec fn shows_entry(shown: OwnEntry?, saved: state.Entry?) -> Bool {
  shown?.job_id == saved?.job_id
    and shown?.years == saved?.figures.years
    and shown?.pay == saved?.figures.pay
}
