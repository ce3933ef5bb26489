// Turns a frozen round's entries into its results. These are saved once, so no query ever has to
// read anyone else's entry.
import unicode
import server/backend { Tx }
import server/jobs
import server/private_rows { Private }
import server/rules { no_caller }
import ../share/bands { Figures }
import ../share/ranges
import ./notices
import ./state { database, Entry, Job, JobResult, Round, State, Year }

// Call this as the server starts. It can't tell an outage from a restored backup, whose round may
// since have been called off, or have had entries withdrawn.
pub fn make_overdue_rounds_wait() {
  for year in database.state().rounds.all().keys() {
    database.change(no_caller(), (db, tx) => make_wait_if_overdue(edit db, year, tx.now))
  }
}

fn make_wait_if_overdue(edit db: State, year: Year, now: Moment) {
  claim if old db.rounds.row(year) is some(was) and was.results is none and was.closes_at <= now {
    db.rounds.row(year)?.was_overdue_at_start == true
  }

  round = db.rounds.get(year) else return
  if round.is_due(now) {
    db.rounds.put(year, Round { ..round, was_overdue_at_start: true })
  }
}

// Publishes each round at its deadline, until the server stops.
pub fn publish_when_due() {
  jobs.when_due(
    database,
    db => db.rounds.times(it => it.deadline),
    (db, tx, year) => {
      // The index gives only rounds that are due. But the store's rules are proved for any year,
      // and they let only an organizer publish a round that waits.
      if db.rounds.get(year) is some(round) and round.is_due(tx.now) {
        publish(edit db, edit tx, year)
      }
    },
  )
}

// Does nothing unless the round is frozen and has no results yet.
pub fn publish(edit db: State, edit tx: Tx, year: Year) {
  claim if old db.rounds.row(year) is some(was)
      and (was.closes_at <= tx.now or was.was_overdue_at_start) {
    db.rounds.row(year)?.results is not none
  }

  round = db.rounds.get(year) else return
  if round.is_open(tx.now) or round.is_published() { return }
  db.rounds.put(year, Round { ..round, results: results_of(db, year, round.publishes_ranges) })
  notices.announce_results(edit tx, year)
}

// This reads every entry in the round, and lets nothing out but bands.
pub fn results_of(db: State, year: Year, publishes_ranges: Bool) -> List<JobResult> {
  // Whatever is listed has its present title, and the bands of its own entries in this round.
  claim every listed in result {
    db.jobs.row(listed.job_id)?.title == listed.title
      and listed.bands == ranges.published_bands(
        figures_for(listed.job_id, entries_in(db, year)),
        publishes_ranges,
      )
  }

  // A job type is left out just when it's retired and has too few entries, and none comes twice.
  claim every (id, job) in db.jobs.entries() {
    result.any(listed => listed.job_id == id)
      == (figures_for(id, entries_in(db, year)).size >= 5 or not job.is_retired)
  }

  claim result.all_distinct(listed => listed.job_id)

  entries = stored_in(db, year).filter_map(row => copy row.read(private_rows.read_as(row.owner)))
  prove identical(entries, entries_in(db, year))
  jobs_by_title(db).filter_map(((id, job)) => job_result(id, job, entries, publishes_ranges))
}

// The index of titles has the same order, but a proof doesn't know that it gives each row once.
fn jobs_by_title(db: State) -> List<(Text, Job)> {
  claim every (id, job) in result { db.jobs.row(id) == job }
  claim every row in db.jobs.entries() { result.has(row) }
  claim result.all_distinct(((id, _)) => id)

  db.jobs.all().to_list().sorted_by(((_, job)) => unicode.name_key(job.title))
}

fn stored_in(db: State, year: Year) -> List<Private<Entry>> {
  spec wanted = db.entries.entries().filter(((key, _)) => key.0 == year)
  claim identical(result, wanted.map(((_, stored)) => stored))

  rows = db.entries.all().under(year).to_list()

  // Both lists are in the order of their keys, and each has all of the other's rows.
  prove rows.strictly_sorted((a, b) => a.0 < b.0)
  prove db.entries.entries().strictly_sorted((a, b) => a.0 < b.0)
  prove wanted.strictly_sorted((a, b) => a.0 < b.0)
  prove every (key, stored) in rows {
    key.0 == year and identical(db.entries.row(key), some(stored))
  }

  prove every row in rows {
    any other in db.entries.entries() { identical(row, other) }
  }

  prove every row in rows {
    any other in wanted { identical(row, other) }
  }

  prove every row in wanted {
    any other in rows { identical(row, other) }
  }

  proof same_members_sorted(rows, wanted, (a, b) => a.0 < b.0)
  rows.map(((_, stored)) => stored)
}

fn job_result(job_id: Str, job: Job, entries: [Entry], publishes_ranges: Bool) -> JobResult? {
  spec its_entries = figures_for(job_id, entries)
  claim (result is some(listed) and not listed.bands.is_empty()) == (its_entries.size >= 5)
  claim if result is some(listed) {
    listed.job_id == job_id
      and listed.title == job.title
      and listed.bands == ranges.published_bands(its_entries, publishes_ranges)
  }

  // A job type with four entries looks just like one with none.
  claim if its_entries.size < 5 { (result is none) == job.is_retired }

  figures = entries.filter(entry => entry.job_id == job_id).map(entry => entry.figures)
  built = ranges.published_bands(figures, publishes_ranges)
  if built.is_empty() and job.is_retired { return none }
  JobResult { job_id, title: job.title, bands: built }
}

// Everyone's entry in this round, each of them once.
spec fn entries_in(db: State, year: Year) -> List<Entry> {
  rows = db.entries.entries().filter(((key, _)) => key.0 == year)
  rows.map(((_, stored)) => stored).filter_map(state.inside)
}

spec fn figures_for(job_id: Str, entries: [Entry]) -> List<Figures> {
  entries.filter(entry => entry.job_id == job_id).map(entry => entry.figures)
}
