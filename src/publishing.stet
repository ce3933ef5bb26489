// Turns a frozen round's entries into its results. These are saved once, so no query ever has to
// read anyone else's entry.
import server/backend { Tx }
import server/jobs
import server/private_rows
import ../share/bands
import ./notices
import ./state { database, Entry, Job, JobResult, Round, State, Year }

// Publishes each round at its deadline, until the server stops.
pub fn publish_when_due() {
  jobs.when_due(database, db => db.rounds.times(it => it.deadline), publish)
}

// Does nothing unless the round is frozen and has no results yet.
pub fn publish(edit db: State, edit tx: Tx, year: Year) {
  round = db.rounds.get(year) else return
  if round.takes_entries(tx.now) or round.is_published() { return }
  db.rounds.put(year, Round { ..round, results: results_of(db, year) })
  notices.tell_everyone(edit tx, :results_published(year))
}

// This reads every entry in the round, and lets nothing out but bands.
pub fn results_of(db: State, year: Year) -> List<JobResult> {
  stored = db.entries.all().under(year).values()
  entries = stored.filter_map(row => copy row.read(private_rows.read_as(row.owner)))
  db.jobs.all_by(it => it.title).to_list().filter_map(((id, job)) => job_result(id, job, entries))
}

fn job_result(job_id: Str, job: Job, entries: [Entry]) -> JobResult? {
  spec its_entries = entries.filter(entry => entry.job_id == job_id).map(entry => entry.figures)
  claim (result is some(listed) and not listed.bands.is_empty()) == (its_entries.size >= 5)
  claim if result is some(listed) {
    listed.job_id == job_id and listed.bands == bands.build(its_entries)
  }

  // A job type with four entries looks just like one with none.
  claim if its_entries.size < 5 { (result is none) == job.is_retired }

  figures = entries.filter(entry => entry.job_id == job_id).map(entry => entry.figures)
  built = bands.build(figures)
  if built.is_empty() and job.is_retired { return none }
  JobResult { job_id, title: job.title, bands: built }
}
