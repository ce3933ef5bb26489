// The job types that members choose from. One is retired and never deleted, since refusing to
// delete one that's in use would tell an organizer what someone has entered.
import calls { Edit }
import server/backend { Staff, Tx, User }
import ../share/titles { as_read }
import ./access
import ./state { Job, JobNote, JobTitle, State }

pub data Wording { title: JobTitle, note: JobNote = "" }
pub data JobType { key id: Text, wording: Wording, is_retired: Bool }

export query list(user: User, db: State) -> List<JobType> {
  access.member(user)
    .jobs(db)
    .map(((id, job)) => JobType { id, wording: wording_of(job), is_retired: job.is_retired })
}

export mutation add(_: Staff, edit db: State, edit tx: Tx, wording: Wording) -> Text {
  id = tx.new_id()
  check_title_is_free(db, id, wording.title)
  db.jobs.insert(id, Job { title: wording.title, note: wording.note })
  id
}

export mutation reword(_: Staff, edit db: State, id: Text, change: Edit<Wording>) -> Wording {
  job = find(db, id)
  wording = change.over(wording_of(job))
  if db.is_during_round() and wording.title != job.title {
    fail calls.invalid(
      "Titles are fixed while a round is open. You can retire this job type and add another.",
      field: "title",
    )
  }

  check_title_is_free(db, id, wording.title)
  db.jobs.put(id, Job { ..job, title: wording.title, note: wording.note })
  wording
}

export mutation set_retired(_: Staff, edit db: State, id: Text, is_retired: Bool) {
  db.jobs.put(id, Job { ..find(db, id), is_retired })
}

fn wording_of(job: Job) -> Wording { Wording { title: job.title, note: job.note } }

fn find(db: State, id: Str) -> Job {
  db.jobs.get(id) else fail calls.not_found("There's no such job type.")
}

// This asks more than the index of titles, which has to accept any that are already saved.
fn check_title_is_free(db: State, id: Str, title: Str) {
  wanted = as_read(title)
  if wanted.is_empty() { fail calls.invalid("Enter a title.", field: "title") }
  if db.jobs.all()
      .to_list()
      .any(((other_id, job)) => other_id != id and as_read(job.title) == wanted) {
    fail calls.invalid("There's already a job type with that title.", field: "title")
  }
}
