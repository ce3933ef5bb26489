// The job types that members choose from.
import server/backend { Staff, Tx, User }
import ./access
import ./state { Job, JobTitle, State }

pub data JobType { key id: Text, title: JobTitle }

export query list(user: User, db: State) -> List<JobType> {
  access.member(user).jobs(db).map(((id, job)) => JobType { id, title: job.title })
}

export mutation add(_: Staff, edit db: State, edit tx: Tx, title: JobTitle) {
  db.jobs.insert(tx.new_id(), Job { title })
}
