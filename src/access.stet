// Who may see what. Queries and mutations get their rows from these functions, and don't test the
// user themselves.
import server/backend { User }
import ./state { Job, State }

pub fn jobs(db: State, _user: User) -> List<(Text, Job)> { db.jobs.all().to_list() }
