// Who may see what. Queries and mutations get their rows from these functions, and don't test the
// user themselves.
import calls
import server/backend { User }
import ./roles { Role }
import ./state { Job, State }

// A caller who has been let in. Only `member` makes one, so no export can skip that check.
pub check Member { id: Text }

pub fn member(user: User) -> Member {
  claim succeeds == (user.role >= Role.member.rank())
  claim if succeeds { result.id == user.id }

  if user.role < Role.member.rank() {
    fail calls.forbidden("An organizer hasn't let you in yet.").with_code("waiting")
  }

  Member { id: user.id }
}

// Returns each job type and its id, in the order of their titles.
pub fn Member.jobs(self, db: State) -> List<(Text, Job)> {
  db.jobs.all_by(it => it.title).to_list()
}
