// Who may see what. Queries and mutations get their rows from these functions, and don't test the
// user themselves.
import calls
import server/backend { Tx, User }
import server/private_rows
import ./roles { Role }
import ./state { Entry, Job, Round, State, Year }

// A caller who has been let in. Only this file makes one, so no export can skip that check.
pub check Member { pub readonly id: Text }

pub fn member(user: User) -> Member {
  claim succeeds == (user.role >= Role.member.rank())
  claim if succeeds { result.id == user.id }

  if user.role < Role.member.rank() {
    fail calls.forbidden("An organizer hasn't let you in yet.").with_code("waiting")
  }

  Member { id: user.id }
}

// The member who is making a change. The store's rules can then see their entry, and no other.
pub fn author(tx: Tx) -> Member? {
  claim result?.id == if tx.role >= Role.member.rank() { some(tx.user_id) } else { none }

  if tx.role < Role.member.rank() { return none }
  Member { id: tx.user_id }
}

// Returns each job type and its id, in the order of their titles.
pub fn Member.jobs(self, db: State) -> List<(Text, Job)> {
  db.jobs.all_by(it => it.title).to_list()
}

// Returns each round and its year, oldest first.
pub fn Member.rounds(self, db: State) -> List<(Year, Round)> { db.rounds.all().to_list() }

pub fn Member.find_open_round(self, db: State, now: Moment) -> (Year, Round)? {
  @rounds(db).first_where(((_, round)) => round.is_open(now))
}

// This is the only way to see an entry, and an organizer has no other.
pub fn Member.own_entry(self, db: State, year: Year) -> Entry? {
  claim (result is not none) == (db.entries.row((year, @id))?.owner == @id)
  claim result == db.entry_of(@id, year)

  stored = try db.entries.get((year, @id))
  stored.read(private_rows.read_as(@id))
}
