// Proofs that no reply gives away someone else's entry. Each makes the same call in two worlds that
// differ in one entry, and compares what comes of it. Nothing calls these.
import server/backend { Now, Staff, User }
import server/private_rows { Private }
import ./account
import ./entries
import ./job_types
import ./results
import ./rounds
import ./state { Entry, State, Year }

// What one person has entered in the second world. That can be anything at all, or nothing.
pub data Secret { year: Year, user_id: Text, entry: Private<Entry>? }

fn Secret.second_world(self, db: State) -> State {
  var world = copy db
  match @entry {
    some(entry) => world.entries.put((@year, @user_id), entry)
    none => world.entries.remove((@year, @user_id))
  }

  world
}

// Whether they've entered in just one of the two worlds.
fn Secret.is_whether_they_entered(self, db: State) -> Bool {
  db.entries.has((@year, @user_id)) != (@entry is not none)
}

// Every query that's given the saved data. Add a case for each new one.
pub type Query = me | job_types | current | turnout | archive | schedule

pub fn query_keeps_secret(
  db: State,
  secret: Secret,
  user: User,
  staff: Staff,
  now: Now,
  query: Query,
) -> ProofOnly<Bool> fails nothing {
  claim result

  if secret.user_id == user.id { return proof_only(true) }
  if query is :turnout and secret.is_whether_they_entered(db) { return proof_only(true) }
  match query {
    :me => same_reply(db, secret, world => account.me(user, world))
    :job_types => same_reply(db, secret, world => job_types.list(user, world))
    :current => same_reply(db, secret, world => entries.current(user, world, now))
    :turnout => same_reply(db, secret, world => entries.turnout(user, world, now))
    :archive => same_reply(db, secret, world => results.archive(user, world))
    :schedule => same_reply(db, secret, world => rounds.schedule(staff, world))
  }
}

fn same_reply<T, E>(db: State, secret: Secret, query: fn(State) -> T fails E) -> ProofOnly<Bool> {
  second_world = secret.second_world(db)
  first = outcome(() => query(db))
  second = outcome(() => query(second_world))
  proof_only(identical(first, second))
}

// A refusal could give a secret away too, so that's compared as well.
type Outcome<T, E> = replied(T) | refused(E)

fn outcome<T, E>(call: fn() -> T fails E) -> Outcome<T, E> {
  :replied(call() catch refusal { return :refused(refusal) })
}
