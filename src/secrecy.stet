// Proofs that the queries which return entries never depend on anyone else's. Each runs a query,
// replaces another person's entry with anything at all, and runs it again. Nothing calls these.
import server/backend { Now, User }
import server/private_rows { Private }
import ./entries
import ./results
import ./state { Entry, State, Year }

pub fn open_round_keeps_secret(
  edit db: State,
  user: User,
  now: Now,
  key: (Year, Text),
  other: Private<Entry>,
) -> ProofOnly<Bool> fails nothing {
  claim result

  if key.1 == user.id { return proof_only(true) }
  before = outcome(() => entries.current(user, db, now))
  db.entries.put(key, other)
  after = outcome(() => entries.current(user, db, now))
  proof_only(identical(before, after))
}

pub fn archive_keeps_secret(
  edit db: State,
  user: User,
  key: (Year, Text),
  other: Private<Entry>,
) -> ProofOnly<Bool> fails nothing {
  claim result

  if key.1 == user.id { return proof_only(true) }
  before = outcome(() => results.archive(user, db))
  db.entries.put(key, other)
  after = outcome(() => results.archive(user, db))
  proof_only(identical(before, after))
}

// A refusal could give a secret away too, so that's compared as well.
type Outcome<T, E> = replied(T) | refused(E)

fn outcome<T, E>(query: fn() -> T fails E) -> Outcome<T, E> {
  :replied(query() catch refusal { return :refused(refusal) })
}
