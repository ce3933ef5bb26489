// Proofs that no reply gives away someone else's entry. Each makes the same call in two worlds that
// differ in one entry, and compares what comes of it. Nothing calls these.
import calls { Edit, Seen }
import server/backend { Now, Staff, Tx, User }
import server/private_rows { Private }
import ../share/currency { Currency }
import ./account
import ./entries { Entry }
import ./job_types { Wording }
import ./people
import ./results
import ./roles { Role }
import ./rounds
import ./state { State, Year }
import ./which_round { RoundSummary }

// What one person has entered in the second world. That can be anything at all, or nothing.
pub data Secret { year: Year, user_id: Text, entry: Private<state.Entry>? }

fn Secret.second_world(self, db: State) -> State {
  var world = copy db
  match @entry {
    some(entry) => world.entries.put((@year, @user_id), entry)
    none => world.entries.remove((@year, @user_id))
  }

  world
}

// Whether they've entered in just one of the two worlds.
fn Secret.is_whether_they_entered(self, db: State) -> Bool {
  db.entries.has((@year, @user_id)) != (@entry is not none)
}

// ## Queries

// Every query that's given the saved data. Add a case for each new one.
pub type Query = me | job_types | current | turnout | archive | schedule

pub fn query_keeps_secret(
  db: State,
  secret: Secret,
  user: User,
  staff: Staff,
  now: Now,
  query: Query,
) -> ProofOnly<Bool> fails nothing {
  claim result

  if secret.user_id == user.id { return proof_only(true) }

  // The claims on `turnout` say just what a member gets. A newcomer's refusal is compared here.
  if query is :turnout and user.role >= Role.member.rank() and secret.is_whether_they_entered(db) {
    return proof_only(true)
  }

  match query {
    :me => same_reply(db, secret, world => account.me(user, world))
    :job_types => same_reply(db, secret, world => job_types.list(user, world))
    :current => same_reply(db, secret, world => entries.current(user, world, now))
    :turnout => same_reply(db, secret, world => entries.turnout(user, world, now))
    :archive => same_reply(db, secret, world => results.archive(user, world))
    :schedule => same_reply(db, secret, world => rounds.schedule(staff, world))
  }
}

fn same_reply<T, E>(db: State, secret: Secret, query: fn(State) -> T fails E) -> ProofOnly<Bool> {
  second_world = secret.second_world(db)
  first = outcome(() => query(db))
  second = outcome(() => query(second_world))
  proof_only(identical(first, second))
}

// ## Mutations
// Each one that's given the saved data has a proof here. Add one for each new mutation.

// A change that's about to be made in both worlds.
pub data Trial { db: State, tx: Tx, secret: Secret }

pub fn adding_an_entry(
  trial: Trial,
  user: User,
  year: Year,
  currency: Currency,
  entry: Entry,
  call_offs: Int,
) -> ProofOnly<Bool> fails nothing {
  claim result

  if trial.secret.user_id == user.id { return proof_only(true) }
  trial.agrees(
    (db, tx) => entries.add(user, edit db, edit tx, year, currency, entry, call_offs: call_offs)
  )
}

pub fn changing_an_entry(
  trial: Trial,
  user: User,
  year: Year,
  edited: Edit<Entry>,
  call_offs: Int,
) -> ProofOnly<Bool> fails nothing {
  claim result

  if trial.secret.user_id == user.id { return proof_only(true) }
  trial.agrees(
    (db, tx) => entries.change(user, edit db, edit tx, year, edited, call_offs: call_offs)
  )
}

pub fn withdrawing_an_entry(
  trial: Trial,
  user: User,
  year: Year,
  seen: Seen<Entry>,
  call_offs: Int,
) -> ProofOnly<Bool> fails nothing {
  claim result

  if trial.secret.user_id == user.id { return proof_only(true) }
  trial.agrees(
    (db, tx) => entries.withdraw(user, edit db, edit tx, year, seen, call_offs: call_offs)
  )
}

pub fn adding_a_job(trial: Trial, staff: Staff, wording: Wording) -> ProofOnly<Bool> fails nothing {
  claim result

  trial.agrees((db, tx) => job_types.add(staff, edit db, edit tx, wording))
}

pub fn rewording_a_job(
  trial: Trial,
  staff: Staff,
  id: Text,
  edited: Edit<Wording>,
) -> ProofOnly<Bool> fails nothing {
  claim result

  trial.agrees((db, _) => job_types.reword(staff, edit db, id, edited))
}

pub fn retiring_a_job(trial: Trial, staff: Staff, id: Text, is_retired: Bool) -> ProofOnly<Bool>
    fails nothing {
  claim result

  trial.agrees((db, _) => job_types.set_retired(staff, edit db, id, is_retired))
}

pub fn opening_a_round(
  trial: Trial,
  staff: Staff,
  year: Year,
  closes_at: Moment,
  currency: Currency,
) -> ProofOnly<Bool> fails nothing {
  claim result

  trial.agrees((db, tx) => rounds.open(staff, edit db, edit tx, year, closes_at, currency))
}

pub fn moving_a_deadline(
  trial: Trial,
  staff: Staff,
  year: Year,
  edited: Edit<Moment>,
  call_offs: Int,
) -> ProofOnly<Bool> fails nothing {
  claim result

  trial.agrees(
    (db, tx) => rounds.move_deadline(staff, edit db, edit tx, year, edited, call_offs: call_offs)
  )
}

pub fn closing_a_round(trial: Trial, staff: Staff, seen: Seen<RoundSummary>) -> ProofOnly<Bool>
    fails nothing {
  claim result

  trial.agrees(publishes: seen.value.year, (db, tx) => rounds.close(staff, edit db, edit tx, seen))
}

pub fn calling_off_a_round(trial: Trial, staff: Staff, seen: Seen<RoundSummary>) -> ProofOnly<Bool>
    fails nothing {
  claim result

  trial.agrees((db, tx) => rounds.call_off(staff, edit db, edit tx, seen))
}

pub fn letting_someone_in(trial: Trial, staff: Staff, id: Text) -> ProofOnly<Bool> fails nothing {
  claim result

  trial.agrees((db, tx) => people.let_in(staff, edit db, edit tx, id))
}

pub fn turning_someone_away(trial: Trial, staff: Staff, id: Text) -> ProofOnly<Bool> fails nothing {
  claim result

  trial.agrees((db, tx) => people.turn_away(staff, edit db, edit tx, id))
}

pub fn withdrawing_an_invitation(trial: Trial, staff: Staff, id: Text) -> ProofOnly<Bool>
    fails nothing {
  claim result

  trial.agrees((db, tx) => people.withdraw(staff, edit db, edit tx, id))
}

pub fn setting_a_role(trial: Trial, staff: Staff, id: Text, role: Role) -> ProofOnly<Bool>
    fails nothing {
  claim result

  trial.agrees((db, tx) => people.set_role(staff, edit db, edit tx, id, role))
}

pub fn disabling_someone(trial: Trial, staff: Staff, id: Text, is_disabled: Bool) -> ProofOnly<Bool>
    fails nothing {
  claim result

  trial.agrees((db, tx) => people.set_disabled(staff, edit db, edit tx, id, is_disabled))
}

pub fn removing_someone(trial: Trial, staff: Staff, id: Text) -> ProofOnly<Bool> fails nothing {
  claim result

  trial.agrees((db, tx) => people.remove(staff, edit db, edit tx, id))
}

// The replies agree, and so do the saved rows, so a later call finds no copy of the secret there.
// That leaves out a round that's being published, whose results the store's rules cover.
fn Trial.agrees<T, E>(
  self,
  publishes: Year? = none,
  mutation: fn(edit State, edit Tx) -> T fails E,
) -> ProofOnly<Bool> {
  (first_reply, first) = run(copy @db, copy @tx, mutation)
  (second_reply, second) = run(@secret.second_world(@db), copy @tx, mutation)
  proof_only(identical(first_reply, second_reply) and same_rows(first, second, @secret, publishes))
}

fn run<T, E>(
  take db: State,
  take tx: Tx,
  mutation: fn(edit State, edit Tx) -> T fails E,
) -> (Outcome<T, E>, State) {
  // allow(lost-edit): it's a dry run, and the accounts and mail in `tx` aren't compared.
  reply = outcome(() => mutation(edit db, edit tx))
  (reply, db)
}

spec fn same_rows(first: State, second: State, secret: Secret, published: Year?) -> Bool {
  same_rounds = every year: Year {
    published == year or identical(first.rounds.row(year), second.rounds.row(year))
  }

  same_entries = every key: (Year, Text) {
    key == (secret.year, secret.user_id)
      or identical(first.entries.row(key), second.entries.row(key))
  }

  same_rounds
    and same_entries
    and identical(first, State { ..second, rounds: first.rounds, entries: first.entries })
}

// A refusal could give a secret away too, so that's compared as well.
type Outcome<T, E> = replied(T) | refused(E)

fn outcome<T, E>(call: fn() -> T fails E) -> Outcome<T, E> {
  :replied(call() catch refusal { return :refused(refusal) })
}
