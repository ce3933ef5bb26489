// The rules that every change has to follow. `State.rules` names each one, and enforces it.
import server/saved_state { Tx }
import ./access
import ./publishing
import ./roles { Role }
import ./state { State, Year }

fn is_organizer(tx: Tx) -> Bool { tx.role >= Role.organizer.rank() }

pub fn names_are_own(before: State, after: State, tx: Tx) -> Bool {
  is_organizer(tx) or after.names.all_changes(before.names, (id, _, _) => id == tx.user_id)
}

pub fn organizer_lists_jobs(before: State, after: State, tx: Tx) -> Bool {
  is_organizer(tx) or after.jobs.all_changes(before.jobs, (_, _, _) => false)
}

pub fn jobs_are_kept(before: State, after: State) -> Bool {
  after.jobs.all_changes(before.jobs, (_, _, new_job) => new_job is not none)
}

// This lasts past the deadline, since the results take their titles when they're published.
pub fn titles_are_fixed(before: State, after: State) -> Bool {
  not before.is_during_round() or after.jobs.all_changes(before.jobs, (_, old_job, new_job) => {
    (some(was), some(now)) = (old_job, new_job) else return true
    was.title == now.title
  })
}

pub fn organizer_runs_rounds(before: State, after: State, tx: Tx) -> Bool {
  is_organizer(tx)
    or after.rounds.all_changes(
      before.rounds,
      (_, old_round, new_round) => old_round?.closes_at == new_round?.closes_at,
    )
}

pub fn one_round_is_open(before: State, after: State) -> Bool {
  after.rounds.all_new_values(
    before.rounds,
    round => round.is_published(),
    is_published => { is_published or after.count_unpublished() <= 1 },
  )
}

pub fn removed_rounds_leave_nothing(before: State, after: State) -> Bool {
  after.rounds.all_changes(
    before.rounds,
    (year, _, new_round) => new_round is not none or after.entries.count_under(year) == 0,
  )
}

pub fn call_offs_are_counted(before: State, after: State) -> Bool {
  if after.call_offs != before.call_offs { return after.call_offs > before.call_offs }
  after.rounds.all_changes(before.rounds, (_, _, new_round) => new_round is not none)
}

pub fn currency_is_fixed(before: State, after: State) -> Bool {
  after.currency == before.currency or before.rounds.size() == 0
}

pub fn rounds_keep_their_promise(before: State, after: State) -> Bool {
  after.rounds.all_changes(before.rounds, (_, old_round, new_round) => {
    round = new_round else return true
    round.publishes_ranges == (old_round?.publishes_ranges else true)
  })
}

pub fn frozen_rounds_stay_frozen(before: State, after: State, tx: Tx) -> Bool {
  after.rounds.all_changes(before.rounds, (_, old_round, new_round) => {
    round = old_round else return true
    changed = new_round else return round.is_open(tx.now) or round.is_waiting()
    round.is_open(tx.now) or changed.closes_at == round.closes_at
  })
}

// A waiting round can be called off, so no caller may make one wait.
pub fn waiting_rounds_need_organizer(before: State, after: State, tx: Tx) -> Bool {
  after.rounds.all_changes(before.rounds, (_, old_round, new_round) => {
    if old_round?.was_overdue_at_start == true {
      return is_organizer(tx) and new_round?.was_overdue_at_start != false
    }

    round = new_round else return true
    not round.was_overdue_at_start
      or (tx.user_id == "" and round.closes_at <= tx.now and round.results is none)
  })
}

pub fn results_follow_freeze(before: State, after: State, tx: Tx) -> Bool {
  after.rounds.all_changes(before.rounds, (_, _, new_round) => {
    round = new_round else return true
    round.results is none or round.closes_at <= tx.now or round.was_overdue_at_start
  })
}

pub fn results_match_entries(before: State, after: State) -> Bool {
  after.rounds.all_changes(before.rounds, (year, _, new_round) => {
    round = new_round else return true
    results = round.results else return true
    results == publishing.results_of(after, year, round.publishes_ranges)
  })
}

pub fn results_are_final(before: State, after: State) -> Bool {
  after.rounds.all_old_rows(before.rounds, round => round.results is none)
}

pub fn entries_are_own(before: State, after: State, tx: Tx) -> Bool {
  after.entries.all_changes(before.entries, ((year, user_id), _, new_entry) => {
    if is_called_off(before, after, year, tx) { return new_entry is none }
    user_id == tx.user_id
      and tx.role >= Role.member.rank()
      and (new_entry is none or new_entry?.owner == user_id)
  })
}

pub fn entries_change_in_time(before: State, after: State, tx: Tx) -> Bool {
  after.entries.all_changes(before.entries, ((year, _), _, _) => {
    is_called_off(before, after, year, tx)
      or (is_open(before, year, tx) and is_open(after, year, tx))
  })
}

// An entry may keep a job type that has since been retired. This looks at just the author's entry,
// since `entries_are_own` lets them save no other.
pub fn entries_name_offered_jobs(before: State, after: State, tx: Tx) -> Bool {
  after.entries.all_changes(before.entries, ((year, _), _, _) => {
    author = access.author(tx) else return true
    entry = author.own_entry(after, year) else return true
    after.jobs.get(entry.job_id)?.is_retired == false
      or author.own_entry(before, year)?.job_id == entry.job_id
  })
}

fn is_open(db: State, year: Year, tx: Tx) -> Bool {
  db.rounds.get(year) is some(round) and round.is_open(tx.now)
}

fn is_called_off(before: State, after: State, year: Year, tx: Tx) -> Bool {
  round = before.rounds.get(year) else return false
  (round.is_open(tx.now) or round.is_waiting()) and not after.rounds.has(year)
}
