// A member's own entry in the round that's open.
import calls { Edit, Seen }
import server/backend { Now, Tx, User }
import server/private_rows { Private }
import ../share/bands { Figures, Years, min_people }
import ../share/currency { Currency }
import ../share/pay { Pay }
import ./access
import ./roles { Role }
import ./state { State, Year }
import ./which_round

pub data Entry { job_id: Text, years: Years, pay: Pay }

fn Entry.from_saved(saved: state.Entry) -> Entry {
  Entry { job_id: saved.job_id, years: saved.figures.years, pay: saved.figures.pay }
}

fn Entry.to_saved(self, owner: Str) -> Private<state.Entry> {
  Private(owner, state.Entry { job_id: @job_id, figures: Figures { years: @years, pay: @pay } })
}

// A page from before there were ranges promises medians only for any round. It asks for `closes_at`
// here, so as long as there's no such field, it's told to reload before it can offer the form.
pub data OpenRound {
  year: Year,
  deadline: Moment,
  publishes_ranges: Bool,
  currency: Currency,
  call_offs: Int,
  entry: Entry?,
}

// Returns none between rounds.
export query current(user: User, db: State, now: Now) -> OpenRound? {
  claim succeeds == is_member(user)
  claim if succeeds and result is none {
    every year: Year { not is_open(db, year, now) }
  }

  claim if succeeds and result is some(shown) {
    is_open(db, shown.year, now)
      and is_saved(db, user, shown.year, shown.entry)
      and shown.currency == db.currency
      and shown.call_offs == db.call_offs
      and db.rounds.row(shown.year)?.closes_at == shown.deadline
      and db.rounds.row(shown.year)?.publishes_ranges == shown.publishes_ranges
  }

  member = access.member(user)
  (year, round) = try member.find_open_round(db, now)
  OpenRound {
    year,
    deadline: round.closes_at,
    publishes_ranges: round.publishes_ranges,
    currency: db.currency,
    call_offs: db.call_offs,
    entry: member.own_entry(db, year).map(Entry.from_saved),
  }
}

// How many entries the open round has. It's rounded down to a multiple of five, and isn't split by
// job type, since whoever watched such a count could tell what a colleague had just chosen.
export query turnout(user: User, db: State, now: Now) -> Int {
  claim succeeds == is_member(user)
  claim if succeeds { result % 5 == 0 }
  claim if succeeds {
    if every year: Year { not is_open(db, year, now) } {
      result == 0
    } else {
      any year: Year {
        is_open(db, year, now) and result <= db.entries.count_under(year) < result + 5
      }
    }
  }

  (year, _) = access.member(user).find_open_round(db, now) else return 0
  db.entries.count_under(year) / min_people * min_people
}

// This advice needs a new round that's open, so `add` and `change` look for a call-off later than
// `withdraw` does. which_round.stet has each request's refusals in order.
const enter_afresh = "That round was called off. Enter afresh in the new one."

// `currency` is the one that the form asked for. A first round that's called off can be opened
// again in another.
export mutation add(
  user: User,
  edit db: State,
  edit tx: Tx,
  year: Year,
  currency: Currency,
  entry: Entry,
  call_offs: Int = 0,
) {
  claim succeeds
    == (is_member(user)
      and is_open(old db, year, tx.now)
      and old db.currency == currency
      and old db.call_offs == call_offs
      and old db.entries.row((year, user.id)) is none
      and old db.jobs.row(entry.job_id)?.is_retired == false)
  claim if succeeds { is_saved(db, user, year, entry) }

  member = access.member(user)
  which_round.check_is_open(db, year, tx.now)
  if currency != db.currency {
    fail calls.invalid("This round is now in {db.currency.code}. Enter your pay in that.")
  }

  which_round.check_not_called_off(db, year, call_offs, enter_afresh)
  if db.entries.has((year, member.id)) {
    fail calls.invalid("You already have an entry in this round. You can change that one.")
  }

  check_job_is_offered(db, entry.job_id)
  db.entries.insert((year, member.id), entry.to_saved(member.id))
}

export mutation change(
  user: User,
  edit db: State,
  edit tx: Tx,
  year: Year,
  edited: Edit<Entry>,
  call_offs: Int = 0,
) -> Entry {
  claim if succeeds { is_saved(db, user, year, result) }
  claim every seen: Entry {
    every typed: Entry {
      if identical(edited, Edit.of(seen, typed)) {
        (if succeeds { result == typed })
          and succeeds
            == (is_member(user)
              and is_open(old db, year, tx.now)
              and old db.call_offs == call_offs
              and is_saved(old db, user, year, seen)
              and (typed.job_id == seen.job_id
                or old db.jobs.row(typed.job_id)?.is_retired == false))
      }
    }
  }

  member = access.member(user)
  which_round.check_is_open(db, year, tx.now)
  saved = find_entry(member, db, year)
  which_round.check_not_called_off(db, year, call_offs, enter_afresh)
  entry = edited.over(saved)
  if entry.job_id != saved.job_id { check_job_is_offered(db, entry.job_id) }
  db.entries.put((year, member.id), entry.to_saved(member.id))
  entry
}

export mutation withdraw(
  user: User,
  edit db: State,
  edit tx: Tx,
  year: Year,
  seen: Seen<Entry>,
  call_offs: Int = 0,
) {
  claim succeeds
    == (is_member(user)
      and is_open(old db, year, tx.now)
      and old db.call_offs == call_offs
      and is_saved(old db, user, year, seen.value))
  claim if succeeds { db.entries.row((year, user.id)) is none }

  member = access.member(user)
  which_round.check_request(db, year, call_offs, tx.now)
  seen.check_unchanged(find_entry(member, db, year))
  db.entries.remove((year, member.id))
}

fn find_entry(member: access.Member, db: State, year: Year) -> Entry {
  member.own_entry(db, year).map(Entry.from_saved)
    else fail calls.not_found("You have no entry in this round.")
}

fn check_job_is_offered(db: State, id: Str) {
  if db.jobs.get(id)?.is_retired != false {
    fail calls.invalid("That job type isn't on the list any more. Choose another.")
  }
}

spec fn is_member(user: User) -> Bool { user.role >= Role.member.rank() }

spec fn is_open(db: State, year: Year, now: Moment) -> Bool {
  db.rounds.row(year) is some(round)
    and now < round.closes_at
    and round.results is none
    and not round.was_overdue_at_start
}

// Whether this is what the user has entered in that round, where none means nothing.
spec fn is_saved(db: State, user: User, year: Year, entry: Entry?) -> Bool {
  saved = db.entry_of(user.id, year)
  entry?.job_id == saved?.job_id
    and entry?.years == saved?.figures.years
    and entry?.pay == saved?.figures.pay
}
