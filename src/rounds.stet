// How organizers run the yearly rounds.
import calls { Edit, Seen }
import time
import server/backend { Staff, Tx }
import ../share/currency { Currency }
import ../share/waiting
import ./notices
import ./publishing
import ./state { Round, State, Year }
import ./which_round { RoundSummary, summarize }

// The newest round comes first.
pub data Schedule { currency: Currency, rounds: List<RoundSummary> }

export query schedule(_: Staff, db: State) -> Schedule {
  Schedule {
    currency: db.currency,
    rounds: db.rounds.all().reversed().map(row => summarize(db, row.key(), row.value())),
  }
}

export mutation open(
  _: Staff,
  edit db: State,
  edit tx: Tx,
  year: Year,
  closes_at: Moment,
  currency: Currency,
) {
  if db.waiting_year() is some(waiting_year) { fail calls.invalid(waiting.message(waiting_year)) }

  if db.is_during_round() {
    fail calls.invalid("Another round is still open. Close that one first.")
  }

  if db.rounds.has(year) {
    fail calls.invalid("There has already been a round for {year}.", field: "year")
  }

  if year > time.date(tx.now).year + 1 {
    fail calls.invalid("It's too early for a {year} round.", field: "year")
  }

  if currency != db.currency and db.rounds.size() > 0 {
    fail calls.invalid("Earlier rounds were in {db.currency.code}, so this one has to be too.")
  }

  check_is_ahead(closes_at, tx.now)
  db.currency = currency
  db.rounds.insert(year, Round { closes_at, publishes_ranges: true })
  notices.announce_opening(edit tx, db, year)
}

export mutation move_deadline(
  _: Staff,
  edit db: State,
  edit tx: Tx,
  year: Year,
  change: Edit<Moment>,
  call_offs: Int = 0,
) -> Moment {
  claim if succeeds { old db.call_offs == call_offs }

  round = which_round.check_request(db, year, call_offs, tx.now)
  closes_at = change.over(round.closes_at)
  check_is_ahead(closes_at, tx.now)
  db.rounds.put(year, Round { ..round, closes_at })
  closes_at
}

// Publishes a round that's open, or one that's waiting, which keeps the deadline that froze it.
export mutation close(_: Staff, edit db: State, edit tx: Tx, seen: Seen<RoundSummary>) {
  claim succeeds == can_end_as_seen(old db, seen.value, tx.now)
  claim if succeeds { db.rounds.row(seen.value.year)?.results is not none }

  year = seen.value.year
  round = which_round.check_can_end(db, seen, tx.now)
  if not round.is_waiting() { db.rounds.put(year, Round { ..round, closes_at: tx.now }) }
  publishing.publish(edit db, edit tx, year)
}

// Deletes a round that was spoiled, opened by mistake or restored, which frees its year.
export mutation call_off(_: Staff, edit db: State, edit tx: Tx, seen: Seen<RoundSummary>) {
  claim succeeds == can_end_as_seen(old db, seen.value, tx.now)

  // The round and all of its entries go, and every other round and entry stays as it was.
  claim every other: Year {
    if succeeds and other == seen.value.year {
      db.rounds.row(other) is none
    } else {
      identical(db.rounds.row(other), old db.rounds.row(other))
    }
  }

  claim every key: (Year, Text) {
    if succeeds and key.0 == seen.value.year {
      db.entries.row(key) is none
    } else {
      identical(db.entries.row(key), old db.entries.row(key))
    }
  }

  year = seen.value.year
  which_round.check_can_end(db, seen, tx.now)
  _ = db.entries.remove_range(:under(year))
  db.rounds.remove(year)
  db.call_offs += 1
  notices.announce_call_off(edit tx, year)
}

fn check_is_ahead(deadline: Moment, now: Moment) {
  if deadline <= now {
    fail calls.invalid("That time has already passed. Choose a later one.")
  }
}

spec fn can_end_as_seen(db: State, seen: RoundSummary, now: Moment) -> Bool {
  round = db.rounds.row(seen.year) else return false
  round.closes_at == seen.closes_at
    and round.results is none
    and (now < seen.closes_at or round.was_overdue_at_start)
    and seen.is_waiting == round.was_overdue_at_start
    and not seen.is_published
    and seen.call_offs == db.call_offs
}
