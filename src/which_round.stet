// Checks that a request is for the round that's there now. A year that's called off can be opened
// again, so a request names its round by the year, and by the count of call-offs that its screen
// was sent.
//
// A new mutation that acts on a round takes both, checks who is calling, and then calls
// `check_request`. Once its caller has passed, each request gets the first of these that applies:
//
//     withdraw, move    called off, no such round, frozen              `check_request`
//     add               no such round, frozen, currency, called off    its two checks, one by one
//     change            no such round, frozen, no entry, called off    likewise
//     close, call off   no such round, frozen, changed or called off   `check_can_end`
//
// `call_offs` defaults to 0 in the exports because a tab from an earlier release may send none.
// That's right until the first call-off, and after it such a tab is refused until it's reloaded.
// A new export has no such tabs, so it shouldn't have the default.
import calls { Seen }
import ./state { Round, State, Year }

// Returns the round, unless it was called off or isn't open.
pub fn check_request(db: State, year: Year, call_offs: Int, now: Moment) -> ignorable Round {
  check_not_called_off(db, year, call_offs, "That round was called off.")
  check_is_open(db, year, now)
}

// The count also rises when a later year is called off. So this lets a request for a published
// round through, for `check_is_open` to refuse.
pub fn check_not_called_off(db: State, year: Year, call_offs: Int, refusal: Str) {
  if call_offs != db.call_offs and db.rounds.get(year)?.results is none {
    fail calls.invalid(refusal)
  }
}

pub fn check_is_open(db: State, year: Year, now: Moment) -> ignorable Round {
  round = find(db, year)
  if not round.is_open(now) {
    fail calls.invalid("The {year} round has closed, so its entries are frozen.")
  }

  round
}

// A round as an organizer sees it. A decision to end it sends all of this back, count included.
pub data RoundSummary {
  key year: Year,
  closes_at: Moment,
  is_published: Bool,
  is_waiting: Bool = false,
  call_offs: Int,
}

pub fn summarize(db: State, year: Year, round: Round) -> RoundSummary {
  RoundSummary {
    year,
    closes_at: round.closes_at,
    is_published: round.is_published(),
    is_waiting: round.is_waiting(),
    call_offs: db.call_offs,
  }
}

// Returns the round, if it's open or waiting and is still just as they saw it.
pub fn check_can_end(db: State, seen: Seen<RoundSummary>, now: Moment) -> ignorable Round {
  year = seen.value.year
  round = find(db, year)
  if not round.is_waiting() { check_is_open(db, year, now) }
  seen.check_unchanged(summarize(db, year, round))
  round
}

fn find(db: State, year: Year) -> Round {
  db.rounds.get(year) else fail calls.not_found("There's no round for {year}.")
}
