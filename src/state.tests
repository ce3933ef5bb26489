// These tests break each rule in `State.rules` on purpose. The mutations never do, so nothing else
// would notice if a rule were weakened or removed.
import ../share/pay

const deadline = Moment.epoch() + 100h
const in_time = deadline - 1ms
const open = Round { closes_at: deadline, publishes_ranges: true }
const waiting = Round { ..open, was_overdue_at_start: true }
const too_few = JobResult { job_id: "1", title: "Translator", bands: [] }
const published = Round { ..open, results: some([too_few]) }

// The 2026 round has been published, and the 2027 round is open until the deadline. Ann is in both.
fn sample_state() -> State {
  var sample = State {}
  sample.jobs.insert("1", Job { title: "Translator" })
  sample.rounds.insert(2026, Round { ..published, closes_at: Moment.epoch() })
  sample.rounds.insert(2027, open)
  for year in 2026..=2027 { sample.entries.insert((year, "ann"), entry_of("ann", 3)) }

  sample
}

fn nobody_has_entered() -> State {
  var sample = sample_state()
  for year in 2026..=2027 { sample.entries.remove((year, "ann")) }
  sample
}

fn entry_of(owner: Str, years: Int = 4, job_id: Str = "1") -> Private<Entry> {
  Private(owner, Entry { job_id, figures: Figures { years, pay: 50_000 } })
}

fn remove_round(edit db: State, year: Year) {
  db.rounds.remove(year)
  db.call_offs += 1
}

table role_of(user_id: Str) -> Role {
  "olga"        => :organizer
  "ann" or "bo" => :member
  else          => :waiting
}

fn is_allowed(user_id: Str, at: Moment = in_time, make_edit: fn(edit State)) -> Bool {
  is_allowed_in(sample_state(), user_id, at, make_edit)
}

fn is_allowed_in(
  before: State,
  user_id: Str,
  at: Moment = in_time,
  make_edit: fn(edit State),
) -> Bool {
  var after = copy before, tx = saved_state.fake_tx(user_id, at, role_of(user_id).rank())
  make_edit(edit after)
  saved_state.run_rules(before, after, edit tx)
  tx.broken_rule is none
}

test "only an organizer sets someone else's name" {
  expect is_allowed(each("ann", "olga"), db => db.names.put("ann", "Ann"))
  expect not is_allowed("bo", db => db.names.put("ann", "Ann"))
}

test "only an organizer lists job types" {
  editor = Job { title: "Editor" }
  expect is_allowed("olga", db => db.jobs.put("2", editor))
  expect not is_allowed("ann", db => db.jobs.put(each("1", "2"), editor))
}

test "a job type is never deleted" {
  expect is_allowed("olga", db => db.jobs.put("1", Job { title: "Translator", is_retired: true }))
  expect not is_allowed("olga", db => db.jobs.remove("1"))
}

test "no title changes during a round" {
  at = each(in_time, deadline)
  expect is_allowed("olga", at, db => db.jobs.put("1", Job { title: "Translator", note: "Books" }))
  title: JobTitle = each("Editor", "translator", " Translator", "Transla\u{202e}tor")
  expect not is_allowed("olga", at, db => db.jobs.put("1", Job { title }))

  var between_rounds = sample_state()
  between_rounds.rounds.put(2027, published)
  expect is_allowed_in(between_rounds, "olga", at, db => db.jobs.put("1", Job { title: "Editor" }))
}

test "only an organizer decides when a round is open" {
  extended = Round { ..open, closes_at: deadline + 1h }
  expect is_allowed("olga", db => db.rounds.put(2027, extended))
  expect not is_allowed(each("ann", ""), db => db.rounds.put(2027, extended))
  expect not is_allowed("ann", db => remove_round(edit db, 2027))
  expect not is_allowed_in(nobody_has_entered(), "ann", db => remove_round(edit db, 2027))
}

test "a round that's called off takes all of its entries with it, and no others" {
  expect is_allowed_in(nobody_has_entered(), "olga", db => remove_round(edit db, 2027))

  var before = sample_state()
  before.entries.insert((2027, "bo"), entry_of("bo"))
  (takes_ann, takes_bo, takes_earlier) = (each(false, true), each(false, true), each(false, true))
  is_accepted = is_allowed_in(before, "olga", db => {
    remove_round(edit db, 2027)
    if takes_ann { db.entries.remove((2027, "ann")) }
    if takes_bo { db.entries.remove((2027, "bo")) }
    if takes_earlier { db.entries.remove((2026, "ann")) }
  })

  expect is_accepted == (takes_ann and takes_bo and not takes_earlier)
}

test "only an organizer calls off a round, and only before its deadline or while it waits" {
  (name, at, year) = (each("olga", "ann", "bo", ""), each(in_time, deadline), each(2026, 2027))
  var before = sample_state()
  is_waiting = each(false, true)
  if is_waiting { before.rounds.put(2027, waiting) }
  is_accepted = is_allowed_in(before, name, at, db => {
    db.entries.remove((year, "ann"))
    remove_round(edit db, year)
  })

  expect is_accepted == (name == "olga" and (at == in_time or is_waiting) and year == 2027)
}

test "every call-off is counted" {
  expect not is_allowed_in(nobody_has_entered(), "olga", db => db.rounds.remove(2027))
  expect not is_allowed("olga", db => { db.call_offs -= 1 })
}

test "only one round is open at a time" {
  expect not is_allowed("olga", db => db.rounds.put(2028, open))
}

test "every round is in the same currency" {
  expect not is_allowed("olga", db => { db.currency = :eur })
}

test "every new round publishes ranges, and one that promised medians only never does" {
  (promised, publishes_ranges) = (each(false, true), each(false, true))
  var before = sample_state()
  before.rounds.put(2027, Round { ..open, publishes_ranges: promised })
  changed = Round { ..open, publishes_ranges, closes_at: deadline + 1h }
  expect is_allowed_in(before, "olga", db => db.rounds.put(2027, changed))
    == (publishes_ranges == promised)
  expect is_allowed_in(State {}, "olga", db => db.rounds.put(2027, changed)) == publishes_ranges
}

test "a round that has frozen never reopens" {
  expect not is_allowed("olga", deadline, db => db.rounds.put(2027, Round {
    ..open,
    closes_at: deadline + 1h,
  }))
}

test "only the server makes a round wait, and only past its deadline" {
  (name, at) = (each("olga", "ann", ""), each(in_time, deadline))
  expect is_allowed(name, at, db => db.rounds.put(2027, waiting)) == (name == "" and at == deadline)
  expect not is_allowed(name, at, db => db.rounds.put(2027, Round {
    ..published,
    was_overdue_at_start: true,
  }))
}

test "a round that's waiting stays frozen, and only an organizer publishes it" {
  var before = sample_state()
  before.rounds.put(2027, waiting)
  (name, at) = (each("olga", "ann", ""), each(in_time, deadline))
  expect is_allowed_in(before, name, at, db => db.rounds.put(2027, Round {
    ..published,
    was_overdue_at_start: true,
  })) == (name == "olga")

  for changed in [open, Round { ..waiting, closes_at: deadline + 1h }] {
    expect not is_allowed_in(before, name, at, db => db.rounds.put(2027, changed))
  }

  expect not is_allowed_in(before, name, at, db => db.entries.remove((2027, "ann")))
}

test "there are no results until the entries are frozen" {
  expect is_allowed("", deadline, db => db.rounds.put(2027, published))
  expect not is_allowed(each("olga", ""), db => db.rounds.put(2027, published))
}

test "a round's results come from its own entries" {
  var before = sample_state()
  for name in ["bo", "cy", "di", "ed"] { before.entries.insert((2027, name), entry_of(name)) }
  band = Band { from: 0, to: 60, people: 5, median: 50_000 }
  right = JobResult { ..too_few, bands: [band] }
  skewed = JobResult { ..right, bands: [Band { ..band, median: 51_000 }] }

  // `too_few` is what the year before published.
  attempts: List<List<JobResult>> = [[right], [], [too_few], [skewed], [right, right]]
  allowed = attempts.filter(results => {
    is_allowed_in(before, "", deadline, db => db.rounds.put(2027, Round { ..open, results }))
  })

  expect allowed == [[right]]
}

test "results have ranges just if their round publishes those" {
  (promised, has_range) = (each(false, true), each(false, true))
  round = Round { ..open, publishes_ranges: promised }
  var before = sample_state()
  before.rounds.put(2027, round)
  for i in 1..20 {
    before.entries.insert((2027, "peer{i}"), entry_of("peer{i}"))
  }

  range = if has_range { some(pay.UsualRange { low: 50_000, high: 50_000 }) } else { none }
  job = JobResult {
    ..too_few,
    bands: [Band { from: 0, to: 60, people: 20, median: 50_000, range }],
  }

  is_accepted = is_allowed_in(before, "", deadline, db => db.rounds.put(2027, Round {
    ..round,
    results: some([job]),
  }))

  expect is_accepted == (has_range == promised)
}

test "published results never change" {
  expect not is_allowed("olga", db => remove_round(edit db, 2026))
  expect not is_allowed_in(nobody_has_entered(), "olga", db => remove_round(edit db, 2026))
  invented = JobResult { ..too_few, title: "Interpreter" }
  var between_rounds = sample_state()
  between_rounds.rounds.put(2027, published)
  is_reworded = each(false, true)
  expect not is_allowed_in(between_rounds, "olga", db => {
    if is_reworded { db.jobs.put("1", Job { title: invented.title }) }
    db.rounds.put(2026, Round { ..open, closes_at: Moment.epoch(), results: some([invented]) })
  })
}

test "only a member has an entry, and short of a call-off only they can change it" {
  expect is_allowed("ann", db => db.entries.put((2027, "ann"), entry_of("ann")))
  expect is_allowed("ann", db => db.entries.remove((2027, "ann")))
  expect not is_allowed("mal", db => db.entries.put((2027, "mal"), entry_of("mal")))
  expect not is_allowed("ann", db => db.entries.put((2027, "second"), entry_of("ann")))

  other = each("bo", "olga")
  expect not is_allowed(other, db => db.entries.remove((2027, "ann")))
  expect not is_allowed(other, db => db.entries.put((2027, "ann"), entry_of("ann")))
  expect not is_allowed("ann", db => db.entries.put((2027, "ann"), entry_of(other)))
}

test "entries only change while their round is open" {
  expect not is_allowed("ann", deadline, db => db.entries.remove((2027, "ann")))
  expect not is_allowed("bo", deadline, db => db.entries.put((2027, "bo"), entry_of("bo")))
  expect not is_allowed("ann", db => db.entries.put((each(2026, 2028), "ann"), entry_of("ann")))

  // Setting the clock back doesn't thaw a published round.
  expect not is_allowed("ann", Moment.epoch() - 1h, db => db.entries.remove((2026, "ann")))
}

test "an entry is only given a job type that's on the list" {
  var before = sample_state()
  before.jobs.put("1", Job { title: "Translator", is_retired: true })
  before.jobs.put("2", Job { title: "Editor" })
  before.jobs.put("3", Job { title: "Typist", is_retired: true })

  // Ann is already a translator, and Bo has no entry yet.
  for (name, expected) in [("ann", "1 2"), ("bo", "2")] {
    allowed = ["1", "2", "3", "made-up"].filter(job_id => {
      is_allowed_in(
        before,
        name,
        db => db.entries.put((2027, name), entry_of(name, job_id: job_id)),
      )
    })

    expect allowed.join(" ") == expected
  }
}
