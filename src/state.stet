// What the server saves, and the rules that it follows. Rows are held in memory, and each change is
// synced to a log on disk before the reply is sent.
import unicode
import server/members
import server/private_rows { Private }
import server/saved_state
import server/store
import ../share/bands { Band, Figures }
import ../share/currency { Currency }
import ./roles { Role }
import ./rules

// A form shows the message that follows each `where`.
pub type UserName = Text
  where not it.is_blank() and it.char_count() <= 100, "Enter a name of up to 100 characters."

pub type JobTitle = Text
  where not unicode.trim(it).is_empty() and it.char_count() <= 60,
    "Enter a title of up to 60 characters."

pub type JobNote = Text where it.char_count() <= 200, "Keep this to 200 characters."

pub data Job { title: JobTitle, note: JobNote = "", is_retired: Bool = false }

pub data JobIndexes { title: store.Index<Text> }

pub JobIndexes is store.Indexes<Text, Job> {
  fn add_keys(edit self, _id: Text, job: Job) { @title.add_unique(unicode.name_key(job.title)) }
}

pub type Year = Int where 2000 <= it <= 9999, "Enter a year, such as 2027."

// A job type as it was titled when the round closed. It has no bands if it had too few entries.
pub data JobResult { key job_id: Text, title: JobTitle, bands: List<Band> }

// A round is in one of four stages, unless it's called off, which deletes it:
// - *open*: it takes entries. In every other stage it's *frozen*.
// - *due*: its deadline has just passed, and the server is about to publish it.
// - *waiting*: the server started after its deadline, perhaps on a backup, so only an organizer may
//   publish it or call it off.
// - *published*: it has results. In every other stage it's *unpublished*.
pub data Round {
  closes_at: Moment,  // Closing a round early brings this forward to that moment.
  results: List<JobResult>? = none,

  // A round that was saved before there were ranges promised its members medians only.
  publishes_ranges: Bool = false,

  // This makes a round wait. It stays true once that's published, so ask `is_waiting` for the
  // stage.
  was_overdue_at_start: Bool = false,
}

// Saved rounds have that field under its earlier name.
pub Round is store.Row { was_overdue_at_start as "is_held" }

pub fn Round.is_published(self) -> Bool { @results is not none }

pub fn Round.is_waiting(self) -> Bool {
  claim result == (@was_overdue_at_start and @results is none)

  @was_overdue_at_start and not @is_published()
}

// A published or waiting round stays frozen even if the server's clock is set back.
pub fn Round.is_open(self, now: Moment) -> Bool {
  // The rules and the mutations both call this, so only this claim would notice a mistake in it.
  claim result != (now >= @closes_at or @results is not none or @was_overdue_at_start)

  now < @closes_at and not @is_published() and not @was_overdue_at_start
}

pub fn Round.is_due(self, now: Moment) -> Bool {
  not (@is_open(now) or @is_waiting() or @is_published())
}

pub data RoundIndexes { stage: store.Index<Text>, deadline: store.Due }

pub RoundIndexes is store.Indexes<Year, Round> {
  fn add_keys(edit self, _year: Year, round: Round) {
    if round.is_published() { return }
    @stage.add(unpublished)
    if not round.is_waiting() { @deadline.add(round.closes_at) }
  }
}

const unpublished = "unpublished"

pub data Entry { job_id: Text, figures: Figures }

pub type State {
  // By user id. Show these to others, and not email addresses.
  pub names: store.Table<Text, UserName> = store.Table(),
  pub jobs: store.Table<Text, Job, store.InMemory, JobIndexes> = store.Table(),  // by id
  pub rounds: store.Table<Year, Round, store.InMemory, RoundIndexes> = store.Table(),
  pub currency: Currency = :usd,

  // How many rounds have been called off. This tells a year's rounds apart (which_round.stet).
  pub call_offs: Int = 0,

  // The key is the year and the user's id, so nobody has two entries in a round.
  pub entries: store.Table<(Year, Text), Private<Entry>> = store.Table(),
}

pub State is store.Tables

// "During a round" is from its opening until it's published or called off.
pub fn State.is_during_round(self) -> Bool {
  // The rules and the mutations both call this, so only this claim would notice a mistake in it.
  claim every year: Year {
    if @is_unpublished(year) { result }
  }

  @count_unpublished() > 0
}

pub fn State.count_unpublished(self) -> Int {
  // The rule that one round is open and the mutation that keeps it both rely on this count.
  claim every year: Year {
    if @is_unpublished(year) { result >= 1 }
  }

  claim every year: Year {
    every other: Year {
      if year != other and @is_unpublished(year) and @is_unpublished(other) { result >= 2 }
    }
  }

  @rounds.count_by(it => it.stage, unpublished)
}

pub fn State.waiting_year(self) -> Year? {
  claim if result is some(year) {
    @rounds.row(year) is some(round) and round.is_waiting()
  } else {
    every year: Year {
      not (@rounds.row(year) is some(round) and round.is_waiting())
    }
  }

  @rounds.all().to_list().first_where(((_, round)) => round.is_waiting())?.0
}

spec fn State.is_unpublished(self, year: Year) -> Bool {
  @rounds.row(year) is some(round) and round.results is none
}

// For claims, which may look inside any entry since they never run.
pub spec fn inside(stored: Private<Entry>) -> Entry? {
  stored.read(private_rows.read_as(stored.owner))
}

pub spec fn State.entry_of(self, user_id: Str, year: Year) -> Entry? {
  stored = try @entries.row((year, user_id))
  if stored.owner == user_id { inside(stored) } else { none }
}

pub const database = saved_state.Database<State>.new()

// Users sign in with an email address that they've shown is theirs. Their session is in a cookie.
pub const store_options: saved_state.Options = saved_state.Options {
  members: members.Options {
    token_transport: :cookie,
    names: :confirmed_emails,
    top_role: Role.organizer.rank(),  // so that an organizer who leaves can be removed by another
  },
}

pub State is saved_state.Stored {
  keeps_members = true
  keeps_jobs = true
  staff_role = Role.organizer.rank()  // The lowest rank for an export that takes `Staff`.

  // This runs after every change, whichever mutation, job or sign-up made it. If a rule is broken,
  // nothing is saved. Each `proved require` shows that none of them can break it.
  fn rules(before: State, after: State, edit tx: saved_state.Tx) {
    // A new table won't compile until it's listed here, as a reminder to give it a rule.
    State { names: _, jobs: _, rounds: _, currency: _, call_offs: _, entries: _ } = after

    tx.guard_rule(
      "only an organizer sets someone else's name",
      rules.names_are_own(before, after, tx),
    )

    kept_jobs = tx.keeps_rule(
      "only an organizer lists job types",
      rules.organizer_lists_jobs(before, after, tx),
    )
    proved require kept_jobs

    kept_listed = tx.keeps_rule("a job type is never deleted", rules.jobs_are_kept(before, after))
    proved require kept_listed

    kept_titles =
      tx.keeps_rule("no title changes during a round", rules.titles_are_fixed(before, after))
    proved require kept_titles

    kept_schedule = tx.keeps_rule(
      "only an organizer decides when a round is open",
      rules.organizer_runs_rounds(before, after, tx),
    )
    proved require kept_schedule

    kept_one_open =
      tx.keeps_rule("only one round is open at a time", rules.one_round_is_open(before, after))
    proved require kept_one_open

    kept_whole = tx.keeps_rule(
      "a round that's called off takes all of its entries with it",
      rules.removed_rounds_leave_nothing(before, after),
    )
    proved require kept_whole

    kept_count =
      tx.keeps_rule("every call-off is counted", rules.call_offs_are_counted(before, after))
    proved require kept_count

    kept_currency =
      tx.keeps_rule("every round is in the same currency", rules.currency_is_fixed(before, after))
    proved require kept_currency

    kept_promise = tx.keeps_rule(
      "every new round publishes ranges, and one that promised medians only never does",
      rules.rounds_keep_their_promise(before, after),
    )
    proved require kept_promise

    kept_frozen = tx.keeps_rule(
      "a round that has frozen never reopens",
      rules.frozen_rounds_stay_frozen(before, after, tx),
    )
    proved require kept_frozen

    kept_overdue = tx.keeps_rule(
      "only the server makes a round wait, past its deadline, and only an organizer then ends it",
      rules.waiting_rounds_need_organizer(before, after, tx),
    )
    proved require kept_overdue

    kept_after_freeze = tx.keeps_rule(
      "there are no results until the entries are frozen",
      rules.results_follow_freeze(before, after, tx),
    )
    proved require kept_after_freeze

    kept_true = tx.keeps_rule(
      "a round's results come from its own entries",
      rules.results_match_entries(before, after),
    )
    proved require kept_true

    kept_final =
      tx.keeps_rule("published results never change", rules.results_are_final(before, after))
    proved require kept_final

    kept_owners = tx.keeps_rule(
      "only a member has an entry, and short of a call-off only they can change it",
      rules.entries_are_own(before, after, tx),
    )
    proved require kept_owners

    kept_deadline = tx.keeps_rule(
      "entries only change while their round is open",
      rules.entries_change_in_time(before, after, tx),
    )
    proved require kept_deadline

    kept_offered = tx.keeps_rule(
      "an entry is only given a job type that's on the list",
      rules.entries_name_offered_jobs(before, after, tx),
    )
    proved require kept_offered
  }
}
