// The mail that brings members back to an app that they need only once a year. Everyone gets the
// same notice, so it doesn't show who has entered.
import error
import json { Json }
import smtp
import server/backend { Tx }
import server/jobs
import server/members { Member }
import ./mail_settings { Mailer }
import ./roles { Role }
import ./state { database, State, Year }

type News = let_in | round_opened(Int) | results_published(Int) | round_called_off(Int)

// News of an opening has `call_offs`, to tell its round from a later one of the same year, unless
// an earlier release queued it.
data Notice { member_id: Text, news: News, call_offs: Int? = none }

News is Json
Notice is Json { is_saved = true }

data Notices {}

Notices is jobs.Queue {
  name = "notices"
  Value = Notice
}

pub fn tell_let_in(edit tx: Tx, member_id: Str) {
  enqueue(edit tx, Notice { member_id, news: :let_in })
}

pub fn announce_opening(edit tx: Tx, db: State, year: Year) {
  tell_everyone(edit tx, member_id => Notice {
    member_id,
    news: :round_opened(year),
    call_offs: db.call_offs,
  })
}

pub fn announce_call_off(edit tx: Tx, year: Year) {
  tell_everyone(edit tx, member_id => Notice { member_id, news: :round_called_off(year) })
}

pub fn announce_results(edit tx: Tx, year: Year) {
  tell_everyone(edit tx, member_id => Notice { member_id, news: :results_published(year) })
}

fn tell_everyone(edit tx: Tx, notice_for: fn(Str) -> Notice) {
  for member in tx.members.list().items.filter(is_active) {
    enqueue(edit tx, notice_for(member.id))
  }
}

fn enqueue(edit tx: Tx, notice: Notice) { Notices {}.add(edit tx, "association", notice) }

// Sends the notices until the server stops. account_mail logs what's wrong with the settings.
pub fn send_queued() {
  mailer = mail_settings.mailer() catch _ { return }
  Notices {}.run_calls(database, :one_peer, job => send(mailer, job))
}

pub fn is_active(member: Member) -> Bool {
  member.role >= Role.member.rank() and not member.disabled and not member.invited
}

fn send(mailer: Mailer, job: jobs.Job<Notice>) {
  member = database.members().get(job.value.member_id) else return  // They've been removed.
  if not is_active(member) or not is_still_true(job.value) { return }
  address =
    smtp.Address.parse_international(member.name) else fail jobs.give_up(error.other("bad address"))
  (subject, text) = compose(job.value.news, mailer.site_url)
  mailer.send(
    address,
    subject,
    text,
    sender_name: "Pay Ranges Among Peers",
    key: job.idempotency_key,
  )
}

// A notice can wait for days if the relay is down.
fn is_still_true(notice: Notice) -> Bool {
  (db, now) = (database.state(), Clock.now())
  match notice.news {
    :round_opened(year) => db.rounds.get(Year(year)) is some(round)
      and round.is_open(now)
      and (notice.call_offs is none or notice.call_offs == db.call_offs)
    :let_in | :results_published(_) | :round_called_off(_) => true
  }
}

// Returns a subject and a text.
fn compose(news: News, site_url: Href) -> (Text, Text) {
  match news {
    :let_in =>
      ("You've been let in", "You can now add your pay, and see the results.\n\n{site_url}\n")
    :round_opened(year) => (
      "The {year} pay round is open",
      "Add your job type, experience and pay. No screen shows your entry to anyone else.\n\n{site_url}\n",
    )
    :round_called_off(year) => (
      "The {year} pay round was called off",
      "The round was called off, and any entries were deleted.\nIf it's run again, you must enter afresh.\n\n{site_url}\n",
    )
    :results_published(year) => {
      link: Href = "{site_url}/results?year={year}"
      (
        "The {year} pay results are in",
        "The round has closed, and its entries are frozen.\n\n{link}\n",
      )
    }
  }
}
