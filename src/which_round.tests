// Requests that arrive after their round was called off, and which refusal each gets.
import calls { Edit }
import server/scenarios { TestClient, checkpoint, served_routes, stored_rows, wait }
import ./entries { Entry }
import ./helpers {
  add_job, call_off_round, close_round, enter_all, joined, member, organizer, start_round, stop_for,
  summary_of,
}
import ./main { play }
import ./rounds

const no_round = "There's no round for 2027."
const frozen = "The 2027 round has closed, so its entries are frozen."
const called_off = "That round was called off."
const afresh = "That round was called off. Enter afresh in the new one."

const acts_on_no_round: List<Text> = ["/current", "/turnout", "/schedule", "/open"]

// The second round has the first one's deadline, and Ann makes the same entry in it.
test "what was meant for a round that's been called off does nothing to the next" with scenarios {
  play(() => {
    (admin, ann, bo) = (organizer(), member("ann"), member("bo"))
    entry = Entry { job_id: add_job("Editor"), years: 3, pay: 61_250 }
    start_round(2027)
    first = summary_of(2027)
    late_calls = [
      bo.new_call(Server.entries.add(2027, :usd, entry)),
      ann.new_call(Server.entries.change(2027, Edit.of(entry, Entry { ..entry, years: 4 }))),
      ann.new_call(Server.entries.withdraw(2027, Seen.of(entry))),
      admin.new_call(
        Server.rounds.move_deadline(2027, Edit.of(first.closes_at, first.closes_at - 50m))
      ),
      admin.new_call(Server.rounds.close(Seen.of(first))),
      admin.new_call(Server.rounds.call_off(Seen.of(first))),
    ]

    // If this names a new export that acts on a round, add a call of it above.
    paths = served_routes().map(((_, path)) => copy path).filter(path => {
      (path.contains("/entries/") or path.contains("/rounds/"))
        and not acts_on_no_round.any(it => path.ends_with(it))
    })

    expect paths.sorted() == late_calls.map(call => copy call.path).sorted()

    call_off_round(2027)
    admin.send(Server.rounds.open(2027, first.closes_at, :usd))
    enter_all([ann], 2027, entry.job_id, [(entry.years, entry.pay)], call_offs: 1)
    before = stored_rows("rounds") + stored_rows("entries")
    expect 400 <= late_calls[each(0..late_calls.size)].send().status() < 500
    expect stored_rows("rounds") + stored_rows("entries") == before
  })
}

test "a late withdrawal or move is told whether its round was called off or has closed"
    with scenarios {
  play(() => {
    (admin, entry) = (organizer(), Entry { job_id: add_job("Editor"), years: 3, pay: 61_250 })
    start_round(2026)
    close_round(2026)
    start_round(2027)
    call_off_round(2027)
    if each(false, true) { start_round(2027) }
    change = Edit.of(Clock.now(), Clock.now() + 1h)
    for (year, words) in [
      (Year(2026), "The 2026 round has closed"),
      (Year(2027), "That round was called off."),
    ] {
      expect admin.post_call(Server.entries.withdraw(year, Seen.of(entry))).contains(words)
      expect admin.post_call(Server.rounds.move_deadline(year, change)).contains(words)
    }
  })
}

// ## Which refusal comes first

type Request = add | change | withdraw | move_deadline | close | call_off

// What a screen showed of the first 2027 round, which was in dollars.
data FirstRound { summary: RoundSummary, entry: Entry }

fn call_off_first_round() -> FirstRound {
  entry = Entry { job_id: add_job("Editor"), years: 3, pay: 61_250 }
  start_round(2027)
  summary = summary_of(2027)
  wait(1m)  // for the news of the opening to go
  call_off_round(2027)
  FirstRound { summary, entry }
}

// Sends each request as that screen would have, and returns what it's refused with.
fn FirstRound.refusals(self, client: TestClient, requests: [Request]) -> List<Text> {
  raise = Edit.of(@entry, Entry { ..@entry, pay: 70_000 })
  extension = Edit.of(@summary.closes_at, Clock.now() + 2h)
  requests.map(request => {
    reply = match request {
      :add => client.post_call(Server.entries.add(2027, :usd, @entry))
      :change => client.post_call(Server.entries.change(2027, raise))
      :withdraw => client.post_call(Server.entries.withdraw(2027, Seen.of(@entry)))
      :move_deadline => client.post_call(Server.rounds.move_deadline(2027, extension))
      :close => client.post_call(Server.rounds.close(Seen.of(@summary)))
      :call_off => client.post_call(Server.rounds.call_off(Seen.of(@summary)))
    }

    expect 400 <= reply.status() < 500
    reply.text_at("message")
  })
}

test "if the year isn't opened again, only a withdrawal and a move are told of the call-off"
    with scenarios {
  play(() => {
    (admin, newcomer, first) = (organizer(), joined("mal"), call_off_first_round())
    expect first.refusals(admin, [:add, :change, :close, :call_off]).all(it => it == no_round)
    expect first.refusals(admin, [:withdraw, :move_deadline]) == [called_off, called_off]
    expect first.refusals(newcomer, [:add, :change, :withdraw])
      .all(it => it == "An organizer hasn't let you in yet.")
  })
}

test "if it's opened again, a member is told to enter afresh, unless they have nothing to change"
    with scenarios {
  play(() => {
    (ann, bo, first) = (member("ann"), member("bo"), call_off_first_round())
    start_round(2027)
    ann.send(Server.entries.add(2027, :usd, first.entry, call_offs: 1))
    expect first.refusals(ann, [:add, :change, :withdraw]) == [afresh, afresh, called_off]
    expect first.refusals(bo, [:add, :change, :withdraw])
      == [afresh, "You have no entry in this round.", called_off]
  })
}

test "if it's opened again in pounds, an entry in dollars is told that first" with scenarios {
  play(() => {
    (bo, first) = (member("bo"), call_off_first_round())
    organizer().send(Server.rounds.open(2027, Clock.now() + 1h, :gbp))
    expect first.refusals(bo, [:add]) == ["This round is now in GBP. Enter your pay in that."]
  })
}

test "a withdrawal and a move are told of the call-off until the next round is published"
    with scenarios {
  requests: List<Request> = [:add, :change, :withdraw, :move_deadline]
  play(() => {
    (admin, since, first) = (organizer(), checkpoint(), call_off_first_round())
    start_round(2027)
    wait(1m)
    stop_for(2h)
    expect first.refusals(admin, requests) == [frozen, frozen, called_off, called_off]
    close_round(2027)
    expect first.refusals(admin, requests) == [frozen, frozen, frozen, frozen]

    wait(1m)
    expect since.outgoing_calls("MAIL").map(mail => mail.header("subject")).sorted() == [
      "The 2027 pay results are in",
      "The 2027 pay round is open",
      "The 2027 pay round is open",
      "The 2027 pay round was called off",
    ]
  })
}
