// Requests that arrive after their round was called off, and which refusal each gets.
import calls { Edit, Seen }
import server/scenarios { TestClient, checkpoint, wait }
import ./entries { Entry }
import ./helpers {
  add_job, call_off_round, close_round, joined, member, organizer, start_round, stop_for,
  summary_of,
}
import ./main { play }
import ./rounds { RoundSummary }

const no_round = "There's no round for 2027."
const frozen = "The 2027 round has closed, so its entries are frozen."
const called_off = "That round was called off."
const afresh = "That round was called off. Enter afresh in the new one."

type Request = add | change | withdraw | move_deadline | close | call_off

// What a screen showed of the first 2027 round, which was in dollars.
data FirstRound { summary: RoundSummary, entry: Entry }

fn call_off_first_round() -> FirstRound {
  entry = Entry { job_id: add_job("Editor"), years: 3, pay: 61_250 }
  start_round(2027)
  summary = summary_of(2027)
  wait(1m)  // for the news of the opening to go
  call_off_round(2027)
  FirstRound { summary, entry }
}

// Sends each request as that screen would have, and returns what it's refused with.
fn FirstRound.refusals(self, client: TestClient, requests: [Request]) -> List<Text> {
  raise = Edit.of(@entry, Entry { ..@entry, pay: 70_000 })
  extension = Edit.of(@summary.closes_at, Clock.now() + 2h)
  requests.map(request => {
    reply = match request {
      :add => client.post_call(Server.entries.add(2027, :usd, @entry))
      :change => client.post_call(Server.entries.change(2027, raise))
      :withdraw => client.post_call(Server.entries.withdraw(2027, Seen.of(@entry)))
      :move_deadline => client.post_call(Server.rounds.move_deadline(2027, extension))
      :close => client.post_call(Server.rounds.close(Seen.of(@summary)))
      :call_off => client.post_call(Server.rounds.call_off(Seen.of(@summary)))
    }

    expect 400 <= reply.status() < 500
    reply.text_at("message")
  })
}

test "if the year isn't opened again, only a withdrawal and a move are told of the call-off"
    with scenarios {
  play(() => {
    (admin, newcomer, first) = (organizer(), joined("mal"), call_off_first_round())
    expect first.refusals(admin, [:add, :change, :close, :call_off]).all(it => it == no_round)
    expect first.refusals(admin, [:withdraw, :move_deadline]) == [called_off, called_off]
    expect first.refusals(newcomer, [:add, :change, :withdraw])
      .all(it => it == "An organizer hasn't let you in yet.")
  })
}

test "if it's opened again, a member is told to enter afresh, unless they have nothing to change"
    with scenarios {
  play(() => {
    (ann, bo, first) = (member("ann"), member("bo"), call_off_first_round())
    start_round(2027)
    ann.send(Server.entries.add(2027, :usd, first.entry, call_offs: 1))
    expect first.refusals(ann, [:add, :change, :withdraw]) == [afresh, afresh, called_off]
    expect first.refusals(bo, [:add, :change, :withdraw])
      == [afresh, "You have no entry in this round.", called_off]
  })
}

test "if it's opened again in pounds, an entry in dollars is told that first" with scenarios {
  play(() => {
    (bo, first) = (member("bo"), call_off_first_round())
    organizer().send(Server.rounds.open(2027, Clock.now() + 1h, :gbp))
    expect first.refusals(bo, [:add]) == ["This round is now in GBP. Enter your pay in that."]
  })
}

test "a withdrawal and a move are told of the call-off until the next round is published"
    with scenarios {
  requests: List<Request> = [:add, :change, :withdraw, :move_deadline]
  play(() => {
    (admin, since, first) = (organizer(), checkpoint(), call_off_first_round())
    start_round(2027)
    wait(1m)
    stop_for(2h)
    expect first.refusals(admin, requests) == [frozen, frozen, called_off, called_off]
    close_round(2027)
    expect first.refusals(admin, requests) == [frozen, frozen, frozen, frozen]

    wait(1m)
    expect since.outgoing_calls("MAIL").map(mail => mail.header("subject")).sorted() == [
      "The 2027 pay results are in",
      "The 2027 pay round is open",
      "The 2027 pay round is open",
      "The 2027 pay round was called off",
    ]
  })
}
