// Several people call the server at once, and a plain model has to explain all of their replies.
import calls { Edit, Seen }
import concurrency_check
import sim
import tasks
import server/scenarios { Reply, TestClient }
import ../share/samples { editors }
import ./entries { Entry }
import ./helpers { add_job, enter_all, organizer, peers, start_round, summary_of }
import ./main { play }
import ./rounds
import ./which_round { RoundSummary }

type Step =
  | add
  | change
  | withdraw
  | retire
  | move
  | close
  | call_off
  | reopen
  | see_entry
  | see_results

// Callers 0 and 1 are members, and caller 2 is the organizer.
data Request { caller: Int, step: Step, call_offs: Int = 0 }

type Stage = open | closed | called_off

data Model {
  earlier_entries: Int,
  stage: Stage = :open,
  call_offs: Int = 0,
  is_retired: Bool = false,
  pay: List<Int> = [0, 0, 0],  // by caller, where 0 is no entry
}

const first_pay = 50_000
const changed_pay = 70_000

fn Model.entry_count(self) -> Int { @earlier_entries + @pay.count(amount => amount > 0) }

fn Model.allows(self, request: Request) -> Bool {
  own_pay = @pay[request.caller]
  is_for_open_round = @stage is :open and request.call_offs == @call_offs
  match request.step {
    :add => is_for_open_round and own_pay == 0 and not @is_retired
    :change => is_for_open_round and own_pay == first_pay
    :withdraw => is_for_open_round and own_pay == first_pay
    :move | :close | :call_off => is_for_open_round
    :reopen => @stage is :called_off
    :retire | :see_entry | :see_results => true
  }
}

fn Model.answer(edit self, request: Request) -> Text {
  if not @allows(request) { return "refused" }
  caller = request.caller
  match request.step {
    :add => @pay[caller] = first_pay
    :change => @pay[caller] = changed_pay
    :withdraw => @pay[caller] = 0
    :retire => @is_retired = true
    :move => {}
    :close => @stage = :closed
    :call_off => self = Model {
      earlier_entries: 0,
      stage: :called_off,
      call_offs: @call_offs + 1,
      is_retired: @is_retired,
    }
    :reopen => @stage = :open
    :see_entry => return if @stage is :open { "mine is {@pay[caller]}" } else { "nothing" }
    :see_results => {
      if @stage is not :closed { return "nothing" }
      counted = if @entry_count() >= 5 { @entry_count() } else { 0 }
      return "{counted} people, and mine is {@pay[caller]}"
    }
  }

  "saved"
}

// This answers the same requests as the Model, by sending them.
data RealServer { clients: List<TestClient>, job_id: Text, round: RoundSummary }

fn RealServer.answer(self, request: Request) -> Text {
  client = @clients[request.caller]
  entry = Entry { job_id: @job_id, years: 4, pay: first_pay }
  raise = Edit.of(entry, Entry { ..entry, pay: changed_pay })
  call_offs = request.call_offs
  seen = Seen.of(RoundSummary { ..@round, call_offs })
  match request.step {
    :add => verdict(client.post_call(Server.entries.add(2027, :usd, entry, call_offs: call_offs)))
    :change => verdict(client.post_call(Server.entries.change(2027, raise, call_offs: call_offs)))
    :withdraw =>
      verdict(client.post_call(Server.entries.withdraw(2027, Seen.of(entry), call_offs: call_offs)))
    :retire => verdict(client.post_call(Server.job_types.set_retired(@job_id, true)))
    :move => {
      same = Edit.of(@round.closes_at, @round.closes_at)
      verdict(client.post_call(Server.rounds.move_deadline(2027, same, call_offs: call_offs)))
    }
    :close => verdict(client.post_call(Server.rounds.close(seen)))
    :call_off => verdict(client.post_call(Server.rounds.call_off(seen)))
    :reopen => verdict(client.post_call(Server.rounds.open(2027, @round.closes_at, :usd)))
    :see_entry => {
      round = client.send(Server.entries.current()) else return "nothing"
      "mine is {round.entry?.pay else 0}"
    }
    :see_results => {
      archive = client.send(Server.results.archive())
      round = archive.rounds.first() else return "nothing"
      counted = round.jobs.sum(job => job.bands.sum(band => band.people))
      "{counted} people, and mine is {round.own?.pay else 0}"
    }
  }
}

// A change that breaks one of the store's rules gets a 500, which the model never gives.
fn verdict(reply: Reply) -> Text {
  match reply.status() {
    200 => "saved"
    400..=499 => "refused"
    else => "failed"
  }
}

fn random_request(caller: Int) -> Request {
  steps: List<Step> = if caller == 2 {
    [:retire, :move, :close, :call_off, :reopen, :see_results]
  } else {
    [:add, :add, :change, :withdraw, :see_entry, :see_results]
  }

  Request { caller, step: sim.one_of(steps), call_offs: sim.one_of([0, 0, 0, 1]) }
}

test "calls that overlap get the replies that they'd get one at a time" (_order: sim.Seed)
    with scenarios {
  // With four entries, the next one makes a band.
  earlier_entries = each(0, 4)
  play(() => {
    (members, job_id) = (peers(2 + earlier_entries), add_job("Editor"))
    start_round(2027)
    enter_all(members[2..], 2027, job_id, editors[..earlier_entries])
    server = RealServer { clients: members[..2] + [organizer()], job_id, round: summary_of(2027) }
    pace = concurrency_check.Timing { gaps: [0s, 1ms, 3ms] }

    // The first member has two devices.
    var records = simulate(only: [], () => tasks.map([0, 0, 1, 2], caller => {
      List.filled_by(
        3,
        _ => concurrency_check.call(random_request(caller), pace, it => server.answer(it)),
      )
    }))

    for caller in 0..2 {
      records.push([Step.see_entry, :see_results].map(step => {
        concurrency_check.call(Request { caller, step }, pace, it => server.answer(it))
      }))
    }

    history = concurrency_check.merge(records)
    expect history.all(call => call.result is not none)
    expect concurrency_check.find_violation(Model { earlier_entries }, history, (model, call) => {
      call.result == model.answer(call.request)
    }) is none
  })
}
