import calls { Edit, Seen }
import sim
import tasks
import server/scenarios { TestClient, anonymous, wait }
import ../share/samples { editors, editors_bands, five_juniors, juniors_band, twenty_editors }
import ./entries { Entry }
import ./helpers {
  add_job, close_round, enter_all, id_of, joined, member, organizer, peers, published_in, restart,
  start_round, summary_of,
}
import ./job_types { Wording }
import ./main { play }
import ./people
import ./rounds

fn rounds_seen_by(client: TestClient) -> List<PublishedRound> {
  client.send(Server.results.archive()).rounds
}

test "results appear at the close, and outlast a restart and a new title" with scenarios {
  play(() => {
    (everyone, editor, translator) = (peers(17), add_job("Editor"), add_job("Translator"))
    start_round(2027)
    enter_all(everyone, 2027, editor, editors)
    enter_all(everyone[13..], 2027, translator, editors[..4])
    expect rounds_seen_by(organizer()) == [] and rounds_seen_by(everyone[0]) == []

    close_round(2027)
    _ = organizer().send(
      Server.job_types.reword(
        editor,
        Edit.of(Wording { title: "Editor" }, Wording { title: "Chief" }),
      )
    )
    restart()
    expected = [
      Band { from: 0, to: 3, people: 5, median: 44_000 },
      Band { from: 4, to: 60, people: 8, median: 68_000 },
    ]
    round = copy rounds_seen_by(organizer())[0]
    expect round.own is none
    expect round.jobs == [
      JobResult { job_id: editor, title: "Editor", bands: expected },
      JobResult { job_id: translator, title: "Translator", bands: [] },
    ]
    expect rounds_seen_by(everyone[0])[0].own
      == OwnEntry { job_id: editor, title: "Editor", years: 6, pay: 71_400 }
  })
}

test "a retired job type is listed only if it has five entries" with scenarios {
  play(() => {
    (everyone, editor, count) = (peers(5), add_job("Editor"), each(4, 5))
    start_round(2027)
    enter_all(everyone, 2027, editor, editors[..count])
    organizer().send(Server.job_types.set_retired(editor, true))
    close_round(2027)
    round = copy rounds_seen_by(everyone[0])[0]
    expect round.jobs.is_empty() == (count == 4) and round.own?.title == "Editor"
  })
}

test "an entry that races with the close is either counted or refused" (_order: sim.Seed)
    with scenarios {
  play(() => {
    (admin, everyone, job_id) = (organizer(), peers(8), add_job("Editor"))
    start_round(2027)
    enter_all(everyone[3..], 2027, job_id, editors[..5])
    closing = Server.rounds.close(Seen.of(summary_of(2027)))
    entering = Server.entries.add(2027, :usd, Entry { job_id, years: 2, pay: 50_000 })
    simulate(only: [], () => {
      replies = tasks.map_index(4, i => if i == 3 {
        admin.post_call(closing)
      } else {
        everyone[i].post_call(entering)
      })

      refused = replies.count(reply => reply.contains("has closed"))
      expect rounds_seen_by(admin)[0].jobs[0].bands[0].people == 8 - refused
    })
  })
}

test "an entry or an extension that races with the deadline either counts or is refused" (
  _order: sim.Seed,
) with scenarios {
  play(() => {
    (admin, everyone, job_id) = (organizer(), peers(7), add_job("Editor"))
    admin.send(Server.rounds.open(2027, Clock.now() + 3s, :usd))
    enter_all(everyone[2..], 2027, job_id, editors[..5])
    deadline = summary_of(2027).closes_at
    extending = Server.rounds.move_deadline(2027, Edit.of(deadline, deadline + 10s))
    entering = Server.entries.add(2027, :usd, Entry { job_id, years: 2, pay: 50_000 })
    wait(deadline - Clock.now() - 10ms)
    replies = simulate(only: [], () => tasks.map_index(3, i => {
      wait(1ms * Sim.below(15))
      if i == 2 { admin.post_call(extending) } else { everyone[i].post_call(entering) }
    }))

    expect replies.all(reply => reply.status() == 200 or reply.contains("has closed"))
    wait(1s)
    expect summary_of(2027).is_published == (replies[2].status() != 200)
    wait(10s)
    accepted = replies[..2].count(reply => reply.status() == 200)
    expect rounds_seen_by(admin)[0].jobs[0].bands[0].people == 5 + accepted
  })
}

test "a disabled member's entry still counts" with scenarios {
  play(() => {
    admin = organizer()
    start_round(2027)
    enter_all(peers(5), 2027, add_job("Editor"), five_juniors)
    admin.send(Server.people.set_disabled(id_of(admin, "peer4"), true))
    close_round(2027)
    expect rounds_seen_by(admin)[0].jobs[0].bands == [juniors_band]
  })
}

test "twenty editors get ranges beside five translators who don't, however the round closes"
    with scenarios {
  play(() => {
    (everyone, editor, translator) = (peers(25), add_job("Editor"), add_job("Translator"))
    start_round(2027)
    enter_all(everyone, 2027, editor, twenty_editors)
    enter_all(everyone[20..], 2027, translator, five_juniors)
    if each(false, true) { close_round(2027) } else { wait(61m) }
    expect published_in(2027) == [editors_bands, ["0-60: 44000"]]

    // A band is sent with the two amounts, and no percentage.
    sent = organizer().post_call(Server.results.archive())
    expect sent.json_at("rounds.0.jobs.0.bands.0")
      == `{"from":0,"to":1,"people":5,"median":40000,"range":{"low":34000,"high":45000}}`
  })
}

test "a withdrawn entry doesn't count toward ranges, but a disabled member's in a retired job type does"
    with scenarios {
  withdraws = each(false, true)
  play(() => {
    (everyone, editor) = (peers(20), add_job("Editor"))
    start_round(2027)
    enter_all(everyone, 2027, editor, twenty_editors)
    if withdraws {
      entry = Entry { job_id: editor, years: 20, pay: 120_000 }
      everyone[19].send(Server.entries.withdraw(2027, Seen.of(entry)))
    } else {
      admin = organizer()
      admin.send(Server.people.set_disabled(id_of(admin, "peer19"), true))
      admin.send(Server.job_types.set_retired(editor, true))
    }

    close_round(2027)
    nineteen: List<Text> = ["0-1: 40000", "2-5: 50000", "6-60: 63000"]
    expect published_in(2027) == [if withdraws { nineteen } else { editors_bands }]
  })
}

// The brief's rules allow this, and the page warns members of it.
test "eight false accounts show one member's years and rounded pay, even once they're disabled"
    with scenarios {
  play(() => {
    (admin, decoys, editor) = (organizer(), peers(8), add_job("Editor"))
    start_round(2027)
    enter_all([member("ann")], 2027, editor, [(17, 61_250)])
    enter_all(decoys, 2027, editor, [(0, 1_000), (0, 1_000), (0, 10_000_000), (0, 10_000_000)])
    enter_all(decoys[4..] + [admin], 2027, editor, List.filled(5, (Years(60), Pay(50_000))))
    for i in 0..8 {
      admin.send(Server.people.set_disabled(id_of(admin, "peer{i}"), true))
    }

    close_round(2027)
    expect rounds_seen_by(admin)[0].jobs[0].bands[0]
      == Band { from: 0, to: 17, people: 5, median: 61_000 }
  })
}

test "a visitor and a newcomer get no results" with scenarios {
  play(() => {
    expect rounds_seen_by(anonymous()) fails e and e.kind is :signed_out
    expect rounds_seen_by(joined("mal")) fails e and e.kind is :forbidden
  })
}
