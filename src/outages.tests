// A deadline that passes while the server is stopped, which is how a restored backup looks too.
import calls { Edit, Seen }
import sim
import tasks
import test_tabs { css }
import server/scenarios {
  Checkpoint, TestClient, checkpoint, kill, main_host, move_clock, start, stored_rows, wait,
}
import ../share/bands { Years }
import ../share/pay { Pay }
import ../share/samples { five_juniors }
import ./entries { Entry }
import ./helpers {
  add_job, call_off_round, close_round, enter_all, invited, member, organizer, peers, publish_round,
  restart, start_round, stop_for, summary_of,
}
import ./main { play }
import ./results
import ./rounds
import ./which_round { RoundSummary }

const five_editors: List<(Years, Pay)> = [
  (4, 40_000), (4, 45_000), (4, 50_000), (4, 60_000), (4, 70_000),
]

const is_waiting = "The 2027 round has closed, and is waiting for an organizer."
const is_frozen = "The 2027 round has closed, so its entries are frozen."

// Opens the 2027 round for an hour, and five editors enter. Returns the first, and their entry.
fn five_editors_enter() -> (TestClient, Entry) {
  (everyone, job_id) = (peers(5), add_job("Editor"))
  start_round(2027)
  enter_all(everyone, 2027, job_id, five_editors)
  wait(1m)  // for the news of the opening to go
  (copy everyone[0], Entry { job_id, years: 4, pay: 40_000 })
}

type Backup = Map<Text, List<u8>>

fn back_up() -> Backup { main_host().edit_disk(disk => copy disk.files) }

fn restore(backup: Backup) {
  kill()
  main_host().edit_disk(disk => { disk.files = copy backup })
  start([])
}

fn count_mail(since: Checkpoint, words: Str) -> Int {
  wait(20s)
  since.outgoing_calls("MAIL").count(mail => mail.body.contains(words))
}

test "a round that a backup brings back waits, frozen, and can be called off again"
    with scenarios, test_tabs {
  play(() => {
    (admin, bo, (ann, entry)) = (organizer(), member("bo"), five_editors_enter())
    (backup, closes_at) = (back_up(), summary_of(2027).closes_at)
    call_off_round(2027)
    wait(2h)
    since = checkpoint()
    restore(backup)
    for restarts in [false, true] {
      if restarts { restart() }
      wait(1h)
      expect ann.send(Server.results.archive()).rounds == []
      expect since.outgoing_calls("MAIL").is_empty()
      expect ann.open_tab("/").is_visible(is_waiting)

      later = Clock.now() + 1h
      replies = [
        bo.post_call(Server.entries.add(2027, :usd, entry)),
        ann.post_call(Server.entries.change(2027, Edit.of(entry, Entry { ..entry, years: 5 }))),
        ann.post_call(Server.entries.withdraw(2027, Seen.of(entry))),
        admin.post_call(Server.rounds.move_deadline(2027, Edit.of(closes_at, later))),
      ]
      expect replies.all(reply => reply.contains(is_frozen))
      expect start_round(2026) fails e and e.message == is_waiting
    }

    call_off_round(2027)
    expect count_mail(since, "The round was called off") == 7
    expect since.outgoing_calls("MAIL").size == 7
    start_round(2027)
    expect stored_rows("entries") == []
    expect ann.send(Server.entries.current()) is some(round) and round.entry is none
  })
}

test "an organizer publishes a round that waits, and nobody can then call it off"
    with scenarios, test_tabs {
  advice = "If the server was restored from a backup, call this round off."
  set_time_limit(3m)
  play(() => {
    ((olga, _), (ann, entry), since) =
      (invited("olga", :organizer), five_editors_enter(), checkpoint())
    stop_for(2h)
    round = summary_of(2027)
    expect ann.send(Server.rounds.close(Seen.of(round))) fails e and e.kind is :forbidden
    expect ann.send(Server.rounds.call_off(Seen.of(round))) fails e and e.kind is :forbidden
    home = ann.open_tab("/")
    for link in ["Results", "This round"] {
      home.click(link)
      expect home.is_visible(is_waiting) and not home.is_visible(advice)
    }

    (first, second) = (organizer().open_tab("/"), olga.open_tab("/organize/rounds"))
    expect first.is_visible(is_waiting) and first.is_visible(advice)
    first.click("Publish it or call it off")
    expect first.is_visible(is_waiting) and first.is_visible(advice)
    expect first.texts(css(".card button")) == ["Publish", "Call off"]
    second.click("Call off")
    for answer in ["Cancel", "Publish it"] {
      expect summary_of(2027) == round and count_mail(since, "/results") == 0
      first.click("Publish")
      expect first.is_visible("Publish the 2027 round?")
      first.click(answer)
    }

    wait(30s)  // The second screen follows the change, behind its question.
    second.click("Call it off")
    expect second.has_text(css("body"), is_frozen)
    expect summary_of(2027) == RoundSummary { ..round, is_published: true, is_waiting: false }
    expect not home.is_visible(is_waiting)
    home.visit("/results/{entry.job_id}")
    expect home.texts(css("td"))[1..] == ["5", "$50,000"]
      and home.has_text(css("tbody"), "0+ years")
    for name in ["admin", "olga", "peer0", "peer1", "peer2", "peer3", "peer4"] {
      expect since.outgoing_calls("MAIL {name}@").count(it => it.body.contains("/results")) == 1
    }
  })
}

test "while a round waits, a member still has the year before on every screen"
    with scenarios, test_tabs {
  set_time_limit(2m)
  play(() => {
    (juniors, editor) = (peers(5), add_job("Editor"))
    publish_round(2026, juniors, [(editor, five_juniors)])
    start_round(2027)
    enter_all(juniors, 2027, editor, five_juniors)
    stop_for(2h)
    tab = juniors[2].open_tab("/")
    expect tab.is_visible(is_waiting)
    expect tab.is_visible("Where you stood in 2026") and tab.is_visible("Right at the median")
    tab.click("Results")
    expect tab.is_visible("Results for 2026") and not tab.screen().contains("waiting")
    tab.click("My pay")
    expect tab.texts(css("td")) == ["2026", "Editor", "3 years", "$44,000", "$44,000", "0.0%"]
  })
}

test "an organizer calls off a round that waits, from their screen" with scenarios, test_tabs {
  play(() => {
    _ = five_editors_enter()
    stop_for(2h)
    tab = organizer().open_tab("/organize/rounds")
    tab.click("Call off")
    tab.click("Call it off")
    expect tab.is_visible("Open the round") and stored_rows("entries") == []
  })
}

test "after a restart that's in time, a round publishes itself, once" with scenarios {
  play(() => {
    ((ann, _), since) = (five_editors_enter(), checkpoint())
    stop_for(50m)
    wait(10m)
    published = ann.send(Server.results.archive())
    expect published.rounds[0].jobs[0].bands.map(band => band.median) == [50_000]
    expect count_mail(since, "/results") == 6

    stop_for(1h)
    expect ann.send(Server.results.archive()) == published and published.waiting_year is none
    expect count_mail(since, "/results") == 6
  })
}

test "a round that waits isn't thawed or published by a clock that's set back" with scenarios {
  play(() => {
    (ann, entry) = five_editors_enter()
    stop_for(2h)
    move_clock(-90m)
    restart()
    expect ann.send(Server.entries.current()) is none
    expect ann.post_call(Server.entries.withdraw(2027, Seen.of(entry))).contains(is_frozen)
    wait(each(0s, 2h))
    expect summary_of(2027).is_waiting
    close_round(2027)
    expect summary_of(2027).is_published
  })
}

test "a crash or a failing disk at the start doesn't get an overdue round published"
    with scenarios {
  play(() => {
    start_round(2027)
    kill()
    wait(2h)
    simulate(() => {
      start([])
      wait(5s)
    })

    restart()
    expect summary_of(2027).is_waiting
  })
}

test "a close that was sent before the outage doesn't publish a round that waits" with scenarios {
  play(() => {
    start_round(2027)
    closing = Server.rounds.close(Seen.of(summary_of(2027)))
    stop_for(2h)
    expect organizer().send(closing) fails e and e.code == "changed_elsewhere"
    expect summary_of(2027).is_waiting
  })
}

test "of two organizers who publish and call off a waiting round at once, just one does" (
  _order: sim.Seed,
) with scenarios {
  play(() => {
    (admin, (olga, _)) = (organizer(), invited("olga", :organizer))
    start_round(2027)
    stop_for(2h)
    seen = Seen.of(summary_of(2027))
    decisions = [
      admin.new_call(Server.rounds.close(seen)),
      olga.new_call(Server.rounds.call_off(seen)),
    ]
    statuses = simulate(only: [], () => tasks.map(decisions, call => call.send().status()))
    expect statuses.count(it => it == 200) == 1 and statuses.all(it => it < 500)
    expect admin.send(Server.rounds.schedule()).rounds.map(it => it.is_published)
      == if statuses[0] == 200 { [true] } else { [] }
  })
}

// ## Any history of outages and restores

type Event = run | outage | restart | back_up | restore | publish | call_off
type Stage = open | waiting | published | called_off

// Two of these pass the deadline, and nothing else comes near it.
const stretch = 40m

data Model { stage: Stage = :open, backed_up: Stage = :open, stretches: Int = 0 }

fn Model.apply(edit self, event: Event) {
  match event {
    :run | :outage => @stretches += 1
    :restart => {}
    :back_up => @backed_up = @stage
    :restore => @stage = @backed_up
    :publish => if @stage is :open | :waiting { @stage = :published }
    :call_off => if @stage is :open | :waiting { @stage = :called_off }
  }

  if @stage is :open and @stretches >= 2 {
    @stage = if event is :run { :published } else { :waiting }
  }
}

test "a round is published only by an organizer, or by a server that's running at its deadline" (
  events: [Event; 8],
) with scenarios {
  set_time_limit(3m)
  play(() => {
    (admin, entry) = (organizer(), Entry { job_id: add_job("Editor"), years: 4, pay: 61_250 })
    start_round(2027)
    admin.send(Server.entries.add(2027, :usd, entry))
    var model = Model {}, backup = back_up()
    for event in events {
      since = checkpoint()
      was = model.stage
      match event {
        :run => wait(stretch)
        :outage => stop_for(stretch)
        :restart => restart()
        :back_up => backup = back_up()
        :restore => restore(backup)
        :publish | :call_off => for round in admin.send(Server.rounds.schedule()).rounds {
          seen = Seen.of(round)
          _ = admin.post_call(
            if event is :publish { Server.rounds.close(seen) } else { Server.rounds.call_off(seen) }
          )
        }
      }

      model.apply(event)
      is_news = model.stage is :published and was is not :published and event is not :restore
      expect count_mail(since, "/results") == if is_news { 1 } else { 0 }
      expect admin.send(Server.results.archive()).rounds.is_empty()
        == (model.stage is not :published)
      expect stored_rows("entries").is_empty() == (model.stage is :called_off)
      changing = admin.post_call(Server.entries.change(2027, Edit.of(entry, entry)))
      expect (changing.status() == 200) == (model.stage is :open)
    }
  })
}
