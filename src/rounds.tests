import sim
import tasks
import test_tabs { css }
import server/scenarios { kill, start, stored_rows, wait }
import ../share/bands { Years }
import ../share/pay { Pay }
import ../share/samples { editors, five_juniors, juniors_band }
import ./entries { Entry }
import ./helpers {
  add_job, call_off_round, close_round, enter_all, id_of, member, organizer, peers, publish_round,
  restart, start_round, summary_of,
}
import ./main { play }
import ./people
import ./results

test "a round needs a deadline that's ahead, and a year that isn't far off" with scenarios {
  play(() => {
    expect organizer().send(Server.rounds.open(2027, Clock.now() - 1s, :usd)) fails e
      and e.message.contains("already passed")
    expect start_round(2029) fails e and e.message == "It's too early for a 2029 round."
    start_round(2028)
  })
}

test "of three rounds that are opened at once, just one opens" (_order: sim.Seed) with scenarios {
  play(() => {
    simulate(only: [], () => {
      (admin, closes_at) = (organizer(), Clock.now() + 1h)
      replies =
        tasks.map_index(3, i => admin.post_call(Server.rounds.open(2025 + i, closes_at, :usd)))
      expect replies.count(reply => reply.contains("Another round is still open")) == 2
      expect admin.send(Server.rounds.schedule()).rounds.size == 1
    })
  })
}

test "a member can't open, extend, close or call off a round" with scenarios {
  play(() => {
    (ann, later) = (member("ann"), Clock.now() + 9h)
    expect ann.send(Server.rounds.open(2027, later, :usd)) fails e and e.kind is :forbidden
    start_round(2027)
    seen = Seen.of(summary_of(2027))
    expect ann.send(Server.rounds.close(seen)) fails e and e.kind is :forbidden
    expect ann.send(Server.rounds.call_off(seen)) fails e and e.kind is :forbidden
    expect ann.send(Server.rounds.move_deadline(2027, Edit.of(later, later))) fails e
      and e.kind is :forbidden
  })
}

test "a round is published at its deadline, unless the server was down then" with scenarios {
  play(() => {
    start_round(2027)
    wait(59m)
    expect not summary_of(2027).is_published
    is_down = each(false, true)
    if is_down { kill() }
    wait(2m)
    if is_down { start([]) }
    wait(5s)
    expect summary_of(2027).is_published != is_down and summary_of(2027).is_waiting == is_down
  })
}

test "a closed round can't be ended again or rerun, and fixes the currency" with scenarios {
  play(() => {
    start_round(2027)
    close_round(2027)
    expect close_round(2027) fails e and e.message.contains("has closed")
    expect call_off_round(2027) fails e and e.message.contains("has closed")
    expect start_round(2027) fails e and e.message == "There has already been a round for 2027."
    expect organizer().send(Server.rounds.open(2028, Clock.now() + 1h, :eur)) fails e
      and e.message.contains("Earlier rounds were in USD")
  })
}

test "a round isn't closed by someone who hasn't seen that it was extended" with scenarios {
  play(() => {
    start_round(2027)
    (admin, seen) = (organizer(), summary_of(2027))
    _ = admin.send(Server.rounds.move_deadline(2027, Edit.of(seen.closes_at, seen.closes_at + 1h)))
    expect admin.send(Server.rounds.close(Seen.of(seen))) fails e and e.code == "changed_elsewhere"
  })
}

// Whoever enters beside these four is the median.
const false_figures: List<(Years, Pay)> = [(3, 1_000), (3, 1_000), (3, 10_000_000), (3, 10_000_000)]

test "a round that false accounts have spoiled is called off, and stays gone" with scenarios {
  play(() => {
    (admin, ann, decoys, editor) = (organizer(), member("ann"), peers(4), add_job("Editor"))
    publish_round(2026, [ann] + decoys, [(editor, [(Years(2), Pay(58_000))] + editors[..4])])
    before = ann.send(Server.results.archive())
    expect before.rounds.map(round => round.own?.pay else 0) == [58_000]

    start_round(2027)
    enter_all([ann], 2027, editor, [(3, 61_250)])
    enter_all(decoys, 2027, editor, false_figures)
    for i in 0..4 {
      admin.send(Server.people.set_disabled(id_of(admin, "peer{i}"), true))
    }

    call_off_round(2027)

    if each(false, true) { restart() }
    wait(each(0s, 2h))
    expect ann.send(Server.entries.current()) is none
    expect ann.send(Server.results.archive()) == before
    expect admin.send(Server.rounds.schedule()).rounds.map(round => round.year) == [2026]
    expect stored_rows("entries").size == 5
  })
}

test "at the very moment of its deadline, a round is published and not called off" with scenarios {
  play(() => {
    (admin, entrants, editor) = (organizer(), peers(5), add_job("Editor"))
    start_round(2027)
    enter_all(entrants, 2027, editor, five_juniors)
    round = summary_of(2027)
    wait(round.closes_at - Clock.now())
    expect admin.send(Server.rounds.call_off(Seen.of(round))) fails e
      and e.message == "The 2027 round has closed, so its entries are frozen."
    wait(5s)
    expect admin.send(Server.results.archive()).rounds[0].jobs[0].bands == [juniors_band]
  })
}

// ## Through the page

test "an organizer opens a round, extends it and closes it" with scenarios, test_tabs {
  play(() => {
    tab = organizer().open_tab("/organize/rounds")
    expect tab.is_visible("list a job type") and tab.value("Year") == "2027"
    tab.type("Deadline", "2027-02-28T18:00")
    tab.click("Open the round")
    expect tab.is_visible("That time has already passed. Choose a later one.")
    tab.type("Deadline", "2027-03-31T18:00")
    tab.type("Currency", "Euros")
    tab.click("Open the round")
    expect tab.is_visible("Mar 31, 2027") and tab.is_visible("Fewer than 5")

    tab.type("New deadline", "2027-04-15T18:00")
    tab.click("Move the deadline")
    expect tab.is_visible("Apr 15, 2027")

    tab.click("Close now")
    tab.click("Close and publish")
    expect tab.is_visible("Closed Mar 1, 2027") and tab.value("Year") == "2028"
    expect tab.value("Currency") == "eur"
  })
}

test "the earliest year for a round is 2000" with scenarios, test_tabs {
  play(() => {
    tab = organizer().open_tab("/organize/rounds")
    tab.type("Deadline", "2027-03-31T18:00")
    tab.type("Year", "1999")
    tab.click("Open the round")
    expect tab.texts(css(".field-error")) == ["Enter a year, such as 2027."]
    tab.type("Year", "2000")
    tab.click("Open the round")
    expect tab.is_visible("The 2000 round")
  })
}

test "calling off a round goes the same way, however many have entered" with scenarios, test_tabs {
  count = each(0, 1, 12)
  play(() => {
    start_round(2028)
    enter_all(peers(count), 2028, add_job("Editor"), editors[..count])
    tab = organizer().open_tab("/organize/rounds")
    tab.click("Call off")
    expect tab.texts(css("dialog p")) == [
      "Any entries will be deleted for good, and nothing will be published. You can then open this year again.",
    ]
    tab.click("Call it off")
    expect tab.is_visible("Open the round") and tab.is_visible("None yet.")
  })
}

test "a year that's opened again starts empty, even for a tab that shows an old entry"
    with scenarios, test_tabs {
  play(() => {
    (ann, others, editor) = (member("ann"), peers(5), add_job("Editor"))
    start_round(2027)
    enter_all([ann], 2027, editor, [(3, 61_250)])
    enter_all(others, 2027, editor, false_figures)
    stale = ann.open_tab("/")
    stale.click("Change")
    stale.type("Annual pay", "62000")
    stale.set_network(:late_request(5s))
    stale.click("Save")
    call_off_round(2027)
    start_round(2027)
    wait(20s)
    expect stale.has_text(css("body"), "You have no entry in this round.")

    tab = ann.open_tab("/", browser: "phone")
    expect tab.is_visible("Fewer than 5 entries so far") and tab.value("Annual pay") == ""
    enter_all(others, 2027, editor, five_juniors, call_offs: 1)
    close_round(2027)
    tab.visit("/results/{editor}")
    expect tab.texts(css("td")) == ["0+ years", "5", "$44,000"] and tab.count(css(".dot")) == 0
  })
}

test "a withdrawal and a move that were held up don't act on the next round"
    with scenarios, test_tabs {
  set_time_limit(3m)
  play(() => {
    (admin, ann) = (organizer(), member("ann"))
    entry = Entry { job_id: add_job("Editor"), years: 3, pay: 61_250 }
    ten = time.parse("2027-03-01T10:00:00Z") else panic("that's a time")
    admin.send(Server.rounds.open(2027, ten, :usd))
    ann.send(Server.entries.add(2027, :usd, entry))
    (home, office) = (ann.open_tab("/"), admin.open_tab("/organize/rounds"))
    home.click("Withdraw")
    office.type("New deadline", "2027-03-01T09:10")
    for (tab, button) in [(copy home, "Withdraw it"), (copy office, "Move the deadline")] {
      tab.set_network(:late_request(8s))
      tab.click(button)
    }

    call_off_round(2027)
    admin.send(Server.rounds.open(2027, ten, :usd))
    ann.send(Server.entries.add(2027, :usd, entry, call_offs: 1))
    wait(20s)
    for tab in [copy home, copy office] {
      expect tab.has_text(css("body"), "That round was called off.")
      tab.set_network(:ok)
    }

    wait(ten - 45m - Clock.now())
    expect ann.send(Server.entries.current()) is some(round)
      and round.deadline == ten
      and round.entry == entry

    home.click("Withdraw")
    home.click("Withdraw it")
    office.type("New deadline", "2027-03-01T09:30")
    office.click("Move the deadline")
    expect ann.send(Server.entries.current()) is some(now)
      and now.deadline == ten - 30m
      and now.entry is none
  })
}

test "a confirmation that was left open doesn't call off the next round" with scenarios, test_tabs {
  play(() => {
    start_round(2027)
    (tab, first) = (organizer().open_tab("/organize/rounds"), summary_of(2027))
    tab.click("Call off")
    tab.hide()
    wait(1s)
    call_off_round(2027)
    organizer().send(Server.rounds.open(2027, first.closes_at, :usd))
    tab.show()
    wait(30s)
    expect not tab.is_visible("Call it off")
    expect summary_of(2027) == RoundSummary { ..first, call_offs: 1 }

    tab.click("Call off")
    tab.click("Call it off")
    expect tab.is_visible("Open the round")
  })
}

test "the button that moves the deadline lines up with its field" with scenarios, test_tabs {
  play(() => {
    start_round(2027)
    tab = organizer().open_tab("/organize/rounds")

    // The first is accepted, the second gets the field's message, and the third gets the form's.
    for typed in ["2027-04-15T18:00", "", "2027-02-28T18:00"] {
      tab.type("New deadline", typed)
      tab.press_in("New deadline", "enter")
      for width in [1280, 700, 390] {
        tab.resize(width, 800)
        (field, button) =
          (tab.bounding_box(css("form input")), tab.bounding_box("Move the deadline"))
        is_level = (field.y - button.y).abs() < 1.0 and (field.height - button.height).abs() < 1.0
        is_under = button.x == field.x and button.y >= field.y + field.height
        expect is_level or (width == 390 and is_under)
      }
    }
  })
}
