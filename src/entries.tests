import sim
import tasks
import test_tabs { BrowserTab, css, open_tab }
import server/scenarios { TestClient, anonymous, wait }
import ./helpers {
  add_job, call_off_round, close_round, joined, member, organizer, reword_job, start_round,
}
import ./job_types
import ./main { play }
import ./rounds

fn saved_entry(client: TestClient) -> Entry? { client.send(Server.entries.current())?.entry }

// Opens the 2027 round, and returns an entry that it would take.
fn open_for_editors() -> Entry {
  job_id = add_job("Editor")
  start_round(2027)
  Entry { job_id, years: 4, pay: 61_250 }
}

test "a visitor and a newcomer can't enter" with scenarios {
  play(() => {
    adding = Server.entries.add(2027, :usd, open_for_editors())
    expect anonymous().send(adding) fails e and e.kind is :signed_out
    expect joined("mal").send(adding) fails e and e.message == "An organizer hasn't let you in yet."
  })
}

test "a member who enters from three devices at once gets one entry" (_order: sim.Seed)
    with scenarios {
  play(() => {
    simulate(only: [], () => {
      (ann, entry) = (member("ann"), open_for_editors())
      replies = tasks.map_index(3, i => ann.post_call(Server.entries.add(2027, :usd, Entry {
        ..entry,
        years: i,
      })))

      expect replies.count(reply => reply.contains("You already have an entry")) == 2
      winner = replies.find_where(reply => reply.status() == 200) else panic("none was saved")
      expect saved_entry(ann) == Entry { ..entry, years: winner }
    })
  })
}

test "an entry is saved once, even if the server crashes or its disk fails" with scenarios {
  play(() => {
    (ann, entry) = (member("ann"), open_for_editors())
    same_call = ann.with_header("idempotency-key", "first-entry")
    _ = simulate(() => same_call.post_call(Server.entries.add(2027, :usd, entry)))
    same_call.send(Server.entries.add(2027, :usd, entry))
    expect saved_entry(ann) == entry
  })
}

test "an entry can't be changed or withdrawn from a screen that's out of date" with scenarios {
  play(() => {
    (ann, entry) = (member("ann"), open_for_editors())
    ann.send(Server.entries.add(2027, :usd, entry))
    _ = ann.send(Server.entries.change(2027, Edit.of(entry, Entry { ..entry, pay: 70_000 })))
    stale = Edit.of(entry, Entry { ..entry, years: 5 })
    expect ann.send(Server.entries.change(2027, stale)) fails e and e.code == "changed_elsewhere"
    expect ann.send(Server.entries.withdraw(2027, Seen.of(entry))) fails e
      and e.code == "changed_elsewhere"
  })
}

test "at the deadline, entries freeze and the round can't be extended" with scenarios {
  play(() => {
    (ann, bo, entry) = (member("ann"), member("bo"), open_for_editors())
    ann.send(Server.entries.add(2027, :usd, entry))
    wait(1h)
    later = Clock.now() + 1h
    replies = [
      bo.post_call(Server.entries.add(2027, :usd, entry)),
      ann.post_call(Server.entries.change(2027, Edit.of(entry, Entry { ..entry, years: 5 }))),
      ann.post_call(Server.entries.withdraw(2027, Seen.of(entry))),
      organizer().post_call(Server.rounds.move_deadline(2027, Edit.of(later, later))),
    ]
    expect replies.all(reply => reply.contains("The 2027 round has closed"))
  })
}

test "a retired job type takes no new entries, but its own can still be changed" with scenarios {
  play(() => {
    (ann, bo, entry) = (member("ann"), member("bo"), open_for_editors())
    ann.send(Server.entries.add(2027, :usd, entry))
    organizer().send(Server.job_types.set_retired(entry.job_id, true))
    expect bo.post_call(Server.entries.add(2027, :usd, entry)).contains("Choose another")
    made_up = Edit.of(entry, Entry { ..entry, job_id: "made-up" })
    expect ann.post_call(Server.entries.change(2027, made_up)).contains("Choose another")
    _ = ann.send(Server.entries.change(2027, Edit.of(entry, Entry { ..entry, years: 5 })))
  })
}

test "the turnout only moves in fives" with scenarios {
  play(() => {
    entry = open_for_editors()
    for i, shown in [0, 0, 0, 0, 5, 5] {
      member("peer{i}").send(Server.entries.add(2027, :usd, entry))
      expect organizer().send(Server.entries.turnout()) == shown
    }
  })
}

// README.md gives this as a limit.
test "a member who adds and withdraws can tell that the total is one short of five" with scenarios {
  play(() => {
    (ann, entry, others) = (member("ann"), open_for_editors(), each(3, 4))
    for i in 0..others {
      member("peer{i}").send(Server.entries.add(2027, :usd, entry))
    }

    ann.send(Server.entries.add(2027, :usd, entry))
    expect ann.send(Server.entries.turnout()) == if others == 4 { 5 } else { 0 }
    ann.send(Server.entries.withdraw(2027, Seen.of(entry)))
    expect ann.send(Server.entries.turnout()) == 0
  })
}

// ## Through the page

fn fill_in(tab: BrowserTab, years: Str = "4", amount: Str = "61250", title: Str = "Editor") {
  tab.type("Job type", title)
  tab.type("Years of experience", years)
  tab.type("Annual pay", amount)
}

test "a member adds, changes and withdraws their entry" with scenarios, test_tabs {
  play(() => {
    (_, tab) = (open_for_editors(), member("ann").open_tab("/"))
    expect tab.is_visible("Fewer than 5 entries so far")
    fill_in(tab)
    tab.click("Add my entry")
    expect tab.is_visible("Your entry: Editor") and tab.texts(css("dd")) == ["4 years", "$61,250"]

    tab.click("Change")
    tab.type("Annual pay", "64,000")
    tab.click("Save")
    expect tab.texts(css("dd")) == ["4 years", "$64,000"]

    tab.click("Withdraw")
    tab.click("Withdraw it")
    expect tab.is_visible("Add my entry") and tab.value("Annual pay") == ""
  })
}

test "a visitor, and a member who is about to enter, are told the limit of their privacy"
    with scenarios, test_tabs {
  warning = "Your privacy also depends on the others being real colleagues. People who agree on what to enter, or an organizer with false accounts, could work out your pay and your years of experience from the results."
  play(() => {
    expect open_tab("/").is_visible(warning)
    (_, tab) = (open_for_editors(), member("ann").open_tab("/"))
    expect tab.texts(css("form p, form button")) == [warning, "Add my entry"]
  })
}

test "a mistake is explained, and what's typed isn't kept on the device" with scenarios, test_tabs {
  play(() => {
    (_, tab) = (open_for_editors(), member("ann").open_tab("/"))
    fill_in(tab, years: "61", amount: "64")
    tab.click("Add my entry")
    expect tab.is_visible("Enter whole years, from 0 to 60.")
    expect tab.is_visible("Enter a whole year's pay, from 1,000 to 10,000,000.")
    tab.reload()
    expect tab.value("Annual pay") == ""
  })
}

test "pay with a currency sign is refused, and the form says to leave that out"
    with scenarios, test_tabs {
  set_time_limit(3m)
  play(() => {
    (_, ann) = (open_for_editors(), member("ann"))
    tab = ann.open_tab("/")
    fill_in(tab)
    for (button, amount) in [("Add my entry", "65,000"), ("Save", "66,000")] {
      saved = saved_entry(ann)
      signs: List<Text> = ["$", "€", "£", "CA$", "Fr. ", "chf"]
      for sign in signs + Currency.all.map(it => " {it.code} ") {
        for typed in ["{sign}{amount}", "{amount}{sign}"] {
          tab.type("Annual pay", typed)
          tab.click(button)
          expect tab.texts(css(".field-error"))
            == ["Enter a whole number, and leave out the currency sign."]
        }
      }

      tab.type("Annual pay", "{amount}.50")
      tab.click(button)
      expect tab.texts(css(".field-error")) == ["Enter a whole number."]
      expect saved_entry(ann) == saved

      tab.type("Annual pay", amount)
      tab.click(button)
      expect tab.texts(css("dd")) == ["4 years", "${amount}"]
      tab.click("Change")
    }
  })
}

test "an entry goes through whatever the network does" with scenarios, test_tabs {
  play(() => {
    (_, tab) = (open_for_editors(), member("ann").open_tab("/"))
    fill_in(tab)
    tab.set_network(each(:lost_request(1), :lost_reply(1), :repeat(5s)))
    tab.click("Add my entry")
    wait(45s)
    expect tab.is_visible("In the pool") and not tab.has_text(css("body"), "already have")
  })
}

test "a member whose entry arrives just after the close is told so" with scenarios, test_tabs {
  play(() => {
    (_, tab) = (open_for_editors(), member("ann").open_tab("/"))
    fill_in(tab)
    tab.set_network(:late_request(3s))
    tab.click("Add my entry")
    close_round(2027)
    wait(8s)
    expect tab.has_text(css("body"), "The 2027 round has closed, so its entries are frozen.")
    expect tab.is_visible("No round is open")
  })
}

test "pay that was typed in dollars isn't taken for pounds" with scenarios, test_tabs {
  play(() => {
    (_, ann, was_sent) = (open_for_editors(), member("ann"), each(true, false))
    tab = ann.open_tab("/")
    fill_in(tab)
    if was_sent {
      tab.set_network(:late_request(3s))
      tab.click("Add my entry")
    }

    tab.hide()
    wait(1s)
    call_off_round(2027)
    organizer().send(Server.rounds.open(2027, Clock.now() + 1h, :gbp))
    tab.show()
    wait(30s)
    expect saved_entry(ann) is none
    expect tab.has_text(css("form"), "In GBP") and tab.value("Annual pay") == ""

    tab.set_network(:ok)
    fill_in(tab, amount: "48000")
    tab.click("Add my entry")
    expect tab.texts(css("dd")) == ["4 years", "£48,000"]
  })
}

test "an editor isn't entered as a translator when the year is run again"
    with scenarios, test_tabs {
  play(() => {
    (entry, ann, was_sent) = (open_for_editors(), member("ann"), each(true, false))
    tab = ann.open_tab("/")
    fill_in(tab)
    if was_sent {
      tab.set_network(:late_request(3s))
      tab.click("Add my entry")
    }

    tab.hide()
    wait(1s)
    call_off_round(2027)
    reword_job(entry.job_id, "Editor", "Translator")
    start_round(2027)
    tab.show()
    wait(30s)
    expect saved_entry(ann) is none
    expect tab.value("Job type") == "" and tab.value("Annual pay") == ""

    tab.set_network(:ok)
    fill_in(tab, title: "Translator")
    tab.click("Add my entry")
    tab.click("Change")
    tab.type("Annual pay", "64000")
    tab.click("Save")
    expect saved_entry(ann) == Entry { ..entry, pay: 64_000 }
  })
}

test "a retired job type is offered only to those who have already chosen it"
    with scenarios, test_tabs {
  play(() => {
    (ann, entry, _) = (member("ann"), open_for_editors(), add_job("Translator"))
    ann.send(Server.entries.add(2027, :usd, entry))
    organizer().send(Server.job_types.set_retired(entry.job_id, true))
    expect member("bo").open_tab("/").texts(css("option")) == ["Choose one", "Translator"]
    tab = ann.open_tab("/")
    tab.click("Change")
    expect tab.texts(css("option")) == ["Choose one", "Editor", "Translator"]
  })
}
