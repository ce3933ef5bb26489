// "Hide my pay", and pay that was typed and not saved.
import calls { Edit, Seen }
import test_tabs { BrowserTab, css }
import server/scenarios { move_clock, wait }
import ../share/samples { five_juniors }
import ./entries { Entry }
import ./helpers {
  add_job, call_off_round, close_round, enter_all, invited, organizer, peers, sign_in_by_form,
  start_round,
}
import ./main { play }
import ./people

// This reads all of the page but its fields, so it sees the notices too. The first figure is
// the one that's typed, and the second is saved.
fn shows_pay(tab: BrowserTab) -> Bool {
  ["64250", "64,250", "61250", "61,250"].any(it => tab.has_text(css("body"), it))
}

test "pay that's hidden isn't quoted when the deadline takes its form away"
    with scenarios, test_tabs {
  set_time_limit(3m)
  play(() => {
    (everyone, editor) = (peers(5), add_job("Editor"))
    start_round(2027)
    enter_all(everyone, 2027, editor, five_juniors)
    wait(59m)
    tab = everyone[0].open_tab("/")
    tab.click("Hide my pay")
    tab.click("Change")
    tab.type("Annual pay", "64250")
    wait(2m)
    expect tab.is_visible("No round is open") and not shows_pay(tab)
    for link in [css("nav a", text: "Results"), css(".job-card"), css("nav a", text: "My pay")] {
      tab.click(link)
      expect not shows_pay(tab)
    }
  })
}

// Everything that can take the form away.
type Ending =
  | deadline
  | close
  | call_off
  | reopening
  | other_device
  | link
  | link_and_return
  | link_and_back
  | disabling
  | demotion

// What had become of the typing by then.
type Sending = unsent | on_its_way | offline | in_conflict

test "hidden pay is shown only in its form, however that goes and whenever it was hidden"
    with scenarios, test_tabs {
  set_time_limit(5m)
  (ending, sending) = (Ending.all[each(0..Ending.all.size)], Sending.all[each(0..Sending.all.size)])
  (has_entry, hides_first) = (each(true, false), each(true, false))
  if sending is :in_conflict and not has_entry { return }
  play(() => {
    (admin, (ann, id)) = (organizer(), invited("ann"))
    entry = Entry { job_id: add_job("Editor"), years: 3, pay: 61_250 }
    start_round(2027)
    first = if sending is :in_conflict { Entry { ..entry, pay: 50_000 } } else { copy entry }
    if has_entry { ann.send(Server.entries.add(2027, :usd, first)) }
    tab = ann.open_tab("/")
    if hides_first { tab.click("Hide my pay") }
    if has_entry { tab.click("Change") } else { tab.type("Job type", "Editor") }
    tab.type("Years of experience", "4")
    tab.type("Annual pay", if has_entry { "64250" } else { "64,250" })
    loses_button = ending is :disabling | :demotion
    if not hides_first and loses_button { tab.click("Hide my pay") }
    match sending {
      :unsent => {}
      :on_its_way => tab.set_network(:late_request(5s))
      :offline => tab.set_network(:offline)
      :in_conflict => {
        _ = ann.send(Server.entries.change(2027, Edit.of(first, entry)))
        wait(10s)
      }
    }

    if sending is not :unsent {
      tab.click(if has_entry { "Save" } else { "Add my entry" })
    }

    match ending {
      :deadline => move_clock(1h)
      :close => close_round(2027)
      :call_off => call_off_round(2027)
      :reopening => {
        call_off_round(2027)
        start_round(2027)
      }
      :other_device => ann.send(
        if has_entry {
          Server.entries.withdraw(2027, Seen.of(entry))
        } else {
          Server.entries.add(2027, :usd, entry)
        }
      )
      :link | :link_and_return | :link_and_back => tab.click("Results")
      :disabling => admin.send(Server.people.set_disabled(id, true))
      :demotion => admin.send(Server.people.set_role(id, :waiting))
    }

    if ending is :link_and_return { tab.click("This round") }
    if ending is :link_and_back { tab.back() }
    wait(45s)
    tab.set_network(:ok)
    wait(15s)
    if not hides_first and not loses_button { tab.click("Hide my pay") }
    expect not shows_pay(tab)
    if ending is :disabling {
      admin.send(Server.people.set_disabled(id, false))
      sign_in_by_form(tab, "ann", "a-password")
      tab.click("Results")
      expect not shows_pay(tab)
    }
  })
}

test "a dialog doesn't bring the quote back, and showing the pay does" with scenarios, test_tabs {
  play(() => {
    _ = add_job("Editor")
    start_round(2027)
    tab = organizer().open_tab("/")
    tab.type("Annual pay", "64250")
    call_off_round(2027)
    start_round(2027)
    wait(30s)
    expect shows_pay(tab)
    tab.click("Hide my pay")
    expect tab.is_visible("What you had typed may not have been saved.")
    tab.click("Organize")
    tab.click("Call off")
    expect not shows_pay(tab)
    tab.click("Cancel")
    tab.click("Show my pay")
    expect shows_pay(tab)
  })
}
