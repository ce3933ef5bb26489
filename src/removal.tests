// Removing someone for good.
import calls { Edit }
import sim
import tasks
import test_tabs { BrowserTab, css }
import server/scenarios {
  Reply, TestClient, anonymous, becomes_true, checkpoint, count_files_containing, set_peer, start,
  stored_rows, wait,
}
import ../share/samples { five_juniors, juniors_band }
import ./account
import ./entries { Entry }
import ./helpers {
  add_job, call_off_round, close_round, disable_and_remove, enter_all, id_of, invited, joined,
  mailed_code, member, organizer, peers, publish_round, restart, signed_in, start_round, stop_for,
}
import ./main { play }
import ./people
import ./reset
import ./results

const not_disabled = "They aren't disabled, so they weren't removed."
const already_removed = "They've already been removed."
const during_round = "Nobody can be removed until this round is published or called off."

fn names_listed(staff: TestClient) -> List<Text> {
  staff.send(Server.people.list()).map(person => copy person.name).sorted()
}

fn remove_everyone_else(staff: TestClient) {
  for person in staff.send(Server.people.list()) {
    if person.may_change { disable_and_remove(staff, person.id) }
  }
}

fn try_sign_in(name: Str, password: Str = "a-password") -> Reply {
  anonymous().post_call(Server.account.sign_in("{name}@example.com", password))
}

fn is_like_a_stranger(name: Str) -> Bool {
  (theirs, strangers) = (try_sign_in(name), try_sign_in("never-used"))
  theirs.status() != 200 and theirs.status() == strangers.status() and theirs.body == strangers.body
}

test "only an organizer removes someone, and only someone who is disabled" with scenarios {
  play(() => {
    (admin, bea, di, since) = (organizer(), member("bea"), joined("di"), checkpoint())
    admin.send(Server.people.invite("cy", "cy@example.com", :member))
    link = mailed_code("cy", since)
    for name in ["bea", "cy", "di", "admin"] {
      expect admin.send(Server.people.remove(id_of(admin, name))) fails e
        and e.message == not_disabled
    }

    cy_id = id_of(admin, "cy")
    admin.send(Server.people.set_disabled(cy_id, true))
    removal = Server.people.remove(cy_id)
    for caller in [bea, di] { expect caller.send(removal) fails e and e.kind is :forbidden }
    expect anonymous().send(removal) fails e and e.kind is :signed_out
    expect names_listed(admin) == ["Organizer", "bea", "cy", "di"]

    admin.send(removal)
    expect names_listed(admin) == ["Organizer", "bea", "di"]
    expect anonymous().send(Server.reset.set_password(link, "a-password")) fails _

    // Nor does the old link open a later account at that address.
    admin.send(Server.people.invite("Cyril", "cy@example.com", :member))
    expect anonymous().send(Server.reset.set_password(link, "a-password")) fails _
  })
}

test "a restart doesn't bring back the first organizer" with scenarios, test_tabs {
  play(() => {
    (first, (eve, _)) = (organizer(), invited("eve", :organizer))
    disable_and_remove(eve, id_of(eve, "admin"))
    restart()
    expect names_listed(eve) == ["eve"] and is_like_a_stranger("admin")

    since = checkpoint()
    eve.send(Server.people.invite("Ada", "admin@example.com", :member))
    anonymous().send(Server.reset.set_password(mailed_code("admin", since), "a-password"))
    start([])
    expect signed_in("admin").send(Server.account.me())
      == account.Me { name: "Ada", is_organizer: false }
    expect first.send(Server.account.me()) fails e and e.kind is :signed_out
    tab = signed_in("admin").open_tab("/")
    expect tab.is_visible("My pay") and not tab.is_visible("Organize")
  })
}

test "nothing that was meant for a removed account reaches a later one at its address"
    with scenarios {
  play(() => {
    (admin, (_, old_id)) = (organizer(), invited("gus"))
    disable_and_remove(admin, old_id)
    admin.send(Server.people.invite("Gustav", "gus@example.com", :member))
    admin.send(Server.people.set_disabled(id_of(admin, "gus"), true))
    before = admin.send(Server.people.list())
    expect admin.send(Server.people.remove(old_id)) fails e and e.message == already_removed
    expect admin.send(Server.people.set_disabled(old_id, false)) fails e and e.kind is :not_found
    expect admin.send(Server.people.set_role(old_id, :organizer)) fails e and e.kind is :not_found
    expect admin.send(Server.people.list()) == before
  })
}

test "of two removals and an enabling that are sent at once, just one works" (_order: sim.Seed)
    with scenarios {
  play(() => {
    (staff, (_, id)) = ([organizer(), invited("olga", :organizer).0], invited("flo"))
    staff[0].send(Server.people.set_disabled(id, true))
    replies = simulate(only: [], () => tasks.map_index(3, i => {
      if i == 2 {
        return staff[0].post_call(Server.people.set_disabled(id, false))
      }

      staff[i].post_call(Server.people.remove(id))
    }))

    expect replies.count(reply => reply.status() == 200) == 1
    if replies[2].status() == 200 {
      expect replies.count(reply => reply.contains(not_disabled)) == 2
      expect signed_in("flo").send(Server.account.me()).name == "flo"
    } else {
      expect replies.count(reply => reply.contains(already_removed)) == 1
      expect names_listed(staff[0]) == ["Organizer", "olga"] and is_like_a_stranger("flo")
    }
  })
}

test "a leaver's entries count, and stay once they're removed, and their next account has none"
    with scenarios {
  play(() => {
    (admin, everyone, editor) = (organizer(), peers(5), add_job("Editor"))
    publish_round(2026, everyone, [(editor, five_juniors)])
    start_round(2027)
    enter_all(everyone, 2027, editor, five_juniors)
    saved = stored_rows("entries")
    id = id_of(admin, "peer0")
    admin.send(Server.people.set_disabled(id, true))
    close_round(2027)
    admin.send(Server.people.remove(id))
    expect saved.size == 10 and stored_rows("entries") == saved

    again = member("peer0")
    start_round(2028)
    expect again.send(Server.entries.current()) is some(round) and round.entry is none
    rounds = again.send(Server.results.archive()).rounds
    expect rounds.size == 2
    expect rounds.all(it => it.own is none and it.jobs[0].bands == [juniors_band])
  })
}

test "nobody is removed during a round, so four people can't be counted as five" with scenarios {
  play(() => {
    (admin, editor) = (organizer(), add_job("Editor"))
    (entrants, _, _) =
      (["ann", "bo", "cy", "di"].map(name => member(name)), member("ed"), joined("sam"))
    admin.send(Server.people.invite("flo", "flo@example.com", :member))
    start_round(2027)
    enter_all(entrants, 2027, editor, five_juniors[..4])
    gone = ["ann", "ed", "sam"].map(name => id_of(admin, name))
    for id in gone[..2] { admin.send(Server.people.set_disabled(id, true)) }
    admin.send(Server.people.turn_away(gone[2]))

    for id in gone {
      expect admin.send(Server.people.remove(id)) fails e and e.message == during_round
    }

    expect admin.send(Server.people.invite("Ann", "ann@example.com", :member)) fails _
    expect admin.send(Server.people.remove(id_of(admin, "bo"))) fails e
      and e.message == not_disabled
    flo_id = id_of(admin, "flo")
    admin.send(Server.people.withdraw(flo_id))
    expect admin.send(Server.people.remove(flo_id)) fails e and e.message == already_removed
    expect names_listed(admin) == ["Organizer", "ann", "bo", "cy", "di", "ed", "sam"]

    close_round(2027)
    expect admin.send(Server.results.archive()).rounds[0].jobs[0].bands == []
    for id in gone { admin.send(Server.people.remove(id)) }
    expect names_listed(admin) == ["Organizer", "bo", "cy", "di"]
  })
}

test "news that's waiting is dropped, and doesn't go to a later account" with scenarios {
  play(() => {
    (admin, _) = (organizer(), joined("hal"))
    id = id_of(admin, "hal")
    set_peer("smtp", :down)
    admin.send(Server.people.let_in(id))
    anonymous().send(Server.reset.send_link("hal@example.com"))
    anonymous().send(Server.account.join("hal", "hal@example.com", "a-password", none))
    wait(10s)
    disable_and_remove(admin, id)
    admin.send(Server.people.invite("Hal", "hal@example.com", :member))

    since = checkpoint()
    set_peer("smtp", :ok)
    wait(30m)
    sent = since.outgoing_calls("MAIL hal@example.com")
    expect sent.size == 1 and sent[0].body.contains("within a week of being invited")
    expect not stored_rows().any(row => row.value.contains(id))
  })
}

test "the code that someone joined with stops working" with scenarios {
  email = each("sam@example.com", "Sam@Example.com")
  play(() => {
    (admin, since) = (organizer(), checkpoint())
    anonymous().send(Server.account.join("Sam", email, "a-password", none))
    joining = Server.account.join("Sam", email, "a-password", mailed_code("sam", since))
    anonymous().send(joining)
    remove_everyone_else(admin)
    expect anonymous().send(joining) fails e and e.message.contains("That code is wrong")
    expect names_listed(admin) == ["Organizer"]
  })
}

test "a link to reset their password stops working" with scenarios {
  play(() => {
    (admin, (_, id), since) = (organizer(), invited("sam"), checkpoint())
    anonymous().send(Server.reset.send_link("sam@example.com"))
    link = mailed_code("sam", since)
    disable_and_remove(admin, id)
    expect anonymous().send(Server.reset.set_password(link, "a-password")) fails _
    expect is_like_a_stranger("sam")
  })
}

test "an odd address doesn't keep someone from being removed" with scenarios {
  email = each("zoë@bücher.example", "o'neil+pay@example.com", "a..b@example.com")
  play(() => {
    admin = organizer()
    admin.send(Server.people.invite("Zoë", email, :member))
    remove_everyone_else(admin)
    expect names_listed(admin) == ["Organizer"]
  })
}

test "only their entry is left in the store, and their address leaves its files in a day"
    with scenarios {
  play(() => {
    (admin, (ann, id), job_id) = (organizer(), invited("annabel"), add_job("Editor"))
    start_round(2027)
    entry = Entry { job_id, years: 4, pay: 61_250 }
    ann.send(Server.entries.add(2027, :usd, entry))
    _ = ann.send(Server.entries.change(2027, Edit.of(entry, Entry { ..entry, years: 5 })))
    close_round(2027)
    expect count_files_containing("annabel") > 0

    disable_and_remove(admin, id)
    wait(1m)
    left = stored_rows()
      .filter(row => [id[..], "annabel"].any(it => row.key.contains(it) or row.value.contains(it)))
    expect left.map(row => copy row.table) == ["entries"]
    wait(24h)
    expect count_files_containing("annabel") == 0
  })
}

// ## The People screen

fn ask_to_remove(staff: TestClient, name: Str) -> BrowserTab {
  office = staff.open_tab("/organize/people")
  office.click("Change {name}@example.com")
  office.click("Remove for good")
  office
}

fn names_shown(office: BrowserTab) -> List<Text> { office.texts(css("tbody tr > :first-child")) }

test "someone who was turned away is removed, and can join afresh" with scenarios, test_tabs {
  play(() => {
    _ = joined("sam", shown_as: "Sam")
    (office, since) = (organizer().open_tab("/organize/people"), checkpoint())
    office.click("Turn away sam@example.com")
    for answer in ["Cancel", "Remove them"] {
      expect names_shown(office) == ["Organizer", "Sam"] and not office.is_visible("Removed.")
      office.click("Change sam@example.com")
      office.click("Remove for good")
      expect office.is_visible("Remove Sam for good?")
      expect office.is_visible(
        "This deletes the account for sam@example.com, and can't be undone. Any entries that they made stay without their name, and still count."
      )
      office.click(answer)
    }

    expect office.is_visible("Removed.")
    for restarts in [false, true] {
      if restarts {
        restart()
        office.visit("/organize/people")
      }

      expect names_shown(office) == ["Organizer"]
      office.type(css("[type=search]"), "sam")
      wait(1m)
      expect not office.screen().contains("Sam") and not office.screen().contains("sam@")
      office.type(css("[type=search]"), "")
      expect is_like_a_stranger("sam")
    }

    expect since.outgoing_calls("MAIL").is_empty()

    _ = joined("sam", shown_as: "Samuel", password: "another-password")
    office.reload()
    expect office.has_text(css(".list"), "Samuel") and office.is_visible("Let in sam@example.com")
    expect names_shown(office) == ["Organizer"]
    expect is_like_a_stranger("sam") and try_sign_in("sam", "another-password").status() == 200
  })
}

test "only someone who is disabled has Remove for good" with scenarios, test_tabs {
  play(() => {
    (admin, _, _) = (organizer(), member("bea"), joined("di"))
    admin.send(Server.people.invite("cy", "cy@example.com", :member))
    office = admin.open_tab("/organize/people")
    expect office.texts(css(".list button")) == ["Let in", "Turn away"]
    for name in ["di", "admin"] { expect not office.is_visible("Change {name}@example.com") }
    for name in ["bea", "cy"] {
      office.click("Change {name}@example.com")
      expect not office.is_visible("Remove for good")
      office.click("Disable")
      office.click("Change {name}@example.com")
      expect office.is_visible("Remove for good")
      office.press("escape")
    }
  })
}

test "a removal goes by whether they're disabled when it's confirmed" with scenarios, test_tabs {
  play(() => {
    (admin, (_, id)) = (organizer(), invited("flo"))
    admin.send(Server.people.set_disabled(id, true))
    first = ask_to_remove(invited("olga", :organizer).0, "flo")
    second = ask_to_remove(invited("otto", :organizer).0, "flo")
    admin.send(Server.people.set_disabled(id, false))
    wait(30s)  // Both lists follow the change, behind the question.
    first.click("Remove them")
    expect first.has_text(css("body"), not_disabled) and not first.is_visible("Removed.")
    expect signed_in("flo").send(Server.account.me()).name == "flo"

    admin.send(Server.people.set_disabled(id, true))
    wait(30s)
    second.click("Remove them")
    expect second.is_visible("Removed.") and names_listed(admin) == ["Organizer", "olga", "otto"]
  })
}

test "a removal goes by whether a round is open or waiting when it's confirmed"
    with scenarios, test_tabs {
  play(() => {
    (admin, (_, id)) = (organizer(), invited("gus"))
    admin.send(Server.people.set_disabled(id, true))
    office = ask_to_remove(invited("olga", :organizer).0, "gus")
    start_round(2027)
    if each(false, true) { stop_for(2h) }
    wait(30s)
    office.click("Remove them")
    expect office.has_text(css("body"), during_round) and not office.is_visible("Removed.")
    expect names_shown(office) == ["gus", "olga", "Organizer"]

    call_off_round(2027)
    again = ask_to_remove(admin, "gus")
    again.click("Remove them")
    expect again.is_visible("Removed.") and names_shown(again) == ["olga", "Organizer"]
  })
}

test "a question that was left open doesn't remove a later account" with scenarios, test_tabs {
  play(() => {
    (admin, (olga, _), (_, id)) = (organizer(), invited("olga", :organizer), invited("gus"))
    admin.send(Server.people.set_disabled(id, true))
    (first, second) = (ask_to_remove(admin, "gus"), ask_to_remove(olga, "gus"))
    first.click("Remove them")
    wait(each(0s, 30s))
    admin.send(Server.people.invite("Gustav", "gus@example.com", :member))
    admin.send(Server.people.set_disabled(id_of(admin, "gus"), true))
    wait(30s)
    second.click("Remove them")
    expect second.has_text(css("body"), already_removed) and not second.is_visible("Removed.")
    expect names_shown(second) == ["Gustav", "olga", "Organizer"]
  })
}

test "a removal whose reply is lost isn't taken for someone else's" with scenarios, test_tabs {
  play(() => {
    (admin, (_, id)) = (organizer(), invited("gus"))
    admin.send(Server.people.set_disabled(id, true))
    office = ask_to_remove(admin, "gus")
    office.set_network(:lost_reply(1))
    office.click("Remove them")
    expect becomes_true(30s, () => office.is_visible("Removed."))
    expect names_shown(office) == ["Organizer"]
  })
}
