import test_tabs { css, open_tab }
import server/scenarios { anonymous, becomes_true, checkpoint, wait }
import ./helpers { id_of, invited, join_by_form, joined, mailed_code, member, organizer, signed_in }
import ./main { play }
import ./people
import ./reset

test "a newcomer waits until an organizer lets them in" with scenarios, test_tabs {
  play(() => {
    newcomer = open_tab("/")
    join_by_form(newcomer, "ann")
    expect newcomer.is_visible("You're on the list")
    organizer().open_tab("/organize/people").click("Let in ann@example.com")
    expect becomes_true(30s, () => not newcomer.is_visible("You're on the list"))
    expect not newcomer.is_visible("Organize")

    newcomer.click("Account menu")
    newcomer.click("Sign out")
    expect newcomer.is_visible("Sign in")
  })
}

test "a newcomer who is turned away is signed out" with scenarios, test_tabs {
  play(() => {
    (stranger, office) = (joined("mal"), organizer().open_tab("/organize/people"))
    expect office.is_visible("1 waiting")
    office.click("Turn away mal@example.com")
    expect stranger.send(Server.account.me()) fails e and e.kind is :signed_out
    expect not office.is_visible("Waiting to be let in") and not office.is_visible("1 waiting")
    expect office.has_text(css("tbody"), "Turned away")
  })
}

test "no button on the waiting list undoes what another organizer has just decided"
    with scenarios, test_tabs {
  play(() => {
    (_, (olga, _)) = (joined("ann"), invited("olga", :organizer))
    (office, id) = (organizer().open_tab("/organize/people"), id_of(olga, "ann"))
    buttons = office.texts(css(".list button"))
    office.set_network(:late_request(3s))
    office.click("{buttons[each(0..buttons.size)]} ann@example.com")
    match each(0..3) {
      0 => olga.send(Server.people.let_in(id))
      1 => olga.send(Server.people.set_role(id, :organizer))
      else => olga.send(Server.people.set_disabled(id, true))
    }

    decided = olga.send(Server.people.list())
    wait(10s)
    expect olga.send(Server.people.list()) == decided
    expect office.has_text(css("body"), "They're no longer waiting to be let in.")
  })
}

test "an organizer invites another, demotes them, and disables them" with scenarios, test_tabs {
  play(() => {
    (office, since) = (organizer().open_tab("/organize/people"), checkpoint())
    expect office.is_visible(
      "An organizer can demote, disable or remove any other organizer, including you."
    )
    office.type("Their name", "ann")
    office.type("Their email", "ann@example.com")
    office.type("Their role", "Organizer")
    office.click("Invite")
    anonymous().send(Server.reset.set_password(mailed_code("ann", since), "a-password"))

    ann = signed_in("ann")
    expect ann.send(Server.people.list()).size == 2
    office.click("Change ann@example.com")
    office.click("Make member")
    expect ann.send(Server.people.list()) fails e and e.kind is :forbidden
    office.click("Change ann@example.com")
    office.click("Disable")
    expect ann.send(Server.people.list()) fails e and e.kind is :signed_out
  })
}

test "an invited person's name has up to 100 characters" with scenarios, test_tabs {
  play(() => {
    office = organizer().open_tab("/organize/people")
    office.type("Their email", "zoe@example.com")
    office.type("Their name", "é".repeat(101))
    office.click("Invite")
    expect office.texts(css(".field-error")) == ["Enter a name of up to 100 characters."]
    office.type("Their name", "é".repeat(100))
    office.click("Invite")
    expect organizer().send(Server.people.list()).any(person => person.name == "é".repeat(100))
  })
}

test "withdrawing an invitation ends its link, and is refused once it's been accepted"
    with scenarios {
  play(() => {
    (admin, since) = (organizer(), checkpoint())
    admin.send(Server.people.invite("Flo", "flo@example.com", :member))
    link = mailed_code("flo", since)
    admin.send(Server.people.withdraw(id_of(admin, "flo")))
    expect anonymous().send(Server.reset.set_password(link, "a-password")) fails e
      and e.message == "This link has been used or has expired."

    (_, id) = invited("flo")
    expect admin.send(Server.people.withdraw(id)) fails e
      and e.message == "That account may be in use, so it can't be withdrawn."
  })
}

test "neither a newcomer nor a member can let anyone in" with scenarios {
  play(() => {
    callers = [joined("mal"), member("ann")]
    letting_in = Server.people.set_role(id_of(organizer(), "mal"), :member)
    for caller in callers {
      expect caller.send(letting_in) fails e and e.kind is :forbidden
      expect caller.send(Server.people.invite("cy", "cy@example.com", :member)) fails e
        and e.kind is :forbidden
    }
  })
}

test "an organizer can disable another, even the first, but not themselves" with scenarios {
  play(() => {
    ((ann, ann_id), first) = (invited("ann", :organizer), organizer())
    ann.send(Server.people.set_disabled(id_of(ann, "admin"), true))
    expect first.send(Server.people.list()) fails e and e.kind is :signed_out
    expect ann.send(Server.people.set_disabled(ann_id, true)) fails e and e.kind is :forbidden
  })
}
