import calls { Seen }
import test_tabs
import server/scenarios { Checkpoint, checkpoint, last_as_reply, set_peer, wait }
import ../share/samples { editors }
import ./helpers {
  add_job, call_off_round, close_round, enter_all, id_of, invited, joined, member, organizer, peers,
  start_round, summary_of,
}
import ./main { play }
import ./people
import ./rounds

// Returns "" if they've been sent nothing.
fn newest_mail(name: Str, since: Checkpoint) -> Text {
  wait(20s)
  sent = since.outgoing_calls("MAIL {name}@example.com")
  if sent.is_empty() { "" } else { last_as_reply(sent).body }
}

test "only current members hear when a round opens and when it's published" with scenarios {
  play(() => {
    (_, _, (_, leaver_id)) = (member("ann"), joined("mal"), invited("bo"))
    organizer().send(Server.people.set_disabled(leaver_id, true))
    since = checkpoint()
    start_round(2027)
    expect newest_mail("ann", since).contains("Add your job type")
    close_round(2027)
    expect newest_mail("ann", since).contains("https://app.example/results?year=2027")
    expect newest_mail("mal", since) == "" and newest_mail("bo", since) == ""
  })
}

table Meanwhile   | still_true: Str {
  nothing         | "in open"
  called_off      | "in off"
  closed          | "in results"
  deadline_passed | "in results"
  disabled        | ""
}

test "mail that was held up is sent only if it's still true" with scenarios {
  meanwhile = Meanwhile.all[each(0..Meanwhile.all.size)]
  play(() => {
    (_, admin) = (joined("ann"), organizer())
    id = id_of(admin, "ann")
    set_peer("smtp", :down)
    admin.send(Server.people.let_in(id))
    start_round(2027)
    wait(10s)
    match meanwhile {
      :nothing => {}
      :called_off => call_off_round(2027)
      :closed => close_round(2027)
      :deadline_passed => wait(1h)
      :disabled => admin.send(Server.people.set_disabled(id, true))
    }

    since = checkpoint()
    set_peer("smtp", :ok)
    wait(30m)
    sent = since.outgoing_calls("MAIL ann@example.com")
    expect sent.map(call => topic(call.body)).sorted().join(" ") == meanwhile.still_true
  })
}

fn topic(body: Str) -> Text {
  if body.contains("You can now add your pay") { return "in" }
  if body.contains("Add your job type") { return "open" }
  if body.contains("The round was called off") { return "off" }
  if body.contains("The round has closed") { "results" } else { body }
}

test "a newcomer hears that they've been let in, and can't be let in twice" with scenarios {
  play(() => {
    (_, admin, since) = (joined("ann"), organizer(), checkpoint())
    letting_in = Server.people.let_in(id_of(admin, "ann"))
    admin.send(letting_in)
    expect newest_mail("ann", since).contains("You can now add your pay")
    expect admin.send(letting_in) fails e and e.message == "They're no longer waiting to be let in."
  })
}

test "someone who was turned away hears if they're let in after all" with scenarios, test_tabs {
  play(() => {
    (_, office, since) = (joined("ann"), organizer().open_tab("/organize/people"), checkpoint())
    office.click("Turn away ann@example.com")
    for item in ["Make member", "Enable"] {
      office.click("Change ann@example.com")
      office.click(item)
    }

    expect newest_mail("ann", since).contains("You can now add your pay")
  })
}

type Decision = let_in | turn_away | set_role(Role) | set_disabled(Bool)

test "whichever decision lets someone in, they're mailed then and at no other time" (
  decisions: [Decision; 6],
) with scenarios {
  play(() => {
    (_, admin) = (joined("ann"), organizer())
    id = id_of(admin, "ann")
    var was_in = false
    for decision in decisions {
      since = checkpoint()
      _ = match decision {
        :let_in => admin.post_call(Server.people.let_in(id))
        :turn_away => admin.post_call(Server.people.turn_away(id))
        :set_role(role) => admin.post_call(Server.people.set_role(id, role))
        :set_disabled(is_disabled) => admin.post_call(Server.people.set_disabled(id, is_disabled))
      }

      is_in = admin.send(Server.people.list())
        .any(it => it.id == id and it.role is not :waiting and not it.is_disabled)
      wait(20s)
      expect since.outgoing_calls("MAIL ann@example.com").size
        == if is_in and not was_in { 1 } else { 0 }
      was_in = is_in
    }
  })
}

test "the mail is the same whether or not you've entered, and no pay is mailed or logged"
    with scenarios {
  play(() => {
    (entrants, _, editor) = (peers(5), member("bo"), add_job("Editor"))
    start_round(2027)
    wait(1m)
    since = checkpoint()
    enter_all(entrants, 2027, editor, editors[..5])
    wait(1m)
    expect since.outgoing_calls("MAIL").is_empty()

    close_round(2027)
    for name in ["peer0", "bo", "admin"] {
      expect newest_mail(name, since).trim().lines() == [
        "The round has closed, and its entries are frozen.",
        "",
        "https://app.example/results?year=2027",
      ]
    }

    expect since.outgoing_calls("MAIL").size == 7
    for amount in ["71400", "71,400"] { expect since.places_reached(amount) == [] }
  })
}

test "a call-off gets the same reply and mails every active member, however many have entered"
    with scenarios {
  count = each(0, 1, 12)
  play(() => {
    (admin, entrants, _, (_, leaver_id)) = (organizer(), peers(13), joined("mal"), invited("bo"))
    admin.send(Server.people.set_disabled(leaver_id, true))
    start_round(2027)
    enter_all(entrants, 2027, add_job("Editor"), editors[..count])
    wait(1m)
    since = checkpoint()
    reply = admin.post_call(Server.rounds.call_off(Seen.of(summary_of(2027))))
    expect reply.status() == 200 and reply.body == "null"
    for name in ["peer0", "peer12", "admin"] {
      expect newest_mail(name, since).trim().lines() == [
        "The round was called off, and any entries were deleted.",
        "If it's run again, you must enter afresh.",
        "",
        "https://app.example",
      ]
    }

    expect since.outgoing_calls("MAIL").size == 14
  })
}

test "if a year is opened again while mail is held up, the call-off and one opening are sent"
    with scenarios {
  was_first_opening_sent = each(false, true)
  play(() => {
    (_, since) = (member("ann"), checkpoint())
    if not was_first_opening_sent { set_peer("smtp", :down) }
    start_round(2027)
    if was_first_opening_sent {
      expect topic(newest_mail("ann", since)) == "open"
      set_peer("smtp", :down)
    }

    call_off_round(2027)
    start_round(2027)
    wait(10s)
    restored = checkpoint()
    set_peer("smtp", :ok)
    wait(30m)
    sent = restored.outgoing_calls("MAIL ann@example.com")
    expect sent.map(call => topic(call.body)).sorted() == ["off", "open"]
  })
}
