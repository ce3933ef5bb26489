import calls { Edit, Seen }
import server/access_test { Customer }
import server/scenarios { TestClient, anonymous }
import server/two_worlds
import ../share/samples { editors }
import ./entries
import ./helpers {
  add_job, close_round, disable_and_remove, enter_all, id_of, invited, joined, peers, signed_in,
  start_round, summary_of,
}
import ./main { play }
import ./people
import ./rounds

// This fails if a user can see or change what's another's, or use what's only for organizers. It
// finds each export by itself.
test "each route keeps users apart" with scenarios {
  set_time_limit(5m)
  access_test.run(play_with_open_round, set_up_users, [
    :shared("/_calls/account/join"),
    :shared("/_calls/reset/*"),
    :shared("/_calls/job_types/list"),
    :shared("/_calls/entries/turnout"),
    :shared_input("/_calls/entries/*", "job_id"),  // Everyone chooses from the same job types.

    // These can't be used while both users are in one open round, so rounds.tests covers them.
    :untested("/_calls/rounds/open"),
    :untested("/_calls/rounds/close"),
    :untested("/_calls/rounds/call_off"),
    :untested("/_calls/people/remove"),  // The next test covers this.
  ])
}

test "each route that works between rounds keeps users apart" with scenarios {
  set_time_limit(5m)
  access_test.run(scene => play(scene), set_up_between_rounds, [
    :shared("/_calls/account/join"),
    :shared("/_calls/reset/*"),
    :shared("/_calls/job_types/list"),
    :untested("/_calls/entries/*"),
    :untested("/_calls/rounds/*"),
  ])
}

// This plays a scene twice, changing only a secret, and fails if any route then sends an outsider
// something different.
test "only organizers can tell what a member's email address is" with scenarios {
  set_time_limit(5m)
  two_worlds.run(play_with_open_round, worlds => {
    (admin, (bo, _)) = (signed_in("admin"), invited("bo"))
    _ = worlds.secretly_either(
      owner: admin,
      outsiders: [bo, anonymous()],
      () => admin.post_call(Server.people.invite("Ann", "ann@example.com", :member)),
      () => admin.post_call(Server.people.invite("Ann", "amy@example.com", :member)),
    )
    probe([bo, anonymous()], entries.Entry { job_id: "", years: 4, pay: 61_250 })
  })
}

test "nobody can tell what Ann entered, not even an organizer" with scenarios {
  set_time_limit(5m)
  calls_off = each(false, true)
  two_worlds.run(play_with_open_round, worlds => {
    (ann, outsiders) = (invited("ann").0, [invited("bo").0, anonymous(), signed_in("admin")])
    junior = entries.Entry { job_id: add_job("Editor"), years: 4, pay: 61_250 }
    senior = entries.Entry { job_id: add_job("Translator"), years: 31, pay: 148_000 }
    _ = worlds.secretly_either(
      owner: ann,
      outsiders: outsiders,
      () => ann.post_call(Server.entries.add(2027, :usd, junior)),
      () => ann.post_call(Server.entries.add(2027, :usd, senior)),
    )
    _ = ann.send(Server.entries.current())
    probe(outsiders, junior, calls_off: calls_off)
  })
}

// Ann's job type has too few entries to publish, or else she's the best paid in its only band.
test "the results don't give away an entry that's unpublished, or an outlier" with scenarios {
  set_time_limit(5m)
  colleagues = each(3, 4)
  two_worlds.run(play_with_open_round, worlds => {
    (ann, others, editor) = (invited("ann").0, peers(colleagues), add_job("Editor"))
    enter_all(others, 2027, editor, editors[..colleagues])
    first = entries.Entry { job_id: editor, years: 9, pay: 90_000 }
    second = entries.Entry {
      job_id: if colleagues == 3 { add_job("Translator") } else { editor },
      years: 44,
      pay: 900_000,
    }

    outsiders = [copy others[0], signed_in("admin")]
    _ = worlds.secretly_either(
      owner: ann,
      outsiders: outsiders,
      () => ann.post_call(Server.entries.add(2027, :usd, first)),
      () => ann.post_call(Server.entries.add(2027, :usd, second)),
    )
    close_round(2027)
    probe(outsiders, first)
  })
}

// The turnout is 0 in both worlds.
test "nothing shows that Ann was the first to enter, not even a call-off" with scenarios {
  set_time_limit(5m)
  calls_off = each(false, true)
  two_worlds.run(play_with_open_round, worlds => {
    outsiders = [invited("bo").0, anonymous(), signed_in("admin")]
    entry = enter_secretly(edit worlds, outsiders, add_job("Editor"))
    probe(outsiders, entry, calls_off: calls_off)
  })
}

test "removing Ann, or being refused that, doesn't show whether she had entered" with scenarios {
  set_time_limit(5m)
  two_worlds.run(play_with_open_round, worlds => {
    admin = signed_in("admin")
    outsiders = [invited("bo").0, copy admin]
    entry = enter_secretly(edit worlds, outsiders, add_job("Editor"))
    id = id_of(admin, "ann")
    expect disable_and_remove(admin, id) fails e and e.message.contains("Nobody can be removed")
    close_round(2027)
    admin.send(Server.people.remove(id))
    probe(outsiders, entry, calls_off: false)
  })
}

// With two translators, the turnout is 5 in both worlds, even if an outsider enters or withdraws.
// Closing the round is left out, since that's meant to publish the five.
test "until the close, nothing shows that Ann is her job type's fifth" with scenarios {
  set_time_limit(5m)
  calls_off = each(false, true)
  two_worlds.run(
    play_with_open_round,
    worlds => {
      (others, editor) = (peers(6), add_job("Editor"))
      enter_all(others, 2027, editor, editors[..4])
      enter_all(others[4..], 2027, add_job("Translator"), editors[..2])
      outsiders = [copy others[0], signed_in("admin")]
      probe(outsiders, enter_secretly(edit worlds, outsiders, editor), calls_off: calls_off)
    },
    except: ["POST /_calls/rounds/close"],
  )
}

test "the results don't show whether Ann entered a job type that's unpublished" with scenarios {
  set_time_limit(5m)
  two_worlds.run(play_with_open_round, worlds => {
    outsiders = [invited("bo").0, signed_in("admin")]
    entry = enter_secretly(edit worlds, outsiders, add_job("Editor"))
    close_round(2027)
    probe(outsiders, entry)
  })
}

// Ann enters in one world, and not in the other.
fn enter_secretly(
  edit worlds: two_worlds.Worlds,
  outsiders: [TestClient],
  job_id: Str,
) -> entries.Entry {
  (ann, entry) = (invited("ann").0, entries.Entry { job_id, years: 4, pay: 61_250 })
  _ = worlds.secretly(
    owner: ann,
    outsiders: outsiders,
    () => ann.post_call(Server.entries.add(2027, :usd, entry)),
  )
  _ = ann.send(Server.entries.current())
  entry
}

// Sends the writes for which two_worlds can't make up arguments. Calling off an open round deletes
// its secret, so have the owner read that first, and also play the scene without a call-off.
fn probe(outsiders: [TestClient], guess: entries.Entry, calls_off: Bool = true) {
  round = summary_of(2027)
  closes_at = round.closes_at
  (_, newcomer_id) = (joined("mal"), id_of(signed_in("admin"), "mal"))
  (_, stranger_id) = (joined("max"), id_of(signed_in("admin"), "max"))
  for outsider in outsiders {
    _ = outsider.post_call(Server.entries.add(2027, :usd, guess))
    _ = outsider.post_call(Server.entries.change(2027, Edit.of(guess, guess)))
    _ = outsider.post_call(Server.entries.withdraw(2027, Seen.of(guess)))
    _ = outsider.post_call(Server.people.let_in(newcomer_id))
    _ = outsider.post_call(Server.people.turn_away(stranger_id))
    _ = outsider.post_call(Server.people.remove(stranger_id))
    if calls_off {
      _ = outsider.post_call(Server.rounds.call_off(Seen.of(round)))
    }

    _ = outsider.post_call(Server.rounds.open(2028, closes_at, :usd))
    _ = outsider.post_call(Server.rounds.move_deadline(2027, Edit.of(closes_at, closes_at)))
  }
}

fn play_with_open_round(scene: fn()) {
  play(() => {
    start_round(2027)
    scene()
  })
}

// This is called for each of two users, on one server. If the test can't make an export work, it
// prints a line to add here, and a release waits for that.
fn set_up_users(name: Str) -> Customer {
  (customer, closes_at) = (set_up_accounts(name), summary_of(2027).closes_at)
  _ = signed_in("admin").send(Server.rounds.move_deadline(2027, Edit.of(closes_at, closes_at + 1h)))
  enter_by_every_route(customer.people[0], add_job("Job of {name}"))
  customer
}

fn set_up_between_rounds(name: Str) -> Customer {
  _ = add_job("Job of {name}")
  customer = set_up_accounts(name)
  disable_and_remove(signed_in("admin"), invited("gone-{name}").1)
  customer
}

fn set_up_accounts(name: Str) -> Customer {
  (user, signed_out, admin) = (invited(name).0, joined("old-{name}"), signed_in("admin"))
  expect signed_out.post("/_calls/sign_out", "").status() == 204
  (newcomer, (leaver, leaver_id)) = (joined("new-{name}"), invited("left-{name}", :organizer))
  Customer {
    people: [user],
    staff: [copy admin],
    staff_only: only_for_organizers,
    refused: [(signed_out, "/_calls/account/me"), (newcomer, only_for_members)],
    leavers: [(leaver, admin.new_call(Server.people.set_disabled(leaver_id, true)))],
  }
}

fn enter_by_every_route(user: TestClient, job_id: Str) {
  entry = entries.Entry { job_id, years: 4, pay: 61_250 }
  user.send(Server.entries.add(2027, :usd, entry))
  user.send(Server.entries.withdraw(2027, Seen.of(entry)))
  user.send(Server.entries.add(2027, :usd, entry))
  _ = user.send(Server.entries.change(2027, Edit.of(entry, entries.Entry { ..entry, years: 5 })))
}

// This lists what a newcomer may use, so that a route that's added later is tested too.
const only_for_members =
  "/_calls/* except /_calls/account/* /_calls/reset/* /_calls/session /_calls/sign_out"

const only_for_organizers: List<Text> = [
  "/_calls/people/*",
  "/_calls/rounds/*",
  "/_calls/job_types/add",
  "/_calls/job_types/reword",
  "/_calls/job_types/set_retired",
]
