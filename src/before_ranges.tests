// These scenes start on data that the last release without ranges saved. It has 2025 published and
// 2026 open until March 11, and peer0 to peer19 entered `twenty_editors` in both. A scene of that
// release wrote the files, so never write them again with a later one.
import calls { Edit }
import test_tabs { css }
import server/scenarios { move_clock, wait }
import ../share/samples { editors_bands, editors_medians, twenty_editors }
import ./helpers {
  call_off_round, close_round, enter_all, member, organizer, published_in, restart, signed_in,
  start_round, summary_of,
}
import ./job_types
import ./main { play_on_disk }
import ./rounds

const old_files = embed "before_ranges/"

fn play_on_old_data(scene: fn()) {
  paths = old_files.map(((name, _)) => "data/{name}")
  play_on_disk(List.filled_by(paths.size, i => (paths[i][..], old_files[i].1)), () => {
    move_clock(96h)  // to after the files were saved
    scene()
  })
}

fn editor_id() -> Text { copy organizer().send(Server.job_types.list())[0].id }

fn move_deadline_and_restart() {
  round = summary_of(2026)
  change = Edit.of(round.closes_at, Clock.now() + 2h)
  _ = organizer().send(Server.rounds.move_deadline(2026, change, call_offs: round.call_offs))
  restart()
}

test "a round that promised medians only gets no ranges, however it's extended and closed"
    with scenarios {
  play_on_old_data(() => {
    expect published_in(2025) == [editors_medians]
    move_deadline_and_restart()
    if each(false, true) { close_round(2026) } else { wait(121m) }
    expect published_in(2025) == [editors_medians] and published_in(2026) == [editors_medians]
  })
}

test "its year gets ranges if it's called off and opened again" with scenarios {
  play_on_old_data(() => {
    call_off_round(2026)
    start_round(2026)
    members = List.filled_by(20, i => signed_in("peer{i}"))
    enter_all(members, 2026, editor_id(), twenty_editors, call_offs: 1)
    if each(false, true) { move_deadline_and_restart() }
    close_round(2026)
    expect published_in(2025) == [editors_medians] and published_in(2026) == [editors_bands]
  })
}

test "the words beside the form say what that round will publish" with scenarios, test_tabs {
  merging = "Years of experience are merged until each band has five people."
  medians_only = "{merging} Only its rounded median is shown."
  with_ranges = "{merging} Its rounded median is shown, and so is a usual range if the job type has at least 20 entries. A range's end can reflect one unnamed person's pay."
  play_on_old_data(() => {
    tab = member("ann").open_tab("/")
    expect tab.is_visible("Add my entry") and tab.texts(css(".promises p"))[2] == medians_only
    move_deadline_and_restart()
    tab.reload()
    expect tab.is_visible("Add my entry") and tab.texts(css(".promises p"))[2] == medians_only

    call_off_round(2026)
    wait(30s)
    expect tab.is_visible("No round is open") and tab.texts(css(".promises p"))[2] == with_ranges
    start_round(2026)
    wait(30s)
    expect tab.is_visible("Add my entry") and tab.texts(css(".promises p"))[2] == with_ranges
  })
}

test "an earlier round's chart says that it published medians only" with scenarios, test_tabs {
  play_on_old_data(() => {
    close_round(2026)
    tab = signed_in("peer8").open_tab("/results/{editor_id()}?year={each(2025, 2026)}")
    expect tab.texts(css("td:last-child")) == ["$40,000", "$50,000", "$60,000", "$80,000"]
    expect tab.texts(css(".range-note")) == ["This round published medians only."]
    expect tab.count(css(".range")) == 0 and not tab.screen().contains("sual range")
  })
}
