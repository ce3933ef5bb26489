// These scenes start on data that the last release without ranges saved. It has 2025 published and
// 2026 open until March 11, and peer0 to peer19 entered `twenty_editors` in both. A scene of that
// release wrote the files, so never write them again with a later one.
import calls { Edit }
import server/scenarios { kill, move_clock, start, wait }
import ../share/ranges { editors_bands, editors_medians, twenty_editors }
import ./account { signed_in }
import ./job_types
import ./main { play }
import ./people { organizer }
import ./results { enter_all, published_in }
import ./rounds { call_off_round, close_round, start_round, summary_of }

const old_files = embed "before_ranges/"

fn play_on_old_data(scene: fn()) {
  paths = old_files.map(((name, _)) => "data/{name}")
  play(files: List.filled_by(paths.size, i => (paths[i][..], old_files[i].1)), () => {
    move_clock(96h)  // to after the files were saved
    scene()
  })
}

fn editor_id() -> Text { copy organizer().send(Server.job_types.list())[0].id }

fn move_deadline_and_restart() {
  change = Edit.of(summary_of(2026).closes_at, Clock.now() + 2h)
  _ = organizer().send(Server.rounds.move_deadline(2026, change))
  kill()
  start([])
}

test "a round that promised medians only gets no ranges, however it's extended and closed"
    with scenarios {
  play_on_old_data(() => {
    expect published_in(2025) == [editors_medians]
    move_deadline_and_restart()
    if each(false, true) { close_round(2026) } else { wait(121m) }
    expect published_in(2025) == [editors_medians] and published_in(2026) == [editors_medians]
  })
}

test "its year gets ranges if it's called off and opened again" with scenarios {
  play_on_old_data(() => {
    call_off_round(2026)
    start_round(2026)
    members = List.filled_by(20, i => signed_in("peer{i}"))
    enter_all(members, 2026, editor_id(), twenty_editors, call_offs: 1)
    if each(false, true) { move_deadline_and_restart() }
    close_round(2026)
    expect published_in(2025) == [editors_medians] and published_in(2026) == [editors_bands]
  })
}
