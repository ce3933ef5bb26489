// The steps that several files of scenes share. A scene starts with `play`, from main.tests, and
// the sample entries are in share/samples.tests.
import calls { Edit, Seen }
import test_tabs { BrowserTab, css }
import server/scenarios {
  Checkpoint, Reply, TestClient, anonymous, as_user, becomes_true, checkpoint, kill, last_as_reply,
  start, wait,
}
import ../share/bands { Years }
import ../share/pay { Pay }
import ../share/samples { describe }
import ./account
import ./entries { Entry }
import ./job_types { Wording }
import ./people
import ./reset
import ./results
import ./roles { Role }
import ./rounds
import ./state { JobNote, JobTitle, Year }
import ./which_round { RoundSummary }

// ## The server

// Kills the server, as a crash would, and starts it again at once.
pub fn restart() { stop_for(0s) }

pub fn stop_for(time: Duration) {
  kill()
  wait(time)
  start([])
}

// ## People

// The settings in `play` add this organizer.
pub fn organizer() -> TestClient { signed_in("admin") }

pub fn member(name: Str) -> TestClient { invited(name).0 }

pub fn peers(count: Size) -> List<TestClient> { List.filled_by(count, i => member("peer{i}")) }

// Returns someone whom the first organizer has invited, and their account's id.
pub fn invited(name: Str, role: Role = :member) -> (TestClient, Text) {
  (admin, since) = (signed_in("admin"), checkpoint())
  admin.send(Server.people.invite(name, "{name}@example.com", role))
  anonymous().send(Server.reset.set_password(mailed_code(name, since), "a-password"))
  (signed_in(name), id_of(admin, name))
}

// Returns a newcomer, who has joined and hasn't been let in.
pub fn joined(name: Str, shown_as: Str? = none, password: Str = "a-password") -> TestClient {
  since = checkpoint()
  expect post_join(name, none, shown_as: shown_as, password: password).status() == 200
  code = mailed_code(name, since)
  as_user(name).with_login(post_join(name, code, shown_as: shown_as, password: password))
}

// `name` gives their address, and is also the name that others see unless there's a `shown_as`.
pub fn post_join(
  name: Str,
  code: Text?,
  shown_as: Str? = none,
  password: Str = "a-password",
) -> Reply {
  joining = Server.account.join(shown_as else name, "{name}@example.com", password, code)
  anonymous().post_call(joining)
}

// Returns the code in the newest mail to them, which starts with that or with a link that ends in
// it.
pub fn mailed_code(name: Str, since: Checkpoint) -> Text {
  to_them: Text = "MAIL {name.lower_ascii()}@example.com"
  expect becomes_true(20s, () => not since.outgoing_calls(to_them).is_empty())
  line = copy last_as_reply(since.outgoing_calls(to_them)).body.lines()[0]
  Text(line.cut('#').1 else line)
}

pub fn signed_in(name: Str) -> TestClient {
  signing_in = Server.account.sign_in("{name}@example.com", "a-password")
  as_user(name).with_login(anonymous().post_call(signing_in))
}

pub fn id_of(staff: TestClient, name: Str) -> Text {
  everyone = staff.send(Server.people.list())
  copy (everyone.first_where(it => it.email == "{name}@example.com") else panic("not listed")).id
}

pub fn disable_and_remove(staff: TestClient, id: Text) {
  staff.send(Server.people.set_disabled(id, true))
  staff.send(Server.people.remove(id))
}

// ## Job types

// Returns the new job type's id.
pub fn add_job(title: JobTitle) -> Text {
  organizer().send(Server.job_types.add(Wording { title }))
}

pub fn reword_job(id: Str, was: JobTitle, title: JobTitle, note: JobNote = "") {
  wording = Wording { title, note }
  _ = organizer().send(Server.job_types.reword(id, Edit.of(Wording { title: was }, wording)))
  expect organizer()
    .send(Server.job_types.list())
    .any(job => job.id == id and job.wording == wording)
}

// ## Rounds

// Opens a round that closes in an hour.
pub fn start_round(year: Year) {
  organizer().send(Server.rounds.open(year, Clock.now() + 1h, :usd))
}

pub fn enter_all(
  clients: [TestClient],
  year: Year,
  job_id: Str,
  figures: [(Years, Pay)],
  call_offs: Int = 0,
) {
  for i, (years, amount) in figures {
    entry = Entry { job_id, years, pay: amount }
    clients[i].send(Server.entries.add(year, :usd, entry, call_offs: call_offs))
  }
}

pub fn summary_of(year: Year) -> RoundSummary {
  rounds = organizer().send(Server.rounds.schedule()).rounds
  copy (rounds.first_where(round => round.year == year) else panic("there's no such round"))
}

pub fn close_round(year: Year) {
  organizer().send(Server.rounds.close(Seen.of(summary_of(year))))
}

pub fn call_off_round(year: Year) {
  organizer().send(Server.rounds.call_off(Seen.of(summary_of(year))))
}

// Runs a round from its opening to its close. `by_job` has each job type's id and its entries,
// which the members make in turn.
pub fn publish_round(year: Year, members: [TestClient], by_job: [(Text, List<(Years, Pay)>)]) {
  start_round(year)
  var entered = 0
  for (job_id, figures) in by_job {
    enter_all(members[entered..], year, job_id, figures)
    entered += figures.size
  }

  close_round(year)
}

// Publishes a round of editors for each list of entries, from 2026 on. Returns the members who made
// them, in that order, and the address of their chart.
pub fn publish_editors(by_year: [List<(Years, Pay)>]) -> (List<TestClient>, Text) {
  (members, editor) = (peers(by_year.map(it => it.size).max() else 0), add_job("Editor"))
  for i, figures in by_year { publish_round(2026 + i, members, [(editor, figures)]) }
  (members, "/results/{editor}")
}

// Describes the bands of each job type in that round.
pub fn published_in(year: Year) -> List<List<Text>> {
  rounds = organizer().send(Server.results.archive()).rounds
  round = rounds.first_where(it => it.year == year) else panic("that isn't published")
  round.jobs.map(job => job.bands.map(describe))
}

// ## The page

pub fn sign_in_by_form(tab: BrowserTab, name: Str, password: Str) {
  tab.type("Email", "{name}@example.com")
  tab.type("Password", password)
  tab.click("Sign in")
}

pub fn join_by_form(tab: BrowserTab, name: Str) {
  tab.click("Create an account")
  tab.type("Email", "{name}@example.com")
  tab.type("Name", name)
  tab.type("Password", "a-password")
  since = checkpoint()
  tab.click("Join")
  tab.type("Code", mailed_code(name, since))
  tab.click("Join")
}

// Returns some of a shape's attributes, which are percentages, to one decimal place.
pub fn place(tab: BrowserTab, selector: Str, names: [Str]) -> List<Text> {
  names.map(name => {
    percent = tab.attribute(css(selector), name) else panic("it has no {name}")
    (percent.replace("%", "").to_float() else panic("that's no number")).to_fixed(1)
  })
}
