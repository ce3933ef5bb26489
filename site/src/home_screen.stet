// The first screen that a member sees, with their entry in the round that's open.
import icons { Icon }
import locale
import widgets/relative_time { RelativeTime }
import ../../share/waiting
import ../../src/account
import ../../src/entries { OpenRound }
import ../../src/job_types
import ../../src/results
import ./discretion
import ./entry_card { EntryCard }
import ./latest_results { LatestResults }
import ./layout { Shell }
import ./wording

view HomeScreen() at "/" in Shell {
  live me = await Server.account.me()
  live current = await Server.entries.current()
  live turnout = await Server.entries.turnout()
  live jobs = await Server.job_types.list()
  live archive = await Server.results.archive()

  <title>"This round"</title>
  if @current is some(round) {
    <RoundHeading round={round} turnout={@turnout}/>
  } else {
    <h1>"No round is open"</h1>
  }
  <div class="columns">
    <div class="wide stack">
      if @current is some(round) {
        <EntryCard key={(round.year, round.call_offs)} round={round} jobs={@jobs}/>
      } else if @archive.waiting_year is some(year) {
        <WaitingRound year={year} is_organizer={@me.is_organizer}/>
      } else {
        <BetweenRounds is_organizer={@me.is_organizer}/>
      }
      if discretion.screened(@archive.rounds).last() is some(latest) {
        <LatestResults round={latest} currency={@archive.currency}/>
      }
    </div>
    <Promises publishes_ranges={@current?.publishes_ranges else true}/>
  </div>
}

view RoundHeading(round: OpenRound, turnout: Int) {
  <header>
    <hgroup>
      <h1>"The {round.year} round is open"</h1>
      <p>
        "It closes "
        <RelativeTime at={round.deadline}/>
        ", on {locale.date_time(round.deadline)}."
      </p>
    </hgroup>
    <span class="badge primary">"{wording.turnout(turnout)} entries so far"</span>
  </header>
}

view WaitingRound(year: Int, is_organizer: Bool) {
  <div class="empty">
    <Icon name={icons.hourglass}/>
    <p>{waiting.message(year)}</p>
    if is_organizer {
      <p>{wording.restore_advice}</p>
      <a class="button" href="/organize/rounds">"Publish it or call it off"</a>
    }
  </div>
}

view BetweenRounds(is_organizer: Bool) {
  <div class="empty">
    <Icon name={icons.calendar_clock}/>
    <p>"You can enter your pay here once the next yearly round opens."</p>
    if is_organizer { <a class="button" href="/organize/rounds">"Open a round"</a> }
  </div>
}

// Between rounds, these are about the next one.
view Promises(publishes_ranges: Bool) {
  <ul class="promises">
    <li>
      <Icon name={icons.lock}/>
      <strong>"Only you see your entry"</strong>
      <p>
        "No screen shows it to anyone else, not even an organizer. It's stored on the association's server, so that you can see your own dot."
      </p>
    </li>
    <li>
      <Icon name={icons.snowflake}/>
      <strong>"Nothing is published early"</strong>
      <p>
        "Results appear only after every entry is frozen, so nobody can watch yours move a figure."
      </p>
    </li>
    <li>
      <Icon name={icons.users}/>
      <strong>"You're always one of five or more"</strong>
      <p>
        "Years of experience are merged until each band has five people. "
        if publishes_ranges {
          "Its rounded median is shown, and so is a usual range if the job type has at least 20 entries. A range's end can reflect one unnamed person's pay."
        } else {
          "Only its rounded median is shown."
        }
      </p>
    </li>
  </ul>
}
