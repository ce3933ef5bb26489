// Where organizers open a round, and see the earlier ones.
import locale
import time
import ../../share/currency { Currency }
import ../../src/entries
import ../../src/job_types
import ../../src/rounds { Schedule }
import ../../src/which_round { RoundSummary }
import ./layout { Field }
import ./open_round_card { OpenRoundCard }
import ./organizer_layout { OrganizerLayout }
import ./round_ending { Question, WaitingRoundDialog }
import ./waiting_round_card { WaitingRoundCard }

view RoundsScreen() at "/organize/rounds" in OrganizerLayout {
  live schedule = await Server.rounds.schedule()
  live jobs = await Server.job_types.list()
  live turnout = await Server.entries.turnout()
  var question: Question? = none

  <title>"Rounds"</title>
  if @jobs.all(job => job.is_retired) {
    <p class="alert warning">
      <span>"Nobody can enter until you " <a href="/organize/jobs">"list a job type"</a> "."</span>
    </p>
  }
  <div class="columns">
    <div class="wide">
      if @schedule.rounds.first_where(it => not it.is_published) is some(round) {
        if round.is_waiting {
          <WaitingRoundCard round={round} on.ask={@question = value}/>
        } else {
          <OpenRoundCard key={(round.year, round.call_offs)} round={round} turnout={@turnout}/>
        }
      } else {
        <NewRoundForm schedule={@schedule}/>
      }
    </div>
    <ClosedRounds closed={@schedule.rounds.filter(it => it.is_published)}/>
  </div>
  if @question is some(asked) {
    <WaitingRoundDialog question={asked} on.close={@question = none}/>
  }
}

view NewRoundForm(schedule: Schedule) {
  var this_year: Int = time.date(Clock.now()).year
  live is_taken = schedule.rounds.any(round => round.year == @this_year)
  live currencies = Currency.all.filter(it => schedule.rounds.is_empty() or it == schedule.currency)

  // allow(unchecked-edit): The server refuses a currency that differs from earlier rounds'.
  <form class="card" on.submit={await Server.rounds.open(form)}>
    <hgroup>
      <h2>"Open a round"</h2>
      <p>
        "Every member gets an email now. At the deadline, the entries freeze and the results are published."
      </p>
    </hgroup>
    <div class="fields">
      <Field
        label="Year"
        name="year"
        inputmode="numeric"
        required
        value="{if @is_taken { @this_year + 1 } else { @this_year }}"
      />
      <Field label="Deadline" name="closes_at" type="datetime-local" required/>
      <label>
        "Currency"
        <select name="currency" value={schedule.currency.name}>
          for choice in @currencies key choice {
            <option value={choice.name}>{choice.label}</option>
          }
        </select>
      </label>
    </div>
    <footer><button class="primary">"Open the round"</button></footer>
  </form>
}

view ClosedRounds(closed: List<RoundSummary>) {
  <div class="stack">
    <h2>"Closed rounds"</h2>
    if closed.is_empty() { <p class="muted">"None yet."</p> }
    <ul class="list">
      for round in closed {
        <li>
          <div><a href="/results?year={round.year}">"{round.year} results"</a></div>
          <span class="muted">"Closed {locale.moment_date(round.closes_at)}"</span>
        </li>
      }
    </ul>
  </div>
}
