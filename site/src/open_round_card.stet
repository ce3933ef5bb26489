// What an organizer can do with the round that's open.
import calls
import editing { Draft }
import locale
import widgets/dialog
import widgets/toasts
import ../../src/rounds
import ../../src/which_round { RoundSummary }
import ./wording

pub view OpenRoundCard(round: RoundSummary, turnout: Int) {
  <div class="card stack">
    <div class="row">
      <h2>"The {round.year} round"</h2><span class="status success">"Open"</span>
    </div>
    <dl class="stats">
      <div>
        <dt>"Entries so far"</dt><dd>{wording.turnout(turnout)}</dd><dd>"Counted in fives"</dd>
      </div>
      <div>
        <dt>"Closes"</dt>
        <dd>{locale.moment_date(round.closes_at)}</dd>
        <dd>"At {locale.moment_time(round.closes_at)}, your time"</dd>
      </div>
    </dl>
    <DeadlineForm round={round}/>
    <hr/>
    <EndingButtons round={round}/>
  </div>
}

view DeadlineForm(round: RoundSummary) {
  var draft = Draft.of(round.closes_at)

  <form
    class="row deadline-form"
    edits={edit @draft}
    key={round.year}
    on.submit={
      await Server.rounds.move_deadline(round.year, form, call_offs: round.call_offs)
      toasts.show("The deadline has been moved.", kind: :success)
    }
  >
    <label>"New deadline" <input type="datetime-local" value={edit @draft} required/></label>
    <button>"Move the deadline"</button>
  </form>
}

const closing_warning = "Entries freeze and the results are published at once. Job types with fewer than five entries stay unpublished. The round can't be reopened, and its year can't be run again."

pub const calling_off_warning = "Any entries will be deleted for good, and nothing will be published. You can then open this year again."

view EndingButtons(round: RoundSummary) {
  live decision = calls.deciding_on(round)

  fn close() {
    if await dialog.confirm(
      "Close the {round.year} round?",
      detail: closing_warning,
      accept: "Close and publish",
      is_destructive: true,
    ) {
      await Server.rounds.close(@decision.seen)
    }
  }

  fn call_off() {
    if await dialog.confirm(
      "Call off the {round.year} round?",
      detail: calling_off_warning,
      accept: "Call it off",
      is_destructive: true,
    ) {
      await Server.rounds.call_off(@decision.seen)
    }
  }

  <div class="row">
    <button class="primary" on.click={await close()}>"Close now"</button>
    <button class="ghost" on.click={await call_off()}>"Call off"</button>
  </div>
}
