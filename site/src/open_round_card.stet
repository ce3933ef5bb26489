// What an organizer can do with the round that's open.
import editing { Draft }
import locale
import widgets/toasts
import ../../src/rounds
import ../../src/which_round { RoundSummary }
import ./round_ending { OpenRoundButtons }
import ./wording

pub view OpenRoundCard(round: RoundSummary, turnout: Int) {
  <div class="card stack">
    <div class="row">
      <h2>"The {round.year} round"</h2><span class="status success">"Open"</span>
    </div>
    <dl class="stats">
      <div>
        <dt>"Entries so far"</dt><dd>{wording.turnout(turnout)}</dd><dd>"Counted in fives"</dd>
      </div>
      <div>
        <dt>"Closes"</dt>
        <dd>{locale.moment_date(round.closes_at)}</dd>
        <dd>"At {locale.moment_time(round.closes_at)}, your time"</dd>
      </div>
    </dl>
    <DeadlineForm round={round}/>
    <hr/>
    <OpenRoundButtons round={round}/>
  </div>
}

view DeadlineForm(round: RoundSummary) {
  var draft = Draft.of(round.closes_at)

  <form
    class="row deadline-form"
    edits={edit @draft}
    key={round.year}
    on.submit={
      await Server.rounds.move_deadline(round.year, form, call_offs: round.call_offs)
      toasts.show("The deadline has been moved.", kind: :success)
    }
  >
    <label>"New deadline" <input type="datetime-local" value={edit @draft} required/></label>
    <button>"Move the deadline"</button>
  </form>
}
