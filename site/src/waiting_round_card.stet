// What an organizer can do with a round whose deadline passed while the server was stopped.
import locale
import ../../share/waiting
import ../../src/which_round { RoundSummary }
import ./round_ending { Question, WaitingRoundButtons }
import ./wording

pub view WaitingRoundCard(round: RoundSummary, on.ask: Question) {
  <div class="card stack">
    <div class="row">
      <h2>"The {round.year} round"</h2><span class="status warning">"Waiting"</span>
    </div>
    <p>{waiting.message(round.year)}</p>
    <p class="alert warning">{wording.restore_advice}</p>
    <p class="muted">
      "The server was started after the deadline, which was {locale.date_time(round.closes_at)}. The entries are frozen, and nothing has been published."
    </p>
    <WaitingRoundButtons round={round} on.ask={on.ask(value)}/>
  </div>
}
