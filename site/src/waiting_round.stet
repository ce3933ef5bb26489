// What an organizer can do with a round whose deadline passed while the server was stopped.
import calls { Seen }
import locale
import widgets/dialog
import ../../src/rounds
import ../../src/which_round { RoundSummary }
import ./open_round_card { calling_off_warning }
import ./wording

pub data Question { round: RoundSummary, publishes: Bool }

pub view WaitingRoundCard(round: RoundSummary, on.ask: Question) {
  <div class="card stack">
    <div class="row">
      <h2>"The {round.year} round"</h2><span class="status warning">"Waiting"</span>
    </div>
    <p>{wording.waiting(round.year)}</p>
    <p class="alert warning">{wording.restore_advice}</p>
    <p class="muted">
      "The server was started after the deadline, which was {locale.date_time(round.closes_at)}. The entries are frozen, and nothing has been published."
    </p>
    <div class="row">
      <button on.click={on.ask(Question { round, publishes: true })}>"Publish"</button>
      <button on.click={on.ask(Question { round, publishes: false })}>"Call off"</button>
    </div>
  </div>
}

// `dialog.confirm` would drop its question along with the card, if another organizer decided
// meanwhile. This one stays, so that its answer is explained.
pub view WaitingRoundDialog(question: Question, on.close) {
  live verb: Text = if question.publishes { "Publish" } else { "Call off" }

  fn accept() {
    // allow(unchecked-edit): A question has the round as it was when they pressed the button.
    (seen, publishes) = (Seen.of(question.round), question.publishes)
    on.close()
    if publishes { await Server.rounds.close(seen) } else { await Server.rounds.call_off(seen) }
  }

  <dialog.AlertDialog aria-labelledby="question" on.close={on.close()}>
    <hgroup>
      <h2 id="question">"{@verb} the {question.round.year} round?"</h2>
      if question.publishes {
        <p>
          "The results are published at once, and that can't be undone. {wording.restore_advice}"
        </p>
      } else {
        <p>{calling_off_warning}</p>
      }
    </hgroup>
    <footer>
      <button autofocus on.click={on.close()}>"Cancel"</button>
      <button class="danger" on.click={await accept()}>
        if question.publishes { "Publish it" } else { "Call it off" }
      </button>
    </footer>
  </dialog.AlertDialog>
}
