// How an organizer ends a round: they press a button, and then confirm. An open round's question
// goes with its card. A waiting round's has a dialog of its own, which stays if another organizer
// decides meanwhile, so that its answer is explained.
import calls { Seen }
import widgets/dialog
import ../../src/rounds
import ../../src/which_round { RoundSummary }
import ./wording

// An open round can be closed, a waiting one can be published, and either can be called off.
pub table Ending | verb: Str  | accept: Str {
  close          | "Close"    | "Close and publish"
  publish        | "Publish"  | "Publish it"
  call_off       | "Call off" | "Call it off"
}

fn Ending.title(self, round: RoundSummary) -> Text { "{@verb} the {round.year} round?" }

table Ending.warning(self) -> Text {
  :close    => "Entries freeze and the results are published at once. Job types with fewer than five entries stay unpublished. The round can't be reopened, and its year can't be run again."
  :publish  => "The results are published at once, and that can't be undone. {wording.restore_advice}"
  :call_off => "Any entries will be deleted for good, and nothing will be published. You can then open this year again."
}

fn Ending.send(self, seen: Seen<RoundSummary>) {
  match self {
    :close | :publish => await Server.rounds.close(seen)
    :call_off => await Server.rounds.call_off(seen)
  }
}

pub view OpenRoundButtons(round: RoundSummary) {
  live decision = calls.deciding_on(round)

  fn ask(ending: Ending) {
    if await dialog.confirm(
      ending.title(round),
      detail: ending.warning(),
      accept: ending.accept,
      is_destructive: true,
    ) {
      await ending.send(@decision.seen)
    }
  }

  <div class="row">
    <button class="primary" on.click={await ask(:close)}>"Close now"</button>
    <button class="ghost" on.click={await ask(:call_off)}>"Call off"</button>
  </div>
}

// `round` is as it was when they pressed the button.
pub data Question { round: RoundSummary, ending: Ending }

// The screen keeps the question, and draws a WaitingRoundDialog for it.
pub view WaitingRoundButtons(round: RoundSummary, on.ask: Question) {
  <div class="row">
    for ending in [Ending.publish, :call_off] key ending {
      <button on.click={on.ask(Question { round, ending })}>{ending.verb}</button>
    }
  </div>
}

pub view WaitingRoundDialog(question: Question, on.close) {
  fn accept() {
    // allow(unchecked-edit): The server refuses this if the round has changed since they pressed.
    (seen, ending) = (Seen.of(question.round), question.ending)
    on.close()
    await ending.send(seen)
  }

  <dialog.AlertDialog aria-labelledby="question" on.close={on.close()}>
    <hgroup>
      <h2 id="question">{question.ending.title(question.round)}</h2>
      <p>{question.ending.warning()}</p>
    </hgroup>
    <footer>
      <button autofocus on.click={on.close()}>"Cancel"</button>
      <button class="danger" on.click={await accept()}>{question.ending.accept}</button>
    </footer>
  </dialog.AlertDialog>
}
