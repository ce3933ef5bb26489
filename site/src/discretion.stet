// Lets a member hide their own pay, as when they show a chart to their manager.
import icons { Icon }
import notices { Notice, Notices }
import storage
import ../../src/results { PublishedRound }

// Of the areas that are each account's own, only this one outlasts a sign-out.
live choice = storage.slot("hides-own-pay", false, area: :unsent)

pub live is_pay_hidden = @choice.value

// Screens pass their rounds through this, so that not even a chart's scale depends on hidden pay.
pub fn screened(rounds: [PublishedRound]) -> List<PublishedRound> {
  if not @is_pay_hidden { return rounds }
  rounds.map(round => PublishedRound { ..round, own: none })
}

pub view HidePayButton() {
  live label: Text = if @is_pay_hidden { "Show my pay" } else { "Hide my pay" }

  <button class="ghost" aria-label={@label} on.click={@choice.set(not @is_pay_hidden)}>
    <Icon name={if @is_pay_hidden { icons.eye } else { icons.eye_off }}/>
    <span class="wide-only">{@label}</span>
  </button>
}

// Stet's notices quote typing that's about to be lost, and don't say which form it came from. So
// while pay is hidden, this draws each such notice without its quote.
pub view DiscreetNotices(status: Bool = false) {
  if @is_pay_hidden {
    <Notices status={status} class.discreet-status={status} show={Unquoted}/>
  }
}

// Any notice that this leaves blank is drawn by Stet, as usual.
view Unquoted(notice: Notice) {
  // A question about a field has its quote only in its text.
  live is_question = notice.choices.any(it => it.choice is :use_theirs)

  if @is_question or not notice.quote.is_empty() {
    <div class="card row spread">
      <span>
        if @is_question {
          "{notice.label} changed while you were editing."
        } else {
          "What you had typed may not have been saved."
        }
      </span>
      <notices.Buttons notice={notice}/>
    </div>
  }
}
