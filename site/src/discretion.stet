// Lets a member hide their own pay, as when they show a chart to their manager.
import icons { Icon }
import storage
import ../../src/results { PublishedRound }

// Of the areas that are each account's own, only this one outlasts a sign-out.
live choice = storage.slot("hides-own-pay", false, area: :unsent)

pub live is_pay_hidden = @choice.value

// Screens pass their rounds through this, so that not even a chart's scale depends on hidden pay.
pub fn screened(rounds: [PublishedRound]) -> List<PublishedRound> {
  if not @is_pay_hidden { return rounds }
  rounds.map(round => PublishedRound { ..round, own: none })
}

pub view HidePayButton() {
  live label: Text = if @is_pay_hidden { "Show my pay" } else { "Hide my pay" }

  <button class="ghost" aria-label={@label} on.click={@choice.set(not @is_pay_hidden)}>
    <Icon name={if @is_pay_hidden { icons.eye } else { icons.eye_off }}/>
    <span class="wide-only">{@label}</span>
  </button>
}
