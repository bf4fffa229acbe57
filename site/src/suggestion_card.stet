// Shows what has been suggested, and how far it has been followed.
import icons { Icon }
import ./offer { Offer }
import ./play
import ./proposal { Proposal, why_withheld }

pub view SuggestButton() {
  <button id="suggest" class="suggest" disabled={not play.can_ask} on.click={play.ask()}>
    <Icon name={icons.arrow_left_right}/>
    "Suggest a change"
  </button>
}

pub view SuggestionCard() {
  live proposal =
    play.game.suggestion.map(suggestion => Proposal(play.level, suggestion, play.division))

  // In a narrow window, a list gives way to the knife.
  live is_compact = @proposal is some(it) and (it.steps.is_empty() or play.game.hand is not :empty)

  // A screen reader only announces what's added to a status that's already there.
  <div class={if @proposal is none { "sr-only" } else { "suggestion" }} class.compact={@is_compact}>
    <div class="proposal" role="status">
      if @proposal is some(proposal) {
        <p>{proposal.text}</p>
        if not proposal.steps.is_empty() {
          // allow(a11y): a long list scrolls, which the keys can only do if it takes the focus.
          <ul tabindex="0" aria-label="Changes">
            for step in proposal.steps {
              <li class.done={step.is_done}>
                if step.is_done {
                  <Icon name={icons.check}/><span class="sr-only">"Done: "</span>
                }
                {step.text}
              </li>
            }
          </ul>
        }
      }
    </div>
    if play.game.offer() is some(offer) { <Making offer={offer}/> }
    if @proposal is not none {
      <button class="dismiss ghost icon" aria-label="Dismiss the suggestion" on.click={dismiss()}>
        <Icon name={icons.x}/>
      </button>
    }
  </div>
}

// If the player's own moves would break the offer's promise, a note takes the button's place.
view Making(offer: Offer) {
  live can_make = play.game.can_make_the_change()

  if @can_make {
    <button class="make primary" on.click={make_the_change()}>"Make the change"</button>
  }
  <p class={if @can_make { "sr-only" } else { "make withheld" }} role="status">
    if not @can_make { {why_withheld(offer, play.division)} }
  </p>
}

// Both buttons go with the card, so the focus returns to the one that asked.
fn make_the_change() {
  play.change(game => game.make_the_change())
  Window.focus("suggest")
}

fn dismiss() {
  play.change(game => game.dismiss_suggestion())
  Window.focus("suggest")
}
