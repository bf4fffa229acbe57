// The advice, the knife and the buttons that are always to hand.
import icons { Icon }
import ./coach
import ./play
import ./suggestion_card { SuggestButton, SuggestionCard }
import ./village
import ./words

pub view Dock() {
  live advice = coach.advice(play.level, play.game)

  <div class="dock">
    <p class="advice" role="status" data-tone={@advice.tone.name}>{@advice.text}</p>
    if play.game.held_cake() is some(cake) and play.game.held_size() is some(size) {
      <Knife cake={cake} size={size}/>
    } else if play.prize is some(prize) and play.level.next() is some(next) {
      <button class.primary={prize is :first} on.click={play.open(next)}>
        "Harder numbers: {next.cakes} cakes for {next.winners}"
        <Icon name={icons.arrow_right}/>
      </button>
    }
    <div class="asking"><Readout/><SuggestButton/></div>
    <SuggestionCard/>
    <Tools/>
  </div>
}

// In a narrow window the scorecard is out of sight, so this repeats its figure.
view Readout() {
  <p class="readout" class.scored={play.score is not none} aria-hidden="true">
    <span>"Smallest piece"</span>
    <b>{play.smallest?.text() else "–"}</b>
  </p>
}

view Knife(cake: Int, size: Int) {
  live stops = play.game.stops()
  live amount = words.amount(play.division, size)

  <div class="knife" role="group" aria-label="Knife" style.--icing={village.icing(cake).color}>
    <b class="amount">{@amount}</b>
    <button class="icon" aria-label="Smaller" on.click={play.change(game => game.nudge(-1))}>
      <Icon name={icons.minus}/>
    </button>
    <input
      type="range"
      aria-label="Size"
      aria-valuetext={@amount}
      min="0"
      max={@stops.size - 1}
      value={@stops.find(size) else 0}
      on.input={if @stops.get(value) is some(stop) { play.change(game => game.trim(stop)) }}
    />
    <button class="icon" aria-label="Larger" on.click={play.change(game => game.nudge(1))}>
      <Icon name={icons.plus}/>
    </button>
    <div class="choices">
      if play.game.hand is :piece(_, _) {
        <button class="small" disabled={play.game.fitting_size() is none} on.click={fit_to_share()}>
          "Fit the share"
        </button>
        <button
          class="small"
          disabled={not play.game.can_split()}
          on.click={play.change(game => game.split())}
        >
          "Split it"
        </button>
      } else {
        <button
          class="small"
          on.click={play.change(game => game.trim(game.division.left_of(cake)))}
        >
          "All that’s left"
        </button>
      }
      <button class="small" on.click={play.change(game => game.put_back())}>"Put it back"</button>
    </div>
  </div>
}

fn fit_to_share() {
  if play.game.fitting_size() is some(size) { play.change(game => game.trim(size)) }
}

view Tools() {
  <div class="tools">
    <button
      class="adjust"
      class.primary={play.prize is not some(:first)}
      data-tip="Keep who shares each cake, and find the best sizes"
      disabled={play.division.pieces.is_empty()}
      on.click={play.change(game => game.adjust_cuts())}
    >
      <Icon name={icons.scale}/>
      "Adjust the cuts"
    </button>
    <button
      class="icon"
      aria-label="Undo"
      data-tip="Undo"
      disabled={not play.game.history.can_undo()}
      on.click={play.change(game => game.undo())}
    >
      <Icon name={icons.undo_2}/>
    </button>
    <button
      class="icon"
      aria-label="Redo"
      data-tip="Redo"
      disabled={not play.game.history.can_redo()}
      on.click={play.change(game => game.redo())}
    >
      <Icon name={icons.redo_2}/>
    </button>
    <button
      class="icon"
      aria-label="Start over"
      data-tip="Start over"
      disabled={play.division.pieces.is_empty()}
      on.click={play.change(game => game.start_over())}
    >
      <Icon name={icons.rotate_ccw}/>
    </button>
  </div>
}
