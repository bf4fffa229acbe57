import icons { Icon }
import widgets/tabs
import widgets/tooltips
import ./board { Board }
import ./commands
import ./dock { Dock }
import ./help_dialog { HelpDialog }
import ./hint_dialog { HintDialog }
import ./ladder { Ladder }
import ./loss_notice { LossNotice }
import ./play
import ./scorecard { Scorecard }
import ./second_tap
import ./sprinkles { Sprinkles }

// Nothing else can overwrite the saved tables and bests.
claim never uses Storage.set except [play.change, play.open, play.save_what_was_missed]

view Page() {
  <div class="page" on.mount={second_tap.guard_controls()} on.keydown={commands.press(event)}>
    <header class="masthead">
      <h1>"Nobody Gets a " <em>"Sliver"</em></h1>
      <Ladder/>
      <Guidance/>
    </header>
    <main>
      <tabs.Panel id="raffles" class="raffle">
        <div class="opening"><LossNotice/><Brief/></div>
        <Board/>
        <Dock/>
        <Scorecard/>
      </tabs.Panel>
    </main>
    if play.prize is some(:first) { <Sprinkles/> }
    <tooltips.Tooltips/>
  </div>
}

view Guidance() {
  var shows_hints = false
  var shows_help = false

  <div class="guidance">
    <button class="ghost" aria-label="Hint" on.click={@shows_hints = true}>
      <Icon name={icons.lightbulb}/>
      <span>"Hint"</span>
    </button>
    <button
      class="ghost icon"
      aria-label="How to play"
      data-tip="How to play"
      on.click={@shows_help = true}
    >
      <Icon name={icons.circle_question_mark}/>
    </button>
  </div>
  if @shows_hints {
    <HintDialog level={play.level} on.close={@shows_hints = false}/>
  }
  if @shows_help { <HelpDialog on.close={@shows_help = false}/> }
}

view Brief() {
  live level = play.level

  <hgroup class="brief">
    <h2>{@level.title}</h2>
    <p>
      "Share " <b>"{@level.cakes} cakes"</b> " among " <b>"{@level.winners} winners"</b>
      ", {@level.cakes}/{@level.winners} each, and make the smallest piece as large as you can."
    </p>
  </hgroup>
}
