import widgets/tabs
import widgets/tooltips
import ./board { Board }
import ./commands
import ./dock { Dock }
import ./ladder { Ladder }
import ./play
import ./scorecard { Scorecard }

view Page() {
  <div class="page" on.keydown={commands.press(event)}>
    <header class="masthead">
      <h1>"Nobody Gets a " <em>"Sliver"</em></h1>
      <Ladder/>
    </header>
    <main>
      <tabs.Panel id="raffles" class="raffle">
        <Brief/>
        <Board/>
        <Dock/>
        <Scorecard/>
      </tabs.Panel>
    </main>
    <tooltips.Tooltips/>
  </div>
}

view Brief() {
  live level = play.level

  <hgroup class="brief">
    <h2>{@level.title}</h2>
    <p>
      "Share " <b>"{@level.cakes} cakes"</b> " among " <b>"{@level.winners} winners"</b>
      ", {@level.cakes}/{@level.winners} each, and make the smallest piece as large as you can."
    </p>
  </hgroup>
}
