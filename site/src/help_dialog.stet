import widgets/dialog
import widgets/shortcuts
import ./commands

pub view HelpDialog(on.close) {
  <dialog.Dialog class="help" aria-label="How to play" on.close={on.close()}>
    // With the focus on its button, a small window would open at the end of the text.
    <h2 tabindex="-1" autofocus>"How to play"</h2>
    <p>
      "Every winner must get the same amount, with no cake left over. Your score is the size of the "
      "smallest piece. The cakes are identical under their icing."
    </p>
    <ol>
      <li>
        <b>"Cut. "</b>
        "Choose a spot on a cake. The wedge runs clockwise from the last cut to there."
      </li>
      <li>
        <b>"Serve. "</b>
        "Choose a plate, or drag the wedge onto it. Two wedges of one cake join into a single piece. "
        "Pick up any piece to trim it, split it, move it or put it back."
      </li>
      <li>
        <b>"Adjust. "</b>
        "Rough cuts will do. The page keeps your choice of who shares which cake, and finds the best "
        "sizes for it. That choice is the real puzzle."
      </li>
    </ol>
    <h3>"Suggestions"</h3>
    <p>
      "Once every cake and every plate has a piece served, "
      <b>"Suggest a change"</b>
      " shows how to do better than adjusting can. A winner may leave a cake, join one, pass a piece "
      "or trade one. If no single change helps, you get a list that works together."
    </p>
    <p>
      "Looking costs nothing, and you can follow it by hand. It stays while you do, with a tick "
      "beside each change that’s done, whatever the sizes. Once they’re all done, it goes."
    </p>
    <p>
      <b>"Make the change"</b>
      " does what’s left and adjusts the cuts, but marks the table as helped until it’s next empty. "
      "A best from that table says “with help”, until you match it or beat it without. The button "
      "is there only while it would give the promised score, and beat adjusting alone."
    </p>
    <h3>"By keyboard"</h3>
    <p>
      "Tab to a cake or a plate, and press Enter. The arrow keys then size what you’re holding."
    </p>
    <shortcuts.Sheet commands={commands.all}/>
    <p class="muted">"Mathematicians know this puzzle as the muffin problem."</p>
    <footer><button class="primary" on.click={on.close()}>"Back to the table"</button></footer>
  </dialog.Dialog>
}
