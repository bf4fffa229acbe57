// Gives the hints one at a time, and then a picture of the answer. Looking at that picture
// leaves the table alone, so it scores nothing.
import widgets/dialog
import ./dishes { Plate }
import ./division { Division }
import ./hints { hints }
import ./labels
import ./layout
import ./levels { Level }
import ./room
import ./scene
import ./wedge_view { Sizes, Wedges }
import ./words

pub view HintDialog(level: Level, on.close) {
  var given = 1
  live answer = level.answer()
  live all = hints(@answer)

  <dialog.Dialog class="hints" aria-label="Hints" on.close={on.close()}>
    <h2>"How to reach {level.target().text()}"</h2>
    <ol aria-live="polite">
      for at, hint in @all key at {
        if at < @given { <li>{hint}</li> }
      }
    </ol>
    if @given > @all.size { <Answer answer={@answer}/> }
    <footer>
      if @given <= @all.size {
        <button on.click={@given += 1}>
          if @given < @all.size { "Another hint" } else { "Show the answer" }
        </button>
      }
      <button class="primary" autofocus on.click={on.close()}>"Back to the table"</button>
    </footer>
  </dialog.Dialog>
}

view Answer(answer: Division) {
  live places = layout.of_plates(answer.raffle, if answer.raffle.winners > 8 { 5 } else { 4 })
  live spoken = List.filled_by(answer.raffle.winners, plate => words.plate_label(answer, plate))
  live wedges = scene.wedges(answer, :empty, @places)
  live names = labels.names(answer, @places, room.lettering)

  <div class="cloth">
    <svg
      class="board answer"
      viewBox="0 0 {@places.width} {@places.height}"
      role="img"
      aria-label={@spoken.join(". ")}
    >
      for plate in 0..@places.plates.size {
        <Plate division={answer} layout={@places} plate={plate}/>
      }
      <Wedges wedges={@wedges}/>
      <Sizes wedges={@wedges} places={labels.place(@wedges, @names, room.lettering)}/>
    </svg>
  </div>
}
