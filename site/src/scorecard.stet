// The score, and the prizes that it wins.
import ./levels { Level, Prize }
import ./play
import ./ranking { had_help, score_of }
import ./rosette { Rosette }

pub view Scorecard() {
  <section class="scorecard" class.scored={play.score is not none} aria-label="Score">
    <div class="figure">
      <div>
        <h3>"Smallest piece"</h3>
        <p class="verdict">
          if play.prize is some(prize) {
            "Fair shares. {prize.title}!"
          } else {
            "No score until shares are equal"
          }
        </p>
        if play.division.is_helped { <p class="had-help">"This table has had help."</p> }
      </div>
      <b class="smallest">{play.smallest?.text() else "–"}</b>
    </div>
    <ol class="prizes">
      for prize in Prize.all {
        is_won = play.prize is some(won) and Int(won) >= Int(prize)
        <li class.reached={is_won}>
          <Rosette prize={prize} is_won={is_won} is_helped={play.division.is_helped} width="40"/>
          <span class="sr-only">"{prize.title}: "</span>
          <span>{what_wins(play.level, prize)}</span>
        </li>
      }
    </ol>
    <BestSoFar/>
  </section>
}

view BestSoFar() {
  <p class="best">
    if score_of(play.best) is some(best) {
      <span>
        "Your best: "
        <b>{best.text()}</b>
        if had_help(play.best) { " with help" }
      </span>
      if play.score != best {
        <button class="link" on.click={play.restore_best()}>"Bring it back"</button>
      }
    } else {
      <span>"Your best: none yet"</span>
    }
  </p>
}

fn what_wins(level: Level, prize: Prize) -> Text {
  match prize {
    :third => "Equal shares"
    :second => "Above {level.sliver().text()}"
    :first => "Reach {level.target().text()}"
  }
}
