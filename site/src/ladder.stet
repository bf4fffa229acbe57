// The row of raffles to choose from, with the prizes that have been won in them.
import widgets/tabs
import ./levels { Level }
import ./play
import ./ranking { had_help }
import ./rosette { Rosette }

pub view Ladder() {
  <tabs.Tabs
    id="raffles"
    class="ladder"
    aria-label="Raffles, from easiest to hardest"
    items={Level.all}
    selected={play.level}
    on.select={play.open(value)}
  >
    view label(level) {
      <span class="numbers"><b>{level.cakes}</b><small>" for "</small><b>{level.winners}</b></span>
      if play.progress.prize(level) is some(prize) {
        is_helped = had_help(play.progress.best(level))
        <Rosette prize={prize} is_helped={is_helped} width="20"/>
        <span class="sr-only">", {prize.title}{if is_helped { " with help" } else { "" }}"</span>
      }
    }
  </tabs.Tabs>
}
