// A shower of sprinkles for a first prize. It falls once, when it appears.
import random
import ./village { Icing }

data Sprinkle { left: Int, delay_ms: Int, spin: Int, icing: Icing }

const shower = scatter(90)

fn scatter(count: Int) -> List<Sprinkle> {
  var rng = random.new(7)
  List.filled_by(count, at => Sprinkle {
    left: rng.below(100),
    delay_ms: rng.below(1100),
    spin: rng.below(1440) - 720,
    icing: Icing.all[at % Icing.all.size],
  })
}

pub view Sprinkles() {
  <div class="sprinkles" aria-hidden="true">
    for at, sprinkle in shower key at {
      <i
        style.left="{sprinkle.left}%"
        style.animation-delay="{sprinkle.delay_ms}ms"
        style.--spin="{sprinkle.spin}deg"
        style.background-color={sprinkle.icing.berry}
      ></i>
    }
  </div>
}
