// Moves the wedges that are drawn toward where they belong. Only their places lag behind the game,
// and never which wedges there are or what their labels say.
import ./geometry { Point, Sector }
import ./layout { Layout }
import ./scene { Wedge }

// Takes each of `shown` this part of the way to its place in `wanted`, from 0 to 1.
pub fn follow(shown: [Wedge], wanted: [Wedge], layout: Layout, part: F64) -> List<Wedge> {
  wanted.map(wedge => {
    from = shown.first_where(other => other.id() == wedge.id())?.sector
      else origin(wedge, shown, wanted, layout)
    Wedge { ..wedge, sector: between(from, wedge.sector, part) }
  })
}

// A new piece takes over from the wedge of its cake that has just gone, or else leaves the stand.
fn origin(wedge: Wedge, shown: [Wedge], wanted: [Wedge], layout: Layout) -> Sector {
  stand = layout.cakes[wedge.cake]
  if wedge.part is :rest { return Sector { center: stand, start: 1.0, sweep: 0.0 } }
  gone = shown.first_where(other => {
    other.cake == wedge.cake
      and other.part is not :rest
      and not wanted.any(kept => kept.id() == other.id())
  })

  gone?.sector else Sector { ..wedge.sector, center: stand }
}

fn between(from: Sector, to: Sector, part: F64) -> Sector {
  is_there = from.center.distance_to(to.center) < 0.2
    and (from.start - to.start).abs() + (from.sweep - to.sweep).abs() < 0.001
  if is_there or part >= 1.0 { return to }
  Sector {
    center: Point {
      x: mix(from.center.x, to.center.x, part),
      y: mix(from.center.y, to.center.y, part),
    },
    start: mix(from.start, to.start, part),
    sweep: mix(from.sweep, to.sweep, part),
  }
}

fn mix(from: F64, to: F64, part: F64) -> F64 { from + (to - from) * part }
