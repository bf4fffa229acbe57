import ./division { Division }
import ./helpers { three_for_five }

test "a served wedge sets off from where it was held, turns, and comes to rest" {
  places = Layout(three_for_five, 5)
  var division = Division(three_for_five)
  division.serve(0, 0, 10)
  var shown = scene.wedges(division, :wedge(1, 5), places)
  held = shown.first_where(wedge => wedge.is_held)?.sector
  division.serve(1, 0, 5)
  wanted = scene.wedges(division, :empty, places)
  expect follow(shown, wanted, places, 0.0).last()?.sector == held
  expect follow(shown, wanted, places, 0.5).last()?.sector.start == 0.25
  for _ in 0..60 { shown = follow(shown, wanted, places, 0.15) }
  expect shown == wanted
}
