import ./helpers { in_a_row }

test "each level's target can be reached, with cuts that are on the knife's marks" {
  level = each(Level.all)
  division = level.answer()
  expect division.score() == level.target()
  crumbs_a_mark = division.grain / level.marks
  expect division.pieces.all(piece => piece.crumbs % crumbs_a_mark == 0)
}

test "filling one plate after another leaves a sliver, and wins third prize" {
  level = each(Level.all)
  expect in_a_row(level).score() == level.sliver()
  expect level.prize_for(level.sliver()) == :third
}

test "anything above a sliver wins second prize, and only the target wins first" {
  expect Level.village_raffle.prize_for(Fraction(1, 42)) == :third
  expect Level.village_raffle.prize_for(Fraction(1, 6)) == :second
  expect Level.village_raffle.prize_for(Fraction(4, 17)) == :second
  expect Level.village_raffle.prize_for(Fraction(5, 21)) == :first
}

test "in every raffle, the prizes change just above a sliver and just at the target" {
  level = each(Level.all)
  expect level.prize_for(Fraction(999, 1000 * level.winners)) == :third
  expect level.prize_for(Fraction { top: 3, bottom: 3 * level.winners }) == :third
  expect level.prize_for(Fraction(1001, 1000 * level.winners)) == :second
  expect level.prize_for(Fraction(1000 * level.top - 1, 1000 * level.bottom)) == :second
  expect level.prize_for(Fraction { top: 3 * level.top, bottom: 3 * level.bottom }) == :first
}

test "no sharing beats a level's target" {
  level = each(Level.all)

  // Three larger pieces would be more than a share, so the search gives each winner one or two.
  expect 3 * level.top * level.winners >= level.cakes * level.bottom
  expect not can_beat(level, level.target())
}

test "the search does find a sharing that beats a shade less" {
  // The other two levels' answers give someone three pieces.
  level = each(Level.all.filter(level => level is not (:village_raffle | :barn_dance)))
  expect can_beat(level, Fraction(level.top * 1000 - 1, level.bottom * 1000))
}

// This search shares no code with the page. A winner is a set of cakes, with a bit for each.
data Search { cakes: Int, winners: Int, target: Fraction, chosen: List<Int> = [] }

fn can_beat(level: Level, target: Fraction) -> Bool {
  var search = Search { cakes: level.cakes, winners: level.winners, target }
  search.can_finish(0, 0, 0)
}

// Adds winners who share `cake` with `partner` or a later cake, and then goes on to the next cake.
// The cakes after `newest` haven't been touched and are all alike, so only the first is tried.
fn Search.can_finish(edit self, cake: Int, partner: Int, newest: Int) -> Bool {
  if cake == @cakes { return @chosen.size == @winners }
  if @leaves_room(cake) and @can_finish(cake + 1, cake + 1, max(newest, cake + 1)) { return true }
  if @chosen.size == @winners or not @can_cut_again(cake) { return false }
  for other in partner..min(newest + 2, @cakes) {
    if not @can_cut_again(other) { continue }
    @chosen.push((1 << cake) | (1 << other))
    if @can_finish(cake, other, max(newest, other)) { return true }
    _ = @chosen.pop()
  }

  false
}

fn Search.can_cut_again(self, cake: Int) -> Bool {
  (@chosen.count(winner => (winner >> cake) & 1 == 1) + 1) * @target.top < @target.bottom
}

// Whoever shares some of the finished cakes must have room for them, and for their other pieces.
fn Search.leaves_room(self, last: Int) -> Bool {
  for group in (1 << last)..(2 << last) {
    sharers = @chosen.count(winner => winner & group != 0)
    others = @chosen.count(winner => winner & group != 0 and winner & ~group != 0)
    room = sharers * @cakes - group.count_ones() * @winners
    if room < 0 or (others > 0 and room * @target.bottom <= others * @target.top * @winners) {
      return false
    }
  }

  true
}
