// The page's state: the raffle that's on the table.
import ./division { Division }
import ./game { Game }
import ./levels { Level }

pub var level = Level.village_raffle
pub var game = Game(Division(Level.village_raffle.raffle()))

pub live division = @game.division
pub live score = @division.score()
pub live prize = @score.map(size => @level.prize_for(size))

pub fn change(step: fn(edit Game)) { step(edit @game) }
