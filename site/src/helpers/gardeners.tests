// Games that have been played to some point, by a gardener who follows a plain routine.
import ./plots { plain_summer }
import ../rules/chore { Chore }
import ../rules/game { Game }
import ../rules/rival { Rival }

// The plain summer on the morning of this day, or of harvest day for 43, if no chore has been done.
pub fn idle_until(day: Int, years: List<(Int, Int, Int)> = []) -> Game {
  var game = plain_summer(years: years)
  for _ in 1..day { game.pass_day() }
  game
}

// The plain summer on the morning of this day, if each chore so far has been Vera's.
pub fn like_vera_until(day: Int) -> Game {
  var game = plain_summer()
  for _ in 1..day {
    for _ in 0..2 { follow_list(:vera, edit game) }
    game.pass_day()
  }

  game
}

// Plays the plain summer as the Colonel would, but waters up to this reading.
pub fn like_the_colonel(safe_reading: Int) -> Game {
  var game = plain_summer()
  while game.is_growing() {
    for _ in 0..2 { follow_list(:colonel, edit game, safe_reading: safe_reading) }
    game.pass_day()
  }

  game
}

// A rival's list, word for word, as the player would follow it.
pub fn follow_list(rival: Rival, edit game: Game, safe_reading: Int = 90) {
  garden = game.garden()
  whole = List.filled_by(12, at => at).filter(at => not garden.patches[at].is_cracked)
  var list = List<Chore>()
  if rival == :vera and not garden.bed.left.is_shaded { list.push(:shade(:left)) }
  if rival == :vera and not garden.bed.right.is_shaded { list.push(:shade(:right)) }
  if rival != :colonel { list.push(:water) }
  if rival == :colonel {
    highest = whole.map(at => garden.strain_tonight(at)).max() else 0
    if highest > 100 {
      list.push(:thin(whole.filter(at => garden.strain_tonight(at) == highest)[0]))
    }

    var trial = copy game
    trial.do_chore(:water)
    if not whole.any(at => trial.garden().strain_tonight(at) > safe_reading) { list.push(:water) }
    list.extend([:heap(:left), :heap(:right)])
  }

  if list.first_where(chore => game.can_do(chore)) is some(chore) { game.do_chore(chore) }
}

pub fn pulled_up(take game: Game) -> Game {
  game.begin_harvest()
  while game.harvest() is none { game.call_helper() }
  game
}
