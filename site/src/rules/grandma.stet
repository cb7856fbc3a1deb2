// How Grandma minds the garden. She has only the player's own moves to do it with.
import ./game { Game }
import ./garden { Garden }
import ./outline { patch_count }

pub const longest_stay = 7

// She waters the turnip if its soil reads less than this.
const wet_enough = 80

// Passes up to a week. The player sees none of those mornings but the first, so she goes home
// before any night that would open a crack which that one didn't foretell.
pub fn mind_garden(edit game: Game) {
  shown = game.garden()
  for _ in 0..longest_stay {
    if not game.is_growing() { return }
    tended = after_watering(game)
    if has_new_split(tended.garden(), shown) { return }
    game = tended
    game.pass_day()
  }
}

// The game refuses a chore that there's no time for, so with one left the sister gets it.
fn after_watering(take game: Game) -> Game {
  garden = game.garden()
  if garden.sister.is_thirsty(garden.sky()) { game.do_chore(:water_sister) }
  if garden.bed.wetness(garden.sky()) < wet_enough { game.do_chore(:water) }
  game
}

fn has_new_split(garden: Garden, shown: Garden) -> Bool {
  for place in 0..patch_count {
    if garden.will_split(place) and not shown.will_split(place) { return true }
  }

  false
}
