// How Grandma minds the garden. She has only the player's own moves to do it with.
import ./game { Game }
import ./garden { Garden }
import ./outline { Place }

pub const longest_stay = 7

// She waters the turnip if its soil reads less than this.
const wet_enough = 80

// What the player would have after following her instructions by hand for this many days.
spec fn by_hand(start: Game, days: Int) -> Game {
  if days <= 0 { return start }
  var game = by_hand(start, days - 1)
  morning = game.garden()
  if morning.sister.is_thirsty(morning.sky()) { game.do_chore(:water_sister) }
  if morning.bed.wetness(morning.sky()) < 80 { game.do_chore(:water) }
  game.pass_day()
  game
}

// Whether a game has just the cracks that an earlier garden had, or showed coming.
spec fn has_cracks_foretold(game: Game, shown: Garden) -> Bool {
  every place: Place {
    game.garden().patches[place].is_cracked
      == (shown.patches[place].is_cracked or shown.strain_tonight(place) > 100)
  }
}

// Passes up to a week. The player sees none of those mornings but the first, so she goes home
// before any night that would open a crack which that one didn't foretell.
pub fn mind_garden(edit game: Game) {
  spec first_day = (old game).garden().day
  claim first_day <= game.garden().day <= first_day + 7
  claim game == by_hand(old game, game.garden().day - first_day)
  claim game.rope == old game.rope and game.earlier_years == old game.earlier_years
  claim if not old game.is_growing() { game == old game }

  // No crack comes as a surprise, and nothing is left to undo.
  claim if game.garden().day > first_day {
    has_cracks_foretold(game, old game.garden()) and game.chores.is_empty()
  }

  // Nothing else sends her home early.
  claim if game.garden().day < first_day + 7 and game.is_growing() {
    not has_cracks_foretold(by_hand(game, 1), old game.garden())
  }

  shown = game.garden()
  for day in 0..longest_stay {
    invariant game == by_hand(old game, day) and game.garden().day == shown.day + day
    invariant game.rope == old game.rope and game.earlier_years == old game.earlier_years
    invariant day == 0
      or (old game.is_growing() and has_cracks_foretold(game, shown) and game.chores.is_empty())

    if not game.is_growing() { return }
    var tomorrow = after_watering(game)
    tomorrow.pass_day()
    if not is_foretold(tomorrow.garden(), shown) { return }
    game = tomorrow
  }
}

// The game refuses a chore that there's no time for, so with one left the sister gets it.
fn after_watering(take game: Game) -> Game {
  garden = game.garden()
  if garden.sister.is_thirsty(garden.sky()) { game.do_chore(:water_sister) }
  if garden.bed.wetness(garden.sky()) < wet_enough { game.do_chore(:water) }
  game
}

fn is_foretold(garden: Garden, shown: Garden) -> Bool {
  for place, patch in garden.patches {
    was_expected = shown.patches[place].is_cracked or shown.will_split(place)
    if patch.is_cracked != was_expected { return false }
  }

  true
}
