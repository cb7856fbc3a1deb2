import ./chore { Chore }
import ../helpers/gardeners { idle_until, like_vera_until }
import ../helpers/plots { Plot, plain_summer }

fn minded(take game: Game, chores: [Chore] = []) -> Game {
  for chore in chores { game.do_chore(chore) }
  mind_garden(edit game)
  game
}

// Each list has the chores of one day.
fn by_hand(take game: Game, days: [List<Chore>]) -> Game {
  for chores in days {
    for chore in chores { game.do_chore(chore) }
    game.pass_day()
  }

  game
}

// The day, the kilos and the soil's water, as the page gives them.
fn figures(game: Game) -> (Int, Int, Int) {
  garden = game.garden()
  (garden.day + 1, garden.kilos(), garden.bed.wetness(garden.sky()))
}

test "her first week is the same as five waterings by hand, and one of the sister" {
  game = minded(plain_summer())
  expect figures(game) == (8, 10, 94)
  expect game == by_hand(plain_summer(), [
    [:water],
    [:water],
    [],
    [:water],
    [:water_sister, :water],
    [:water],
    [],
  ])
}

test "chores that are already done stand, and count toward the two" {
  shaded = minded(plain_summer(), chores: [:shade(:left), :shade(:right)])
  expect figures(shaded) == (8, 6, 97)
  expect shaded.garden().bed.left.is_shaded and shaded.garden().bed.right.is_shaded
  expect figures(minded(plain_summer(), chores: [:water])) == (8, 11, 94)
}

test "with one chore left, the sister comes first" {
  var game = idle_until(5)
  expect figures(game).2 == 43
  expect figures(minded(game, chores: [:shade(:right)])) == (12, 17, 84)
  game.do_chore(:shade(:right))
  expect after_watering(game).chores == [:shade(:right), :water_sister]
}

test "she waters the sister below 40% and the turnip below 80%, counting today's rain" {
  dry = Plot { moisture: 79, sister_moisture: 39 }.game()
  expect after_watering(dry).chores == [:water_sister, :water]
  wet = each(
    Plot { moisture: 80, sister_moisture: 40 },
    Plot { moisture: 64, sister_moisture: 24, skies: ["shower"] },
  )

  expect after_watering(wet.game()).chores.is_empty()
}

test "she stays until the summer's end, and doesn't fetch the rope" {
  (day, kilos) = each((40, 222), (42, 218))
  game = minded(idle_until(day))
  expect game.garden().is_over() and game.rope is none
  expect (game.garden().kilos(), game.garden().cracks()) == (kilos, 6)
  expect minded(game) == game
}

test "she does nothing once the rope is tied" {
  var game = idle_until(10)
  game.begin_harvest()
  expect minded(game) == game
}

test "she keeps Vera's turnip whole from day 33 to day 40" {
  garden = minded(like_vera_until(33)).garden()
  expect (garden.day + 1, garden.kilos(), garden.cracks()) == (40, 318, 0)
}

test "she hands back the morning of a split that nobody has seen, with both its chores" {
  start = Plot { skies: ["cloudy", "downpour"], stretches: [(1, 520)], sister_moisture: 0 }.game()
  game = minded(start)
  expect game == by_hand(start, [[:water_sister, :water]])
  expect game.garden().will_split(1) and game.garden().cracks() == 0
}

test "she doesn't stay if her own watering would split a patch that isn't in danger now" {
  start = Plot { stretches: each([(7, 450)], [(1, 400), (7, 450)]), sister_moisture: 0 }.game()
  expect minded(start) == start
}

test "she lets a patch split on her first night if it was shown splitting, and stays on" {
  garden = minded(Plot { stretches: [(1, 400)] }.game()).garden()
  expect garden.day == 27 and garden.cracks() == 1 and garden.patches[1].is_cracked
}

// Her instructions, word for word. A day is taken back if it turns out to crack a patch unforetold.
fn as_instructed(start: Game) -> Game {
  var game = copy start
  while game.garden().day < min(start.garden().day + 7, 42) {
    morning = copy game
    (garden, sky) = (morning.garden(), morning.garden().sky())
    var list = List<Chore>()
    if garden.sister.moisture + sky.rain < 40 { list.push(:water_sister) }
    if garden.bed.moisture + sky.rain < 80 { list.push(:water) }
    list.truncate(2 - game.chores.size)
    game = by_hand(game, [list])
    for place, patch in game.garden().patches {
      is_known =
        start.garden().patches[place].is_cracked or start.garden().strain_tonight(place) > 100
      if patch.is_cracked and not is_known { return morning }
    }
  }

  game
}

test "on any morning of any summer, she leaves what following her instructions by hand would" (
  luck: u32,
  mornings: List<List<Chore>>,
) {
  var game = Game(luck)
  for day in 0..42 {
    for chore in mornings.get(day % max(mornings.size, 1)) else [] { game.do_chore(chore) }
    expect minded(game) == as_instructed(game)
    game.pass_day()
  }
}
