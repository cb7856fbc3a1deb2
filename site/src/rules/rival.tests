import ./game { Game }
import ../helpers/gardeners { follow_list }
import ../helpers/plots { Plot, plain_summer }

fn figures(rival: Rival, days: Day, earlier_years: Size = 0) -> (Int, Int) {
  garden = rival.grow(plain_summer().garden().resown(rival_seed(earlier_years)), days).garden
  (garden.kilos(), garden.cracks())
}

test "the rivals' kilos and cracks in the plain summer" {
  expect Rival.all.map(rival => figures(rival, 0)) == [(1, 0), (1, 0), (1, 0)]
  expect Rival.all.map(rival => figures(rival, 28)) == [(180, 5), (139, 0), (253, 0)]
  expect Rival.all.map(rival => figures(rival, 42)) == [(437, 6), (393, 0), (671, 0)]
  expect figures(:ivan, 42, earlier_years: each(9, 11)) == (1410, 5)
}

fn morning_in(plot: Plot, rival: Rival) -> List<Chore> {
  var garden = plot.game().garden()
  rival.work(edit garden)
}

test "the Colonel thins the leftmost of the worst whole patches, and only above 100%" {
  tied = Plot { stretches: [(1, 420), (4, 400), (9, 400)] }
  expect morning_in(tied, :colonel) == [:thin(4), :thin(9)]
  expect morning_in(Plot { stretches: [(4, 443)] }, :colonel)[0] == :thin(4)
  expect morning_in(Plot { stretches: [(4, 444)] }, :colonel) == [:heap(:left), :heap(:left)]
  expect morning_in(Plot { stretches: [(4, 350)], cracked: [4] }, :colonel) == [:water, :water]
}

test "the Colonel heaps if the worst patch's leaf is gone, and doesn't thin another" {
  plot = Plot { stretches: [(4, 350), (9, 440)], lag: 340, leaves: [(4, 0), (9, 30)] }
  expect morning_in(plot, :colonel) == [:heap(:left), :heap(:left)]
}

test "a player who follows a rival's list does the same chores, and grows the same turnip" (
  rival: Rival,
  luck: u32,
) {
  var game = Game(luck)
  allotment = rival.grow(game.garden(), 42)
  for chores in allotment.diary {
    for _ in 0..2 { follow_list(rival, edit game) }
    expect game.chores == chores
    game.pass_day()
  }

  expect game.garden().is_over() and game.garden() == allotment.garden
}

test "a garden that's resown is as it would have begun, whatever has been done to it" (
  seed: Seed,
  luck: u32,
  chores: List<Chore>,
) {
  var garden = Garden(Seed { vigor: 4 }, luck)
  for chore in chores {
    if not garden.is_over() { garden = garden.after_day() }
    garden.apply(chore)
  }

  expect garden.resown(seed) == Garden(seed, luck)
}
