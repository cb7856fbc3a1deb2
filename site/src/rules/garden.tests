// A seedling with twelve equal leaves, under the same sky all summer.
fn even_garden(sky: Sky, bed: Bed = Bed {}) -> Garden {
  Garden {
    ..Garden(Seed {}, 1),
    weather: List.filled(summer_days, sky),
    leaves: List.filled(patch_count, Leaf { size: 100, vigor: 100 }),
    bed,
  }
}

test "the turnip swells where its leaves send sugar, and nowhere else" {
  leaves =
    List.filled_by(patch_count, at => Leaf { size: if at == 3 { 100 } else { 0 }, vigor: 120 })
  garden = Garden { ..even_garden(:cloudy), leaves }.after_day()

  // The leaf makes 204 of sugar, which is shared as 34, 136 and 34, and swells at 85%.
  grown = garden.patches.map(patch => patch.flesh - seedling_radius)
  expect grown == [0, 0, 28, 115, 28, 0, 0, 0, 0, 0, 0, 0]
}

test "the side that faces the sun swells faster, and its bare skin stiffens faster" {
  garden = even_garden(:morning_sun).after_day()
  expect garden.patches[1].flesh > garden.patches[10].flesh
  expect [1, 4, 10].map(place => garden.patches[place].stretch) == [956, 1000, 978]
}

test "a downpour splits a turnip after a drought, but not one that was kept moist" {
  var dry = even_garden(:morning_sun)
  var moist = even_garden(:cloudy)
  for _ in 0..10 {
    dry = dry.after_day()
    moist = Garden { ..moist, bed: Bed { moisture: 80, usual: 80 } }.after_day()
  }

  expect dry.cracks() == 0
  storms = List.filled(summer_days, Sky.downpour)
  expect Garden { ..dry, weather: storms }.after_day().cracks() >= 3
  expect Garden { ..moist, weather: storms }.after_day().cracks() == 0
}

test "a crack costs a quarter of that patch's weight, and half of its growth" {
  var whole = Patch(1600)
  for _ in 0..17 { whole = whole.after_day(500, 1600) }
  var split = Patch(400)
  for _ in 0..17 { split = split.after_day(500, 400) }
  sound = Garden { ..even_garden(:cloudy), day: 17, patches: List.filled(patch_count, whole) }
  cracked = Garden { ..sound, patches: List.filled(patch_count, split) }
  expect (sound.kilos(), cracked.kilos()) == (480, 360)
  expect (sound.growth(0), cracked.growth(0)) == (144, 72)
}
