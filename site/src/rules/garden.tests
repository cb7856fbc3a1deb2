// A seedling with twelve equal leaves, under the same sky all summer.
fn even_garden(sky: Sky, bed: Bed = Bed {}) -> Garden {
  Garden {
    ..Garden(Seed {}, 1),
    weather: List.filled(summer_days, sky),
    leaves: List.filled(patch_count, Leaf { size: 100, vigor: 100 }),
    bed,
  }
}

test "the turnip swells where its leaves send sugar, and nowhere else" {
  leaves =
    List.filled_by(patch_count, at => Leaf { size: if at == 3 { 100 } else { 0 }, vigor: 120 })
  garden = Garden { ..even_garden(:cloudy), leaves }.after_day()

  // The leaf makes 204 of sugar, which is shared as 34, 136 and 34, and swells at 85%.
  grown = garden.patches.map(patch => patch.flesh - seedling_radius)
  expect grown == [0, 0, 28, 115, 28, 0, 0, 0, 0, 0, 0, 0]
}

test "the side that faces the sun swells faster, and its bare skin stiffens faster" {
  garden = even_garden(:morning_sun).after_day()
  expect garden.patches[1].flesh > garden.patches[10].flesh
  expect [1, 4, 10].map(place => garden.patches[place].stretch) == [956, 1000, 978]
}

test "a downpour splits a turnip after a drought, but not one that was kept moist" {
  var dry = even_garden(:morning_sun)
  var moist = even_garden(:cloudy)
  for _ in 0..10 {
    dry = dry.after_day()
    moist = Garden { ..moist, bed: Bed { moisture: 80, usual: 80 } }.after_day()
  }

  expect dry.cracks() == 0
  storms = List.filled(summer_days, Sky.downpour)
  expect Garden { ..dry, weather: storms }.after_day().cracks() >= 3
  expect Garden { ..moist, weather: storms }.after_day().cracks() == 0
}

test "a crack costs half of that patch's weight and growth, and bleeds the rest" {
  var whole = Patch(1600)
  for _ in 0..17 { whole = whole.after_day(500, 1600) }
  var split = Patch(400)
  for _ in 0..17 { split = split.after_day(500, 400) }
  sound = Garden { ..even_garden(:cloudy), day: 17, patches: List.filled(patch_count, whole) }
  cracked = Garden { ..sound, patches: List.filled(patch_count, split) }
  expect (sound.kilos(), cracked.kilos()) == (480, 240)

  // Twelve cracks leave 129 of each patch's 170 of sugar, and half of that swells at 85%.
  expect (sound.growth(0), cracked.growth(0)) == (144, 54)
}

test "thinning a leaf eases its own patch most, and feeds the sister" {
  var garden = even_garden(:cloudy)
  garden.apply(:thin(3))
  expect [1, 2, 3, 4].map(place => garden.growth(place)) == [144, 119, 47, 119]
  expect garden.sister.ripeness == 1 and not garden.has_use_for(:thin(3))
  expect garden.after_day().leaves[3].size == 11
}

test "one can is gentle, but two at once are a soaking" {
  var garden = even_garden(:cloudy)
  garden.apply(:water)
  expect garden.bed.moisture == 70 and garden.bed.soaking(:cloudy) == 0
  garden.apply(:water)
  expect garden.bed.moisture == 85 and garden.bed.soaking(:cloudy) == 15
}

test "shade and soil go on the side that was asked for" {
  var garden = even_garden(:cloudy)
  garden.apply(:shade(:left))
  for _ in 0..2 { garden.apply(:heap(:right)) }
  expect garden.bed.left.is_shaded and not garden.bed.right.is_shaded
  expect (garden.bed.left.heap, garden.bed.right.heap) == (0, 2)
  expect garden.has_use_for(:heap(:left)) and not garden.has_use_for(:heap(:right))
  garden.apply(:shade(:left))
  expect not garden.bed.left.is_shaded
}

test "the grip is 20 kg, a fifth of the weight, and 20 kg for each heap on either side" {
  var patch = Patch(1600)
  for _ in 0..17 { patch = patch.after_day(500, 1600) }
  grips = [(0, 0), (1, 0), (0, 1), (1, 2), (2, 2)].map(((left, right)) => {
    bed = Bed { left: Shelter { heap: left }, right: Shelter { heap: right } }
    Garden {
      ..even_garden(:cloudy, bed: bed),
      day: 17,
      patches: List.filled(patch_count, patch),
    }.grip()
  })

  // The turnip weighs 480 kg.
  expect grips == [116, 136, 136, 176, 196]
}

test "a patch that lags behind its neighbors swells faster, and one that's ahead slower" {
  growths = [0, 900, 1000, 1100, 1500].map(grown => {
    patches = List.filled_by(
      patch_count,
      place => Patch(1600).after_day(if place == 3 { grown } else { 1000 }, 1600),
    )
    Garden { ..even_garden(:cloudy), day: 2, patches }.growth(3)
  })

  // Beside neighbors of 2,500, its appetite is 160%, 120%, 100%, 81% and 50%, for 170 of sugar at
  // 85%.
  expect growths == [231, 173, 144, 117, 72]
}
