test "the same storm is a far worse soaking after a drought" {
  parched = Bed { moisture: 10, usual: 10 }
  damp = Bed { moisture: 80, usual: 80 }
  expect parched.soaking(:downpour) == 40 and damp.soaking(:downpour) == 5
  expect parched.swelling_percent(:downpour) > damp.swelling_percent(:downpour)
  expect parched.soaking(:cloudy) == 0
}

test "sun stiffens only bare skin, and most on the side that faces it" {
  bed = Bed {}
  expect bed.weathering(:morning_sun, 1) == -44 and bed.weathering(:morning_sun, 10) == -22
  expect bed.weathering(:evening_sun, 1) == -22 and bed.weathering(:evening_sun, 10) == -44
  expect bed.weathering(:scorcher, 3) == 25 and bed.weathering(:cloudy, 1) == 25
}

test "drought stiffens skin even underground" {
  expect Bed { moisture: 10 }.weathering(:cloudy, 5) == -60
}

test "shade saves the skin on its own side, and costs light" {
  bed = Bed { left: Shelter { is_shaded: true } }
  expect bed.weathering(:scorcher, 0) == 25 and bed.weathering(:scorcher, 11) == -66
  expect bed.light_percent(:scorcher, :left) == 70 and bed.light_percent(:scorcher, :right) == 121
  expect bed.after_day(:scorcher).moisture > Bed {}.after_day(:scorcher).moisture
}

test "heaps bury the cheek and then the shoulder, and a downpour washes one away" {
  bed = Bed { left: Shelter { heap: 2 }, right: Shelter { heap: 1 } }
  expect [0, 1, 2, 9, 10, 11].filter(place => bed.is_buried(place)) == [1, 2, 9]
  washed = bed.after_day(:downpour)
  expect washed.left.heap == 1 and washed.right.heap == 0
  expect bed.after_day(:shower).left.heap == 2
}
