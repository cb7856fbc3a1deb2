test "she ripens while she has water, and waits while she hasn't" {
  expect Sister { moisture: 40 }.after_day(:cloudy) == Sister { moisture: 32, ripeness: 2 }
  expect Sister { moisture: 39 }.after_day(:cloudy) == Sister { moisture: 31, ripeness: 0 }
  expect Sister { moisture: 0 }.after_day(:downpour).ripeness == 2
}

test "each pod adds a grade to the chosen virtue, up to the top" {
  parent = Seed { vigor: 2, suppleness: 8 }
  expect offspring(parent, 3, :vigor) == Seed { vigor: 5, suppleness: 8 }
  expect offspring(parent, 3, :suppleness) == Seed { vigor: 2, suppleness: 9 }
  expect offspring(parent, 0, :vigor) == parent
}
