import random

test "every summer has storms, but none before the player has had a week to settle in" (luck: u32) {
  var rng = random.new(luck)
  days = draw_summer(edit rng)
  expect days.count(sky => sky == :downpour) >= 3
  expect not days[..7].has(:downpour)
}

test "a storm breaks a dry stretch" (luck: u32) {
  var rng = random.new(luck)
  days = draw_summer(edit rng)
  for day, sky in days {
    if sky == :downpour { expect days[day - 4..day].all(before => before.drying >= 10) }
  }
}
