fn pulled(weight: u16, grip: u16) -> Rope {
  var rope = Rope(max(weight, 1), grip)
  while not rope.is_out() { rope.call_helper() }
  rope
}

test "a pull that exactly meets the weight and grip is enough, so the mouse can tip it" {
  expect pulled(200, 65).line().last() == :cat
  expect pulled(200, 66).line().last() == :mouse
  expect pulled(200, 70).line() == [:grandpa, :grandma, :masha, :dog, :cat, :mouse]
  expect pulled(200, 71).line().last() == :uncle
}

test "cousins keep coming once the household has run out" {
  // The fourteen of the household pull 1,200 between them.
  rope = pulled(1500, 301)
  expect rope.helpers == 18 and rope.pull() == 2000 and rope.line()[14..].all(who => who == :cousin)
}

test "nobody joins once it's out" {
  var rope = pulled(50, 10)
  rope.call_helper()
  expect rope.helpers == 1 and rope.pull() == 90
}
