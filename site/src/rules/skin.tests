test "skin holds exactly as much as it can stretch" {
  patch = Patch(900)
  expect patch.strain_after(900) == 100 and not patch.after_day(900, 900).is_cracked
  expect patch.strain_after(901) == 101 and patch.after_day(901, 900).is_cracked
}

test "skin closes a third of the gap overnight, and the rest carries over" {
  patch = Patch(900).after_day(600, 900)
  expect patch.flesh - patch.skin == 400
  expect patch.strain_after(0) == 45
  expect not patch.after_day(500, 900).is_cracked
  expect patch.after_day(501, 900).is_cracked
}

test "stiff skin splits under growth that supple skin takes" {
  expect Patch(400).after_day(500, 400).is_cracked
  expect not Patch(1000).after_day(500, 1000).is_cracked
}

test "taut skin that stiffens is at its limit, but whole" {
  patch = Patch(1000).after_day(1000, stiffest)
  expect patch.strain_after(0) == 100 and not patch.is_cracked
}

test "a crack never closes" {
  expect Patch(400).after_day(500, 400).after_day(0, supplest).is_cracked
}
