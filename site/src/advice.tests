import json
import ./helpers { Plot }
import ./rules/game { Game }

fn said(plot: Plot, has_time: Bool = true) -> Text {
  advice_on(json.decode<Game>(plot.json()).garden(), has_time, [])
}

test "a coming split is named before anything else" {
  plot = Plot { stretches: [(1, 400), (8, 400)], skies: ["cloudy", "downpour"], sister_moisture: 0 }
  expect said(plot)
    .starts_with("Careful, the left shoulder and the right belly will split tonight! Thin")
  expect said(plot, has_time: false).ends_with("Undo a chore and try another, or let it go.")
}

test "a downpour is counted down" {
  expect said(Plot { skies: ["cloudy", "downpour"] }).starts_with("There's a downpour tomorrow.")
  expect said(Plot { skies: ["cloudy", "cloudy", "cloudy", "downpour"] }).contains("in 3 days")
}

test "each trouble has its hint" {
  expect said(Plot { moisture: 29 }).contains("parched")
  expect said(Plot { skies: ["evening_sun"], stretches: [(10, 700)] })
    .contains("the right shoulder to leather")
  expect said(Plot { sister_moisture: 20 }).contains("sister's thirsty")
  expect said(Plot { stretches: [(3, 500)] }).contains("it'll hold tonight")
  expect said(Plot {}).contains("room to spare")
  expect said(Plot { day: 42 }) == "That's the summer gone. Fetch the rope!"
}

test "if Grandma left early and no patch is in danger, he blames the water and doesn't urge more" {
  garden = json.decode<Game>(Plot {}.json()).garden()
  expect advice_on(garden, true, [], stay: 6)
    == "Grandma minded the garden for 6 days. Watering today would split the skin, so she left it to you."
  expect advice_on(garden, true, [], stay: 7)
    == "Grandma minded the garden for 7 days. {said(Plot {})}"
}
