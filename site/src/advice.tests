import test_tabs { open_tab }
import ./helpers/page { open_game, text_of, wait_out_warning }
import ./helpers/plots { Plot, plain_summer }
import ./rules/game { Game }

fn said(plot: Plot, has_time: Bool = true) -> Text {
  advice_on(plot.game().garden(), has_time, News {})
}

test "a coming split is named before anything else" {
  plot = Plot { stretches: [(1, 400), (8, 400)], skies: ["cloudy", "downpour"], sister_moisture: 0 }
  expect said(plot)
    .starts_with("Careful, the left shoulder and the right belly will split tonight! Thin")
  expect said(plot, has_time: false).ends_with("Undo a chore and try another, or let it go.")
}

test "a downpour is counted down" {
  expect said(Plot { skies: ["cloudy", "downpour"] }).starts_with("There's a downpour tomorrow.")
  expect said(Plot { skies: ["cloudy", "cloudy", "cloudy", "downpour"] }).contains("in 3 days")
}

test "each trouble has its hint" {
  expect said(Plot { moisture: 29 }).contains("parched")
  expect said(Plot { skies: ["evening_sun"], stretches: [(10, 700)] })
    .contains("the right shoulder to leather")
  expect said(Plot { sister_moisture: 20 }).contains("sister's thirsty")
  expect said(Plot { stretches: [(3, 500)] }).contains("it'll hold tonight")
  expect said(Plot {}).contains("room to spare")
  expect said(Plot { day: 42 }) == "That's the summer gone. Fetch the rope!"
}

test "if Grandma left early and no patch is in danger, he blames the water and doesn't urge more" {
  garden = Plot {}.game().garden()
  expect advice_on(garden, true, News { stay: stay_of(6) })
    == "Grandma minded the garden for 6 days. Watering today would split the skin, so she left it to you."
  expect advice_on(garden, true, News { stay: stay_of(7) })
    == "Grandma minded the garden for 7 days. {said(Plot {})}"
}

test "he never reports a crack and adds that the skin has room to spare" {
  garden = Plot { cracked: [1] }.game().garden()
  expect advice_on(garden, true, News {}) == "More water, more turnip."
  line = advice_on(garden, true, News { stay: each(Stay.not_asked, :whole_week), cracks: [1] })
  expect line.contains("Crack! There goes the left shoulder.")
    and not line.contains("room to spare")
}

test "on no morning of any summer does a cracked turnip's skin have room to spare" (
  luck: u32,
  waterings: [Bool; 42],
) {
  var game = Game(luck)
  for is_watered in waterings {
    if is_watered and game.can_do(:water) { game.do_chore(:water) }
    garden = game.garden()
    is_whole = not garden.patches.any(patch => patch.is_cracked)
    for stay in [Stay.not_asked, :refused, :cut_short(3), :whole_week] {
      // Last night's cracks may have been forgotten, so none is passed.
      line = advice_on(garden, true, News { stay })
      expect line.contains("room to spare")
        == (is_whole and line.contains("More water, more turnip."))
    }

    game.pass_day()
  }
}

test "with no chores done, the skin has room to spare until it cracks, and not after a reload"
    with test_tabs {
  set_time_limit(120s)
  tab = open_game(plain_summer())
  tab.set_frame_rate(2)
  for day in 1..29 {
    if day == 10 {
      expect text_of(tab, ".cracks, .speech span")
        == "The skin has room to spare. More water, more turnip. | 0"
    }

    if day == 17 {
      expect text_of(tab, ".cracks, .speech span") == "More water, more turnip. | 2"
    }

    wait_out_warning(tab)
    tab.press("n")
  }

  expect text_of(tab, ".date, .speech span")
    == "Day 29 of 42 | Crack! There goes the skin in 4 places. Hush. You can hear it growing."
  expect text_of(open_tab("/"), ".speech span") == "More water, more turnip."
  tab.reload()
  expect text_of(tab, ".speech span") == "More water, more turnip."
}
