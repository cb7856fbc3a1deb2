import test_tabs
import ../helpers/gardeners { idle_until }
import ../helpers/page { open_game, open_plot, text_of }
import ../helpers/plots { Plot }

with test_tabs

test "the panel gives this morning's place and the gap to the best rival, until day 37" {
  (day, said) = each(
    (1, "Place 1, level on score with the best rival"),
    (29, "Place 4, 190 behind the best rival"),
    (36, "Place 4, 335 behind the best rival"),
    (37, "Your rivals are behind screens"),
    (43, "Your rivals are behind screens"),
  )

  var game = idle_until(day)
  if each(false, true) { game.begin_harvest() }
  expect text_of(open_game(game), ".neighbors p") == said
}

test "a lead is counted in score, and not in kilos" {
  // It weighs 1,262 kg and scores 1,198. After 20 cloudy days the best rival scores 81.
  tab = open_plot(Plot { flesh: 14_000, cracked: [7] })
  expect text_of(tab, ".neighbors p") == "Place 1, 1,117 ahead of the best rival"
}
