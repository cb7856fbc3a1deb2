import json
import test_tabs { BrowserTab }
import ../helpers/gardeners { idle_until, like_the_colonel, pulled_up }
import ../helpers/page { open_game, open_save, text_of }

with test_tabs

fn verdict(tab: BrowserTab) -> Text { text_of(tab, ".verdict h2, .placing") }

test "the verdict gives the prize, the place and the score, and names whoever won" {
  expect verdict(open_game(pulled_up(idle_until(43))))
    == "Thanks for coming | Place 4, with a score of 148. The Colonel won."
  expect verdict(open_game(pulled_up(like_the_colonel(90))))
    == "First prize | Place 1, with a score of 671. You and the Colonel won."
  expect verdict(open_game(pulled_up(like_the_colonel(100))))
    == "First prize | Place 1, with a score of 737. You won."
}

test "a sound turnip is placed above a cracked one of the same score, but not of one more" {
  (kilos, said) = each(
    (305, "Third prize | Place 3, with a score of 305. The Colonel won."),
    (304, "Highly commended | Place 4, with a score of 304. The Colonel won."),
  )

  rope = "\"rope\":\{\"weight\":{kilos},\"grip\":80,\"helpers\":7}"
  sound = json.encode(like_the_colonel(90))
  expect verdict(open_save("\{{rope},{sound[1..]}")) == said
}
