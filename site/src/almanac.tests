import json
import test_tabs { css, open_tab, wait }
import ./helpers/gardeners { idle_until, pulled_up }
import ./helpers/page { call_helpers, open_game, open_plot, open_save, text_of, wait_out_warning }
import ./helpers/plots { Plot }
import ./helpers/windows { expect_in_plain_view }
import ./rules/game { Game }

with test_tabs

test "the almanac starts empty" {
  tab = open_tab("/")
  tab.click("Almanac")
  expect tab.is_visible("No turnip has come up yet.")
}

test "the almanac lists each year once, both before and after the next seed is sown" {
  tab = open_plot(Plot { day: 42, flesh: 4000, years: [(612, 2, 12)], ripeness: 30 })
  tab.click("Fetch the rope")
  tab.click("Call Grandpa")
  wait(2s)
  rows = "1 | 612 | 2 | 12 |  |  | First prize | 2 | 30 | 0 | 1 | 30 | 4 | Thanks for coming"
  tab.click("Almanac")
  expect text_of(tab, "tbody td") == rows
  tab.click("Back to the garden")
  tab.click("Sow for vigor: more sugar")
  tab.click("Almanac")
  expect text_of(tab, "tbody td") == rows
  expect tab.is_visible("This year's seed has vigor 1 and suppleness 0.")
}

// A game as it was saved before there were rivals.
fn old_save(game: Game) -> Text {
  save = json.encode(game)
  expect not save.contains("standing")
  save
}

const old_years: List<(Int, Int, Int)> = [(493, 6, 10), (149, 0, 4), (1000, 12, 14)]

const old_rows = "1 | 493 | 6 | 10 |  |  | Second prize | "
  + "2 | 149 | 0 | 4 |  |  | Thanks for coming | 3 | 1000 | 12 | 14 |  |  | County champion"

test "an old save's years keep their prizes by weight, and its current year is judged" {
  set_time_limit(120s)
  tab = open_save(old_save(idle_until(29, years: old_years)))
  tab.set_frame_rate(1)
  tab.click("Almanac")
  expect text_of(tab, "tbody td") == old_rows
  tab.click("Back to the garden")
  for _ in 29..=42 {
    wait_out_warning(tab)
    tab.press("n")
  }

  tab.click("Fetch the rope")
  call_helpers(tab, 7)
  expect text_of(tab, ".placing") == "Place 4, with a score of 148. The Colonel won."
  tab.click("See the show")
  expect text_of(tab, ".entries dl div:last-child dd") == "148 | 464 | 559 | 1,023"
  tab.click("Back to the garden")
  tab.click(css(".next-seed button:first-of-type"))
  tab.reload()
  tab.click("Almanac")
  expect text_of(tab, "tbody td") == "{old_rows} | 4 | 212 | 6 | 7 | 148 | 4 | Thanks for coming"
}

test "an old save whose turnip is already out is judged against rivals" {
  tab = open_save(old_save(pulled_up(idle_until(43, years: old_years))))
  tab.click("Almanac")
  expect text_of(tab, "tbody td") == "{old_rows} | 4 | 212 | 6 | 7 | 148 | 4 | Thanks for coming"
}

test "every column fits the almanac, as far as the prize" {
  (width, height) = each((1280, 800), (390, 760))
  tab = open_game(pulled_up(idle_until(43, years: [(1800, 12, 18)])))
  tab.resize(width, height)
  tab.click("Almanac")
  expect_in_plain_view(tab, css("td", text: "The stuff of legend"), width, height)
  expect not tab.overflows_horizontally(css("dialog, dialog div, th, td"))
}
