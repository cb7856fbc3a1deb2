import test_tabs { css, open_tab, wait }
import ./helpers/page { call_helpers, open_plot, text_of, wait_out_warning }
import ./helpers/plots { Plot }

with test_tabs

test "the days pass one at a time" {
  tab = open_tab("/")
  expect tab.texts(css(".date")) == ["Day 1 of 42"]
  tab.click("Next day")
  expect tab.texts(css(".date")) == ["Day 2 of 42"]
}

test "README.md's example plays as it says, from a new game to year 2" {
  set_time_limit(120s)
  tab = open_tab("/")
  tab.set_frame_rate(1)
  expect text_of(tab, ".today span, .wetness") == "Sun left | 55%"
  tab.click("Water turnip")
  expect text_of(tab, ".wetness") == "70%"
  tab.click("Shade left")
  expect text_of(tab, ".chores-left") == "0 left today" and tab.is_enabled("Undo")
  tab.click("Next day")
  expect text_of(tab, ".date, .wetness") == "Day 2 of 42 | 61%"
  while tab.is_visible("Ask Grandma") {
    wait_out_warning(tab)
    tab.press("g")
    if tab.has_text(css(".speech"), "Grandma didn't stay.") { tab.press("n") }
  }

  wait(400ms)
  tab.click("Fetch the rope")
  while not tab.is_visible(css(".verdict")) { call_helpers(tab, 1) }
  tab.click(css(".next-seed button:first-of-type"))
  expect text_of(tab, "hgroup p") == "Year 2 · Day 1 of 42"
}

test "the sound can be turned off, and stays off" {
  tab = open_tab("/")
  expect tab.attribute("Sound", "aria-pressed") == "true"
  tab.click("Sound")
  tab.reload()
  expect tab.attribute("Sound", "aria-pressed") == "false"
}

test "nothing goes wrong however the page is prodded" {
  set_time_limit(120s)
  day = each(0, 41)
  tab = open_plot(Plot { day, flesh: 1800 })
  tab.run_random_steps(40)
  expect tab.count(css("canvas")) == 1
}

test "through a whole summer, the cracks each morning are the ones that were shown the day before" {
  set_time_limit(180s)
  tab = open_tab("/")
  tab.set_frame_rate(2)
  for day in 0..42 {
    if day % 5 == 4 { tab.press("w") }
    foretold = tab.texts(css(".bar")).map(bar => bar == "✕" or (bar.to_int() else 0) > 100)
    wait_out_warning(tab)
    tab.press("n")
    expect tab.texts(css(".bar")).map(bar => bar == "✕") == foretold
  }

  expect tab.count(css(".bar.is-cracked")) > 0 and tab.is_visible("Fetch the rope")
}
