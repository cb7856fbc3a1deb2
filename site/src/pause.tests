import test_tabs { BrowserTab, wait }
import ./helpers/page { open_plot, text_of }
import ./helpers/plots { Plot }

with test_tabs

// The page has just turned to day 22, when a downpour will split the left shoulder.
fn open_on_warning() -> BrowserTab {
  tab = open_plot(Plot { skies: ["cloudy", "downpour"], stretches: [(1, 500)] })
  tab.set_frame_rate(50)
  tab.click("Next day")
  tab
}

fn lets_day_pass(tab: BrowserTab) -> Bool {
  before = text_of(tab, ".date")
  tab.press("n")
  text_of(tab, ".date") != before
}

test "a warning holds the day back for 0.8 seconds, from the button and the key alike" {
  tab = open_on_warning()
  wait(790ms)
  expect tab.attribute("Let it split", "aria-disabled") == "true"
  tab.press("enter")
  expect text_of(tab, ".date") == "Day 22 of 42" and not lets_day_pass(tab)

  // The time runs from the first frame that has the warning, which may take 20 ms to come.
  wait(40ms)
  expect tab.attribute("Let it split", "aria-disabled") == "false" and lets_day_pass(tab)
  expect text_of(tab, ".cracks") == "1"
}

test "the pause starts again when a chore puts another patch in danger" {
  tab = open_plot(Plot { stretches: [(1, 400), (7, 450)] })
  wait(2s)
  tab.click("Water turnip")
  wait(790ms)
  expect not lets_day_pass(tab)
  wait(300ms)
  expect lets_day_pass(tab) and text_of(tab, ".cracks") == "2"
}

test "the pause starts again after a reload, or when another tab moves on to a new warning" {
  tab = open_plot(Plot { stretches: [(1, 400)] })
  wait(2s)
  if each(false, true) {
    tab.reload()
  } else {
    tab.store(:local, "turnip", Plot { day: 21, stretches: [(1, 400)] }.json())
  }

  expect not lets_day_pass(tab)
  wait(1100ms)
  expect lets_day_pass(tab)
}

test "time in a hidden tab doesn't count toward the pause" {
  tab = open_on_warning()
  wait(100ms)
  tab.hide()
  wait(each(300ms, 5s))
  tab.show()
  wait(600ms)
  expect not lets_day_pass(tab)
  wait(300ms)
  expect lets_day_pass(tab)
}

test "time spent reading the help doesn't count toward the pause" {
  tab = open_on_warning()
  tab.click("How to play")
  wait(1s)
  tab.press("escape")
  expect not lets_day_pass(tab)
}

test "the whole pause is owed after any dialog, even for a warning that came while it was open" {
  set_time_limit(120s)
  tab = open_plot(Plot { stretches: each([], [(1, 400)]) })
  tab.set_frame_rate(10)
  tab.click(each("How to play", "Almanac", "Harvest early", "Over the fence"))
  tab.store(:local, "turnip", Plot { stretches: [(1, 400)] }.json())
  wait(1s)
  tab.press("escape")
  wait(700ms)
  expect not lets_day_pass(tab)
  wait(300ms)
  expect lets_day_pass(tab)
}

test "a chore in another tab can't cause a crack that this one never showed" {
  tab = open_plot(Plot { stretches: [(1, 450)] })
  watered = Plot { stretches: [(1, 450)], moisture: 70 }
  tab.store(:local, "turnip", watered.json(), is_heard: false)
  for _ in 0..2 { expect not lets_day_pass(tab) }
  expect tab.is_visible("Let it split") and text_of(tab, ".cracks") == "0"
}
