// A game that's saved, and the tabs that share it. A save that fails is in unsaved.tests, and one
// that can't be read is in lost_save.tests.
import test_tabs { BrowserTab, open_tab, wait }
import ./helpers/page { open_plot, text_of }
import ./helpers/plots { Plot }

with test_tabs

test "the summer goes on where it left off after a reload" {
  tab = open_plot(Plot {})
  tab.click("Next day")
  tab.reload()
  expect text_of(tab, ".date") == "Day 22 of 42"
}

test "the first seed's weather is the same after a reload" {
  tab = open_tab("/")
  forecast = text_of(tab, ".forecast span")
  tab.reload()
  expect text_of(tab, ".forecast span") == forecast
}

fn garden_shown(tab: BrowserTab) -> Text { text_of(tab, "header, .figures, .bars, .chores, .rope") }

test "at every stage from a first visit to the next year, a new tab shows the same garden" {
  set_time_limit(120s)
  tab = open_tab("/")
  tab.set_frame_rate(2)
  stages: List<List<Text>> = [
    [], ["Shade left"], ["Undo"], ["Next day"], ["Harvest early", "Fetch the rope"],
    ["Call Grandpa"], ["Sow her seed"],
  ]

  for clicks in stages {
    for label in clicks { tab.click(label) }
    wait(1500ms)
    shown = garden_shown(tab)
    other = open_tab("/")
    expect garden_shown(other) == shown
    other.close()
  }
}

test "a tab that has fallen behind catches up, and doesn't pass a day that it never showed" {
  tab = open_plot(Plot {})
  tab.store(:local, "turnip", Plot { day: 30 }.json(), is_heard: false)
  tab.click("Next day")
  expect text_of(tab, ".date") == "Day 31 of 42"
}

test "two tabs play the same turnip" {
  first = open_tab("/")
  second = open_tab("/")
  first.click("Next day")
  second.click("Next day")
  expect text_of(first, ".date") == "Day 3 of 42" and text_of(second, ".date") == "Day 3 of 42"
}
