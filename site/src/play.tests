import test_tabs { open_tab }
import ./helpers { Plot, open_plot, text_of }

with test_tabs

test "the summer goes on where it left off after a reload" {
  tab = open_plot(Plot {})
  tab.click("Next day")
  tab.reload()
  expect text_of(tab, ".date") == "Day 22 of 42"
}

test "a tab that has fallen behind catches up, and doesn't pass a day that it never showed" {
  tab = open_plot(Plot {})
  tab.store(:local, "turnip", Plot { day: 30 }.json(), is_heard: false)
  tab.click("Next day")
  expect text_of(tab, ".date") == "Day 31 of 42"
}

test "two tabs play the same turnip" {
  first = open_tab("/")
  second = open_tab("/")
  first.click("Next day")
  second.click("Next day")
  expect text_of(first, ".date") == "Day 3 of 42" and text_of(second, ".date") == "Day 3 of 42"
}

test "a save that breaks the rules is set aside for a new seed" {
  tab = open_plot(Plot { flesh: 900_000 })
  expect text_of(tab, ".date") == "Day 1 of 42"
}

test "the game can be played when nothing can be saved" {
  tab = open_plot(Plot {})
  tab.set_storage_full(true)
  for _ in 0..2 { tab.click("Next day") }
  expect text_of(tab, ".date") == "Day 23 of 42"
}
