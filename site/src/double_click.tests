import json
import test_tabs { open_blank_tab, open_tab, wait }
import ./helpers { Plot, open_plot, text_of }
import ./rules/game { Game }

with test_tabs

test "a double click on Next day passes one day, and the second click isn't kept for later" {
  tab = open_tab("/")
  tab.click("Next day")
  wait(150ms)
  tab.click("Next day")
  expect text_of(tab, ".date") == "Day 2 of 42"
  wait(1s)
  expect text_of(tab, ".date") == "Day 2 of 42"
}

test "a double tap on Next day passes one day" {
  tab = open_blank_tab()
  tab.add_touch_screen()
  tab.visit("/")
  tab.tap("Next day")
  wait(150ms)
  tab.tap("Next day")
  expect text_of(tab, ".date") == "Day 2 of 42"
  wait(1s)
  expect text_of(tab, ".date") == "Day 2 of 42"
}

test "a click that's ignored doesn't lengthen the wait" {
  tab = open_tab("/")
  for _ in 0..3 {
    tab.click("Next day")
    wait(200ms)
  }

  expect text_of(tab, ".date") == "Day 3 of 42"
}

test "N passes two days with no wait" {
  tab = open_tab("/")
  for _ in 0..2 { tab.press("n") }
  expect text_of(tab, ".date") == "Day 3 of 42"
}

test "two quick clicks on a chore do it twice" {
  tab = open_tab("/")
  tab.click("Heap left")
  wait(100ms)
  tab.click("Heap left")
  expect tab.attribute("Heap left", "aria-description") == "2 of 2 heaps"
  expect text_of(tab, ".chores-left") == "0 left today"
}

test "a double click on a seed doesn't thin a leaf of the year that it sows" {
  tab = open_plot(Plot { day: 42, flesh: 4000, ripeness: 60 })
  tab.click("Fetch the rope")
  tab.click("Call Grandpa")
  wait(1500ms)
  tab.point_at("Sow for suppleness: more stretch", 300.0, 8.0)
  for _ in 0..2 {
    tab.pointer_down()
    tab.pointer_up()
    wait(150ms)
  }

  expect text_of(tab, "hgroup p") == "Year 2 · Day 1 of 42"
  expect text_of(tab, ".chores-left") == "2 left today"
  garden = json.decode<Game>(tab.stored(:local, "turnip") else "").garden()
  expect (garden.seed.vigor, garden.seed.suppleness) == (0, 2)
  expect garden.leaves.count(leaf => leaf.size > 0) == 12
}
