import json
import test_tabs { BrowserTab, css, open_blank_tab, open_tab, wait }
import ./helpers/page { open_plot, text_of }
import ./helpers/pixels { on_canvas }
import ./helpers/plots { Plot }
import ./rules/game { Game }

with test_tabs

test "a double click on Next day passes one day, and the second click isn't kept for later" {
  tab = open_tab("/")
  tab.click("Next day")
  wait(150ms)
  tab.click("Next day")
  expect text_of(tab, ".date") == "Day 2 of 42"
  wait(1s)
  expect text_of(tab, ".date") == "Day 2 of 42"
}

test "a double tap on Next day passes one day" {
  tab = open_blank_tab()
  tab.add_touch_screen()
  tab.visit("/")
  tab.tap("Next day")
  wait(150ms)
  tab.tap("Next day")
  expect text_of(tab, ".date") == "Day 2 of 42"
  wait(1s)
  expect text_of(tab, ".date") == "Day 2 of 42"
}

test "a click that's ignored doesn't lengthen the wait" {
  tab = open_tab("/")
  for _ in 0..3 {
    tab.click("Next day")
    wait(200ms)
  }

  expect text_of(tab, ".date") == "Day 3 of 42"
}

test "N passes two days with no wait" {
  tab = open_tab("/")
  for _ in 0..2 { tab.press("n") }
  expect text_of(tab, ".date") == "Day 3 of 42"
}

test "two quick clicks on a chore do it twice" {
  tab = open_tab("/")
  tab.click("Heap left")
  wait(100ms)
  tab.click("Heap left")
  expect tab.attribute("Heap left", "aria-description") == "2 of 2 heaps"
  expect text_of(tab, ".chores-left") == "0 left today"
}

test "a double click on a seed doesn't thin a leaf of the year that it sows" {
  tab = open_plot(Plot { day: 42, flesh: 4000, ripeness: 60 })
  tab.click("Fetch the rope")
  tab.click("Call Grandpa")
  wait(1500ms)
  tab.point_at("Sow for suppleness: more stretch", 300.0, 8.0)
  for _ in 0..2 {
    tab.pointer_down()
    tab.pointer_up()
    wait(150ms)
  }

  expect text_of(tab, "hgroup p") == "Year 2 · Day 1 of 42"
  expect text_of(tab, ".chores-left") == "2 left today"
  garden = json.decode<Game>(tab.stored(:local, "turnip") else "").garden()
  expect (garden.seed.vigor, garden.seed.suppleness) == (0, 2)
  expect garden.leaves.count(leaf => leaf.size > 0) == 12
}

// Clicks what passes a day, what passes the last one, or what sows a seed.
fn open_on_new_morning() -> BrowserTab {
  day = each(20, 41, 42)
  tab = open_plot(Plot { day, flesh: 4000 })
  if day == 42 {
    for _ in 0..2 { tab.press("n") }
    wait(1500ms)
  }

  tab.click(if day == 42 { "Sow her seed" } else { "Next day" })
  tab
}

fn click_twice(tab: BrowserTab, within: Str, x: F64, y: F64) {
  tab.point_at(within, x, y)
  for _ in 0..2 {
    tab.pointer_down()
    tab.pointer_up()
  }
}

test "just after a click has brought a new morning, no click anywhere changes the game" {
  set_time_limit(120s)
  tab = open_on_new_morning()

  // A key does a chore, so that there's one to undo.
  tab.press("a")
  tab.set_frame_rate(1)
  before = tab.stored(:local, "turnip")
  wait(290ms)
  for leaf in [(-85.0, -187.0), (0.0, -130.0), (70.0, -110.0), (150.0, -178.0)] {
    (x, y) = on_canvas(tab, leaf.0, leaf.1)
    click_twice(tab, css("canvas"), x, y)
  }

  for button in tab.bounding_boxes(css("button")) {
    tab.point_at(css("main"), button.x + button.width / 2.0, button.y + button.height / 2.0)
    tab.pointer_down()
    tab.pointer_up()
    for answer in ["Back to the garden", "Fetch the rope"].map(
      label => css("dialog button", text: label)
    ) {
      if tab.is_visible(answer) { tab.click(answer) }
    }

    expect tab.stored(:local, "turnip") == before
  }

  wait(20ms)
  tab.click(css("#onward"))
  expect tab.stored(:local, "turnip") != before
}

type Way = click | tap | n | enter | space

fn passes_day(tab: BrowserTab, way: Way) -> Bool {
  before = text_of(tab, ".date")
  match way {
    :click => tab.click("Next day")
    :tap => tab.tap("Next day")
    :n | :enter | :space => tab.press(way.name)
  }

  text_of(tab, ".date") != before
}

test "only a click or tap is held back, only by another, and for just 0.3 seconds" {
  set_time_limit(120s)
  tab = open_plot(Plot {})
  tab.set_frame_rate(1)
  tab.focus("Next day")
  first = each(Way.all)
  for later in Way.all {
    tab.store(:local, "turnip", Plot {}.json())
    wait(1s)
    expect passes_day(tab, first)
    wait(290ms)
    are_both_clicks = first is :click | :tap and later is :click | :tap
    expect passes_day(tab, later) == not are_both_clicks
    if are_both_clicks {
      // A key in between neither ends the wait nor lengthens it.
      expect passes_day(tab, :n) and not passes_day(tab, later)
      wait(20ms)
      expect passes_day(tab, later)
    }
  }
}
