// Upright phones, and other windows that have the whole page in one column.
import test_tabs { BrowserTab, css, wait }
import ../helpers/gardeners { idle_until }
import ../helpers/page { open_game, open_on_longest_line, open_plot, text_of }
import ../helpers/plots { Plot }
import ../helpers/windows { draw_windows, expect_in_plain_view }

with test_tabs

// The year, the figures and the chores' notes are all long, and Grandpa says little.
pub const widest_figures = Plot {
  day: 41,
  flesh: 20_000,
  moisture: 100,
  cracked: List.filled_by(12, place => place),
  sister_moisture: 0,
  years: List.filled(99, (1, 0, 1)),
}

test "on a small phone, a tap where Heap left is heaps left" {
  tab = open_game(idle_until(1))
  tab.resize(375, 667)
  heap = tab.bounding_box("Heap left")
  tab.finger_down(css("main"), heap.x + heap.width / 2.0, heap.y + heap.height / 2.0)
  tab.finger_up()
  expect text_of(tab, ".date, .chores-left") == "Day 1 of 42 | 1 left today"
  expect tab.attribute("Heap left", "aria-description") == "1 of 2 heaps"
}

// The camera's tests keep the ring and its tags inside the canvas.
fn expect_morning_in_view(tab: BrowserTab, width: Int, height: Int) {
  tab.resize(width, height)
  expect tab.bounding_box(css("main")).y == 0.0 and tab.count(css(".chores .chore")) == 6
  for part in ["canvas", ".speech", ".chores", "#onward", ".grandma"] {
    expect_in_plain_view(tab, css(part), width, height)
  }

  pace = tab.bounding_box(css(".pace"))
  for chore in tab.bounding_boxes(css(".chore")) {
    expect 0.0 <= chore.y and chore.y + chore.height <= pace.y
  }

  // Nothing has been cut off or squeezed away to make it fit.
  expect not tab.overflows_horizontally(css("html, .figures, .chores, .chore"))
  expect tab.bounding_box(css("canvas")).height >= 250.0
}

test "an upright phone has the ring, Grandpa, the chores and both buttons without scrolling" {
  set_time_limit(120s)
  tab = match each(0..4) {
    0 => open_game(idle_until(1))
    1 => open_game(idle_until(28))
    2 => open_game(idle_until(29))
    else => open_on_longest_line()
  }

  for (width, height) in [(360, 640), (375, 667), (390, 664), (390, 760), (600, 700)] {
    expect_morning_in_view(tab, width, height)
  }
}

// These are on each side of where the styles change.
pub const upright_edges: List<(Int, Int)> = [
  (360, 753), (384, 753), (385, 752), (385, 753), (640, 640), (753, 753), (896, 896), (897, 897),
]

test "any upright window from 360 by 640 has the whole morning in view, whatever is written" {
  set_time_limit(120s)
  tab = open_on_longest_line()
  if each(false, true) { tab.store(:local, "turnip", widest_figures.json()) }
  for (width, height) in upright_edges + draw_windows(6, (360, 640), (1100, 1400)) {
    expect_morning_in_view(tab, width, max(width, height))
  }
}

test "the page fits a small phone, in the summer and at the harvest" {
  tab = open_plot(Plot { flesh: 17_000 })
  tab.resize(340, 700)
  expect not tab.overflows_horizontally(css("html"))
  button = tab.bounding_box("Next day")
  expect button.y + button.height <= 700.0
  tab.click("Harvest early")
  tab.click("Fetch the rope")
  expect not tab.overflows_horizontally(css("html"))
}

test "today's downpour can be read on a narrow phone" {
  tab = open_plot(Plot { skies: ["downpour"] })
  tab.resize(320, 568)
  expect not tab.overflows_horizontally(css(".today"))
}

test "one tap too many on a small phone doesn't sow next year's seed" {
  tab = open_plot(Plot { day: 42, flesh: 4000, ripeness: 60 })
  tab.resize(360, 500)
  tab.click("Fetch the rope")
  tab.click("Call Grandpa")
  button = tab.bounding_box("Heave!")
  wait(1500ms)
  page = tab.bounding_box(css("main"))
  tab.point_at(css("main"), page.width / 2.0, button.y + button.height / 2.0 - page.y)
  tab.pointer_down()
  tab.pointer_up()
  expect text_of(tab, "hgroup p") == "Year 1 · Harvest day"
}
