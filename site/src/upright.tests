// Upright phones, and other windows that have the whole page in one column.
import test_tabs { BoundingBox, BrowserTab, css }
import ./helpers {
  Plot, draw_windows, expect_in_plain_view, idle_until, open_game, open_on_longest_line, text_of,
}

with test_tabs

// The year, the figures and the chores' notes are all long, and Grandpa says little.
const widest_figures = Plot {
  day: 41,
  flesh: 20_000,
  moisture: 100,
  cracked: List.filled_by(12, place => place),
  sister_moisture: 0,
  years: List.filled(99, (1, 0, 1)),
}

test "on a small phone, a tap where Heap left is heaps left" {
  tab = open_game(idle_until(1))
  tab.resize(375, 667)
  heap = tab.bounding_box("Heap left")
  tab.finger_down(css("main"), heap.x + heap.width / 2.0, heap.y + heap.height / 2.0)
  tab.finger_up()
  expect text_of(tab, ".date, .chores-left") == "Day 1 of 42 | 1 left today"
  expect tab.attribute("Heap left", "aria-description") == "1 of 2 heaps"
}

// The camera's tests keep the ring and its tags inside the canvas.
fn expect_morning_in_view(tab: BrowserTab, width: Int, height: Int) {
  tab.resize(width, height)
  expect tab.bounding_box(css("main")).y == 0.0 and tab.count(css(".chores .chore")) == 6
  for part in ["canvas", ".speech", ".chores", "#onward", ".grandma"] {
    expect_in_plain_view(tab, css(part), width, height)
  }

  // Nothing has been cut off or squeezed away to make it fit.
  expect not tab.overflows_horizontally(css("html, .figures, .chores, .chore"))
  expect tab.bounding_box(css("canvas")).height >= 250.0
}

test "an upright phone has the ring, Grandpa, the chores and both buttons without scrolling" {
  set_time_limit(120s)
  tab = match each(0..3) {
    0 => open_game(idle_until(1))
    1 => open_game(idle_until(28))
    else => open_on_longest_line()
  }

  for (width, height) in [(360, 640), (375, 667), (390, 664), (600, 700)] {
    expect_morning_in_view(tab, width, height)
  }
}

// These are on each side of where the styles change.
const edge_windows: List<(Int, Int)> = [
  (360, 753), (384, 753), (385, 752), (385, 753), (640, 640), (753, 753), (896, 896), (897, 897),
]

test "so has any upright window from 360 by 640, whatever is written in it" {
  set_time_limit(120s)
  tab = open_on_longest_line()
  if each(false, true) { tab.store(:local, "turnip", widest_figures.json()) }
  for (width, height) in edge_windows + draw_windows(6, (360, 640), (1100, 1400)) {
    expect_morning_in_view(tab, width, max(width, height))
  }
}

fn is_any_chore_under_a_button(tab: BrowserTab) -> Bool {
  buttons = tab.bounding_boxes(css(".pace button"))
  tab.bounding_boxes(css(".chore")).any(chore => buttons.any(button => button.overlaps(chore)))
}

test "a window that's too small for them all scrolls to each, with no button over a chore" {
  set_time_limit(120s)
  tab = open_game(idle_until(each(1, 28)))
  tab.set_frame_rate(1)
  (width, height) = each((320, 568), (375, 553), (500, 260))
  tab.resize(width, height)
  loop {
    expect not is_any_chore_under_a_button(tab)
    top = tab.bounding_box(css("main")).y
    tab.scroll_by(css("main"), 0.0, 60.0)
    if tab.bounding_box(css("main")).y == top { break }
  }

  footer = tab.bounding_box(css(".panel > footer"))
  expect footer.y + footer.height <= F64(height)
  for part in [".pace", ".chores"] {
    box = tab.bounding_box(css(part))
    tab.scroll_by(css("main"), 0.0, box.y + box.height + 10.0 - F64(height))
    expect_in_plain_view(tab, css(part), width, height)
  }
}

test "in any window, however it's scrolled, neither button lies over a chore" {
  set_time_limit(120s)
  tab = open_on_longest_line()
  for (width, height) in draw_windows(24, (240, 150), (1400, 1200)) {
    tab.resize(width, height)
    for distance in [-2000.0, 100.0, 100.0, 100.0, 2000.0] {
      tab.scroll_by(css(".panel"), 0.0, distance)
      expect not is_any_chore_under_a_button(tab)
    }
  }
}

// A move changes what's written above the chores, just as the next tap may be on its way to one.
test "in any window, neither button comes to where a chore was on another morning" {
  set_time_limit(120s)
  windows = edge_windows + draw_windows(60, (320, 150), (1400, 1200))
  var chores = windows.map(_ => List<BoundingBox>()), buttons = copy chores
  tab = open_on_longest_line()
  for morning in [none, Plot {}, widest_figures] {
    if morning is some(plot) { tab.store(:local, "turnip", plot.json()) }
    for at, (width, height) in windows {
      tab.resize(width, height)
      chores[at].extend(tab.bounding_boxes(css(".chore")))
      buttons[at].extend(tab.bounding_boxes(css(".pace button")))
    }
  }

  for at in 0..windows.size {
    expect not chores[at].any(chore => buttons[at].any(button => button.overlaps(chore)))
  }
}
