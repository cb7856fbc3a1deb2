// Upright phones, and other windows that have the whole page in one column.
import test_tabs { BrowserTab, css }
import ./helpers { expect_in_plain_view, idle_until, open_game, open_on_longest_line, text_of }

with test_tabs

test "on a small phone, a tap where Heap left is heaps left" {
  tab = open_game(idle_until(1))
  tab.resize(375, 667)
  heap = tab.bounding_box("Heap left")
  tab.finger_down(css("main"), heap.x + heap.width / 2.0, heap.y + heap.height / 2.0)
  tab.finger_up()
  expect text_of(tab, ".date, .chores-left") == "Day 1 of 42 | 1 left today"
  expect tab.attribute("Heap left", "aria-description") == "1 of 2 heaps"
}

// The camera's tests keep the ring and its tags inside the canvas.
fn expect_morning_in_view(tab: BrowserTab, width: Int, height: Int) {
  tab.resize(width, height)
  expect tab.bounding_box(css("main")).y == 0.0 and tab.count(css(".chores .chore")) == 6
  for part in ["canvas", ".speech", ".chores", "#onward", ".grandma"] {
    expect_in_plain_view(tab, css(part), width, height)
  }

  // Nothing has been cut off or squeezed away to make it fit.
  expect not tab.overflows_horizontally(css("html, .figures, .chores, .chore"))
  expect tab.bounding_box(css("canvas")).height >= 250.0
}

test "an upright phone has the ring, Grandpa, the chores and both buttons without scrolling" {
  set_time_limit(120s)
  tab = match each(0..3) {
    0 => open_game(idle_until(1))
    1 => open_game(idle_until(28))
    else => open_on_longest_line()
  }

  for (width, height) in [(360, 640), (375, 667), (390, 664), (600, 700)] {
    expect_morning_in_view(tab, width, height)
  }
}

fn is_any_chore_under_a_button(tab: BrowserTab) -> Bool {
  buttons = tab.bounding_boxes(css(".pace button"))
  tab.bounding_boxes(css(".chore")).any(chore => buttons.any(button => button.overlaps(chore)))
}

test "a window that's too small for them all scrolls to each, with no button over a chore" {
  set_time_limit(120s)
  tab = open_game(idle_until(each(1, 28)))
  tab.set_frame_rate(1)
  (width, height) = each((320, 568), (375, 553), (500, 260))
  tab.resize(width, height)
  loop {
    expect not is_any_chore_under_a_button(tab)
    top = tab.bounding_box(css("main")).y
    tab.scroll_by(css("main"), 0.0, 60.0)
    if tab.bounding_box(css("main")).y == top { break }
  }

  footer = tab.bounding_box(css(".panel > footer"))
  expect footer.y + footer.height <= F64(height)
  for part in [".pace", ".chores"] {
    box = tab.bounding_box(css(part))
    tab.scroll_by(css("main"), 0.0, box.y + box.height + 10.0 - F64(height))
    expect_in_plain_view(tab, css(part), width, height)
  }
}
