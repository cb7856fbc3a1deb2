// What holds in a window of any shape, whichever layout it gets.
import test_tabs { BoundingBox, BrowserTab, css, wait }
import ../helpers/gardeners { idle_until }
import ../helpers/page { open_game, open_on_longest_line, open_plot }
import ../helpers/plots { Plot, with_rope }
import ../helpers/windows { draw_windows, expect_in_plain_view }
import ../rules/weather { Sky }
import ./upright { upright_edges, widest_figures }

with test_tabs

test "a warning is wholly in the window, whatever its size and however far it's scrolled" {
  set_time_limit(120s)
  tab = open_plot(Plot { stretches: [(1, 400), (10, 400)] })
  tab.set_frame_rate(1)
  for width in [320, 640, 896, 897, 1280] {
    for height in [260, 280, 430, 700] {
      tab.resize(width, height)
      for scroll in [-2000.0, 300.0, 2000.0] {
        tab.scroll_by(css("main"), 0.0, scroll)
        warning = tab.bounding_box(css(".speech.alarming"))
        expect 0.0 <= warning.y and warning.y + warning.height <= F64(height)
      }
    }
  }
}

fn is_any_chore_under_a_button(tab: BrowserTab) -> Bool {
  buttons = tab.bounding_boxes(css(".pace button"))
  tab.bounding_boxes(css(".chore")).any(chore => buttons.any(button => button.overlaps(chore)))
}

test "a window that's too small scrolls to the chores and the buttons, which never overlap" {
  set_time_limit(120s)
  tab = open_game(idle_until(each(1, 28)))
  tab.set_frame_rate(1)
  (width, height) = each((320, 568), (375, 553), (500, 260))
  tab.resize(width, height)
  loop {
    expect not is_any_chore_under_a_button(tab)
    top = tab.bounding_box(css("main")).y
    tab.scroll_by(css("main"), 0.0, 60.0)
    if tab.bounding_box(css("main")).y == top { break }
  }

  footer = tab.bounding_box(css(".panel > footer"))
  expect footer.y + footer.height <= F64(height)
  for part in [".pace", ".chores"] {
    box = tab.bounding_box(css(part))
    tab.scroll_by(css("main"), 0.0, box.y + box.height + 10.0 - F64(height))
    expect_in_plain_view(tab, css(part), width, height)
  }
}

test "in any window, however it's scrolled, neither button lies over a chore" {
  set_time_limit(120s)
  tab = open_on_longest_line()
  for (width, height) in draw_windows(24, (240, 150), (1400, 1200)) {
    tab.resize(width, height)
    for distance in [-2000.0, 100.0, 100.0, 100.0, 2000.0] {
      tab.scroll_by(css(".panel"), 0.0, distance)
      expect not is_any_chore_under_a_button(tab)
    }
  }
}

// A move changes what's written above the chores, just as the next tap may be on its way to one.
test "in any window, neither button comes to where a chore was on another morning" {
  set_time_limit(120s)
  windows = upright_edges + draw_windows(60, (320, 150), (1400, 1200))
  var chores = windows.map(_ => List<BoundingBox>()), buttons = copy chores
  tab = open_on_longest_line()
  for morning in [none, Plot {}, widest_figures] {
    if morning is some(plot) { tab.store(:local, "turnip", plot.json()) }
    for at, (width, height) in windows {
      tab.resize(width, height)
      chores[at].extend(tab.bounding_boxes(css(".chore")))
      buttons[at].extend(tab.bounding_boxes(css(".pace button")))
    }
  }

  for at in 0..windows.size {
    expect not chores[at].any(chore => buttons[at].any(button => button.overlaps(chore)))
  }
}

test "in any window the verdict comes into view, and no seed comes to where the call was" {
  set_time_limit(120s)
  tab = open_plot(Plot {})
  tab.set_frame_rate(1)
  tied = with_rope(Plot { day: 42, flesh: 4000, ripeness: 60 }, 0)
  for (width, height) in [(320, 460), (360, 500), (390, 700), (667, 320), (932, 430)] {
    tab.resize(width, height)
    for scroll in [0.0, 250.0, 300.0] {
      tab.store(:local, "turnip", tied)
      for distance in [-2000.0, scroll] { tab.scroll_by(css("main"), 0.0, distance) }
      tab.press("n")
      call = tab.bounding_box("Heave!")
      wait(1500ms)
      expect not tab.bounding_boxes(css(".next-seed button")).any(seed => seed.overlaps(call))
      verdict = tab.bounding_box(css(".verdict h2"))
      expect 0.0 <= verdict.y and verdict.y + verdict.height <= F64(height)
      expect tab.is_focused(css(".verdict"))
    }
  }
}

test "every sky's name fits its tile, at any width" {
  set_time_limit(120s)
  tab = open_plot(Plot {})
  tab.set_frame_rate(1)
  for sky in Sky.all {
    tab.store(:local, "turnip", Plot { skies: List.filled(6, "{sky.name}") }.json())
    for width in [320, 360, 390, 896, 897, 1280] {
      tab.resize(width, 700)
      expect not tab.overflows_horizontally(css(".forecast li"))
    }
  }
}
