import test_tabs { css, open_tab, wait }
import ./helpers { Plot, open_plot }

with test_tabs

test "the days pass one at a time" {
  tab = open_tab("/")
  expect tab.texts(css(".date")) == ["Day 1 of 42"]
  tab.click("Next day")
  expect tab.texts(css(".date")) == ["Day 2 of 42"]
}

test "the sound can be turned off, and stays off" {
  tab = open_tab("/")
  expect tab.attribute("Sound", "aria-pressed") == "true"
  tab.click("Sound")
  tab.reload()
  expect tab.attribute("Sound", "aria-pressed") == "false"
}

test "the page fits a small phone, in the summer and at the harvest" {
  tab = open_plot(Plot { flesh: 17_000 })
  tab.resize(340, 700)
  expect not tab.overflows_horizontally(css("html"))
  button = tab.bounding_box("Next day")
  expect button.y + button.height <= 700.0
  tab.click("Harvest early")
  tab.click("Fetch the rope")
  expect not tab.overflows_horizontally(css("html"))
}

test "nothing goes wrong however the page is prodded" {
  set_time_limit(120s)
  day = each(0, 41)
  tab = open_plot(Plot { day, flesh: 1800 })
  tab.run_random_steps(40)
  expect tab.count(css("canvas")) == 1
}

test "through a whole summer, the cracks each morning are the ones that were shown the day before" {
  set_time_limit(180s)
  tab = open_tab("/")
  tab.set_frame_rate(2)
  for day in 0..42 {
    if day % 5 == 4 { tab.press("w") }
    foretold = tab.texts(css(".bar")).map(bar => bar == "✕" or (bar.to_int() else 0) > 100)
    if tab.is_visible("Let it split") { wait(2s) }
    tab.press("n")
    expect tab.texts(css(".bar")).map(bar => bar == "✕") == foretold
  }

  expect tab.count(css(".bar.is-cracked")) > 0 and tab.is_visible("Fetch the rope")
}

test "a warning shows in a window that's too short for the ring, as a zoomed one is" {
  tab = open_plot(Plot { stretches: [(5, 400)] })
  tab.resize(640, 360)
  warning = tab.bounding_box(css(".speech.alarming"))
  expect warning.y + warning.height <= 360.0
}

test "a warning is wholly in the window, whatever its size and however far it's scrolled" {
  set_time_limit(120s)
  tab = open_plot(Plot { stretches: [(1, 400), (10, 400)] })
  tab.set_frame_rate(1)
  for width in [320, 640, 896, 897, 1280] {
    for height in [260, 280, 430, 700] {
      tab.resize(width, height)
      for scroll in [-2000.0, 300.0, 2000.0] {
        tab.scroll_by(css("main"), 0.0, scroll)
        warning = tab.bounding_box(css(".speech.alarming"))
        expect 0.0 <= warning.y and warning.y + warning.height <= F64(height)
      }
    }
  }
}
