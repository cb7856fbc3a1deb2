import test_tabs { css, open_tab }
import ./helpers/page { open_plot, wait_out_warning }
import ./helpers/plots { Plot }

with test_tabs

test "the days pass one at a time" {
  tab = open_tab("/")
  expect tab.texts(css(".date")) == ["Day 1 of 42"]
  tab.click("Next day")
  expect tab.texts(css(".date")) == ["Day 2 of 42"]
}

test "the sound can be turned off, and stays off" {
  tab = open_tab("/")
  expect tab.attribute("Sound", "aria-pressed") == "true"
  tab.click("Sound")
  tab.reload()
  expect tab.attribute("Sound", "aria-pressed") == "false"
}

test "nothing goes wrong however the page is prodded" {
  set_time_limit(120s)
  day = each(0, 41)
  tab = open_plot(Plot { day, flesh: 1800 })
  tab.run_random_steps(40)
  expect tab.count(css("canvas")) == 1
}

test "through a whole summer, the cracks each morning are the ones that were shown the day before" {
  set_time_limit(180s)
  tab = open_tab("/")
  tab.set_frame_rate(2)
  for day in 0..42 {
    if day % 5 == 4 { tab.press("w") }
    foretold = tab.texts(css(".bar")).map(bar => bar == "✕" or (bar.to_int() else 0) > 100)
    wait_out_warning(tab)
    tab.press("n")
    expect tab.texts(css(".bar")).map(bar => bar == "✕") == foretold
  }

  expect tab.count(css(".bar.is-cracked")) > 0 and tab.is_visible("Fetch the rope")
}
