import test_tabs { css }
import ./helpers { Plot, open_plot, text_of }

with test_tabs

test "the forecast starts today, and what it promised arrives" {
  tab = open_plot(Plot { skies: ["morning_sun", "shower", "scorcher", "evening_sun", "downpour"] })
  expect text_of(tab, ".forecast span")
    == "Sun left | Shower | Scorcher | Sun right | Downpour | Cloudy"
  expect tab.texts(css(".forecast small"))[..2] == ["Today", "Day 22"]
  tab.click("Next day")

  // The sun took 10 from the soil's 55, and the shower brings 16.
  expect text_of(tab, ".today span") == "Shower" and text_of(tab, ".wetness") == "61%"
}

test "the forecast ends with the harvest" {
  tab = open_plot(Plot { day: 40 })
  expect text_of(tab, ".forecast span") == "Cloudy | Cloudy | Harvest"
}

test "today's downpour can be read on a narrow phone" {
  tab = open_plot(Plot { skies: ["downpour"] })
  tab.resize(320, 568)
  expect not tab.overflows_horizontally(css(".today"))
}

test "every sky's name fits its tile, at any width" {
  set_time_limit(120s)
  tab = open_plot(Plot {})
  tab.set_frame_rate(1)
  for sky in Sky.all {
    tab.store(:local, "turnip", Plot { skies: List.filled(6, "{sky.name}") }.json())
    for width in [320, 360, 390, 896, 897, 1280] {
      tab.resize(width, 700)
      expect not tab.overflows_horizontally(css(".forecast li"))
    }
  }
}
