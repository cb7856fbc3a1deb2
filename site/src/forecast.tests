import test_tabs { css }
import ./helpers/page { open_plot, text_of }
import ./helpers/plots { Plot }

with test_tabs

test "the forecast starts today, and what it promised arrives" {
  tab = open_plot(Plot { skies: ["morning_sun", "shower", "scorcher", "evening_sun", "downpour"] })
  expect text_of(tab, ".forecast span")
    == "Sun left | Shower | Scorcher | Sun right | Downpour | Cloudy"
  expect tab.texts(css(".forecast small"))[..2] == ["Today", "Day 22"]
  tab.click("Next day")

  // The sun took 10 from the soil's 55, and the shower brings 16.
  expect text_of(tab, ".today span") == "Shower" and text_of(tab, ".wetness") == "61%"
}

test "the forecast ends with the harvest" {
  tab = open_plot(Plot { day: 40 })
  expect text_of(tab, ".forecast span") == "Cloudy | Cloudy | Harvest"
}
