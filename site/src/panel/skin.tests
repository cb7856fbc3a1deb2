import test_tabs { css, wait }
import ../helpers/page { open_plot, text_of }
import ../helpers/plots { Plot }

with test_tabs

// Tonight's gap is 444 everywhere, so these are at 102%, exactly 100% and 89%.
const strained = Plot { stretches: [(1, 437), (4, 444), (9, 500)] }

test "each bar shows its own patch's strain, and the worst is described" {
  tab = open_plot(strained)
  expect tab.texts(css(".bar"))
    == ["45", "102", "45", "45", "100", "45", "45", "45", "45", "89", "45", "45"]
  expect tab.texts(css(".bar.is-splitting")) == ["102"]
    and tab.texts(css(".bar.is-taut")) == ["100", "89"]
  expect text_of(tab, ".closeup strong") == "Left shoulder: 102%, will split"
  expect text_of(tab, ".figures dd") == "480 kg | 55% | 0"
}

test "any patch can be looked at" {
  tab = open_plot(Plot { skies: ["evening_sun"], stretches: [(9, 800)] })
  tab.click(css(".bar:nth-of-type(10)"))
  expect text_of(tab, ".closeup small") == "Firm skin, bare, stiffening"
  tab.click(css(".bar:nth-of-type(6)"))
  expect text_of(tab, ".closeup small") == "Supple skin, buried"
}

test "only the patch that was shown above 100% splits" {
  tab = open_plot(strained)
  wait(2s)
  tab.click("Let it split")
  expect tab.count(css(".bar.is-cracked")) == 1 and tab.is_visible("Left shoulder: cracked")
  expect text_of(tab, ".speech span").starts_with("Crack! There goes the left shoulder.")

  // Eleven and a half patches of twelve are left, at 1.014 times the size.
  expect text_of(tab, ".weight") == "479 kg" and text_of(tab, ".cracks") == "1"
}

test "a hasty second press can't run past a warning" {
  tab = open_plot(Plot { skies: ["cloudy", "downpour"], stretches: [(1, 500)] })
  tab.press_in("Next day", "enter")
  tab.press("enter")
  expect text_of(tab, ".date") == "Day 22 of 42" and text_of(tab, ".cracks") == "0"
  wait(2s)
  tab.press("enter")
  expect text_of(tab, ".date") == "Day 23 of 42" and text_of(tab, ".cracks") == "1"
}

test "a bar at exactly 100% reaches the dashed line, a fifth of the way down" {
  tab = open_plot(strained)
  wait(1s)
  whole = tab.bounding_box(css(".bars"))
  filled = tab.bounding_box(css(".bar:nth-of-type(5) i"))
  expect filled.y.is_near(whole.y + whole.height / 5.0, 1.0)
}

test "a bar that will split rises past the dashed line" {
  // This one is at 111%, of the 125% that there's room for.
  tab = open_plot(Plot { stretches: [(4, 400)] })
  wait(1s)
  whole = tab.bounding_box(css(".bars"))
  expect tab.bounding_box(css(".bar:nth-of-type(5) i")).height.is_near(whole.height * 0.88, 1.0)
}
