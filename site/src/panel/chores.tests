import test_tabs { css, wait }
import ../helpers/page { open_plot, text_of }
import ../helpers/plots { Plot }

with test_tabs

test "watering raises the strain at once, and Undo takes it back" {
  tab = open_plot(Plot {})
  expect tab.is_disabled("Undo")
  tab.click("Water turnip")

  // 170 of sugar now swells at 100%, on top of the 300.
  expect text_of(tab, ".wetness") == "70%" and tab.texts(css(".bar")).all(bar => bar == "47")
  expect text_of(tab, ".chores-left") == "1 left today"
  tab.click("Undo")
  expect text_of(tab, ".wetness") == "55%" and tab.texts(css(".bar")).all(bar => bar == "45")
}

test "a third chore has to wait for tomorrow" {
  tab = open_plot(Plot {})
  for _ in 0..2 { tab.click("Water turnip") }
  expect tab.is_visible("Sudden soaking!")
  expect tab.count(css(".chore:disabled")) == 6 and tab.is_disabled("Thin its leaf")
  tab.click("Next day")
  expect tab.count(css(".chore:disabled")) == 0 and tab.is_disabled("Undo")
}

test "thinning goes from one splitting patch to the next, and saves both" {
  tab = open_plot(Plot { stretches: [(1, 437), (8, 400)] })
  expect text_of(tab, ".closeup strong") == "Right belly: 111%, will split"
  tab.click("Thin its leaf")
  expect text_of(tab, ".closeup strong") == "Left shoulder: 102%, will split"
  tab.click("Thin its leaf")
  expect text_of(tab, ".closeup strong") == "Left shoulder: 80%"
  tab.click("Next day")
  expect text_of(tab, ".cracks") == "0"
}

test "a chore that would cause a split brings the warning with it" {
  tab = open_plot(Plot { stretches: [(1, 450)] })
  wait(2s)
  tab.click("Water turnip")
  expect tab.attribute("Let it split", "aria-disabled") == "true"
}

test "each button works on its own side, or its own plant" {
  tab = open_plot(Plot { sister_moisture: 10, ripeness: 35 })
  expect tab.texts(css(".chore small")).first() == "Thirsty, 1 of 3 pods"
  tab.click("Shade right")
  tab.click("Heap left")
  tab.click("Next day")
  wait(400ms)
  tab.click("Heap left")
  tab.click("Water sister")
  tab.click("Next day")
  wait(400ms)
  tab.click("Water sister")
  notes: List<Text> = [
    "1 of 3 pods", "Swells it faster", "Parasol is down", "Parasol is up", "2 of 2 heaps",
    "0 of 2 heaps",
  ]
  expect tab.texts(css(".chore small")) == notes
  expect tab.is_disabled("Heap left")
    and tab.is_enabled("Heap right")
    and tab.is_enabled("Unshade right")
}

test "neither plant can be watered when today's rain already fills its soil" {
  tab = open_plot(Plot { skies: ["downpour"], moisture: 45, sister_moisture: 45 })
  expect text_of(tab, ".wetness") == "100%"
  for key in ["w", "q"] { tab.press(key) }
  expect text_of(tab, ".chores-left") == "2 left today"
  expect tab.is_disabled("Water turnip") and tab.is_disabled("Water sister")
}

test "no chores are left once the summer is over" {
  tab = open_plot(Plot { day: 41 })
  tab.click("Next day")
  expect text_of(tab, ".chores-left") == "0 left today"
}
