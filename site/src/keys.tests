import test_tabs { css, wait }
import ./helpers/page { open_plot, text_of }
import ./helpers/plots { Plot }

with test_tabs

test "each chore's key does what its button does, and U undoes it" {
  tab = open_plot(Plot {})
  labels = [
    "Water turnip", "Water sister", "Shade left", "Shade right", "Heap left", "Heap right",
    "Thin its leaf",
  ]
  for at, key in ["w", "q", "a", "s", "z", "x", "t"] {
    tab.click(labels[at])
    by_button = tab.stored(:local, "turnip")
    tab.press("u")
    expect text_of(tab, ".chores-left") == "2 left today"
    tab.press(key)
    expect tab.stored(:local, "turnip") == by_button
    tab.press("u")
  }
}

test "N goes from the last day to the rope, and a held key counts once" {
  tab = open_plot(Plot { day: 40 })
  tab.key_down("n")
  tab.key_repeat("n")
  tab.key_up("n")
  expect text_of(tab, ".date") == "Day 42 of 42"
  for _ in 0..4 { tab.press("n") }
  wait(2s)
  tab.press("w")
  expect tab.count(css(".rope li")) == 1 and tab.is_visible("Call Grandma")
}

test "keys leave the garden alone while the help is open" {
  tab = open_plot(Plot {})
  tab.click("How to play")
  expect tab.is_visible("Thin the picked leaf")
  tab.press("n")
  tab.press("escape")
  expect text_of(tab, ".date") == "Day 21 of 42"
}
