// Which moves the picked patch and Grandpa's news outlast.
import test_tabs { BrowserTab, css, wait }
import ./helpers/gardeners { idle_until }
import ./helpers/page { call_helpers, open_game, open_plot, text_of, wait_out_warning }
import ./helpers/plots { Plot }

with test_tabs

const crack_report = "Crack! There goes the skin in 4 places. Hush. You can hear it growing."

fn described(tab: BrowserTab) -> Text { text_of(tab, ".closeup strong") }

fn said(tab: BrowserTab) -> Text { text_of(tab, ".speech span") }

fn pick_left_hip(tab: BrowserTab) { tab.click(css(".bar:nth-of-type(5)")) }

test "a picked patch and the news of a crack outlast a chore and its undoing, but not a night" {
  tab = open_game(idle_until(28))
  pick_left_hip(tab)
  expect described(tab) == "Left hip: 60%"
  for label in ["Heap left", "Undo"] {
    tab.click(label)
    expect described(tab) == "Left hip: 60%"
  }

  wait_out_warning(tab)
  tab.click("Let it split")
  wait(400ms)
  expect described(tab) == "Left heel: 61%" and said(tab) == crack_report
  for label in ["Heap left", "Undo"] {
    tab.click(label)
    expect said(tab) == crack_report
  }

  tab.click("Next day")
  expect text_of(tab, ".date") == "Day 30 of 42"
  expect said(tab) == "Little sister's thirsty, and next year's seed is up to her."
}

test "a chore ends the news of Grandma's stay for good, and leaves that of its cracks" {
  tab = open_game(idle_until(28))
  wait_out_warning(tab)
  tab.press("g")
  expect text_of(tab, ".date") == "Day 35 of 42"
  expect said(tab) == "Grandma minded the garden for 7 days. {crack_report}"
  for label in ["Heap left", "Undo"] {
    tab.click(label)
    expect said(tab) == crack_report
  }
}

test "a picked patch outlasts asking Grandma, if she doesn't stay" {
  tab = open_game(idle_until(1))
  for _ in 0..2 { tab.press("g") }
  pick_left_hip(tab)
  tab.press("g")
  expect said(tab).starts_with("Grandma didn't stay.")
  expect text_of(tab, ".date") == "Day 12 of 42" and described(tab) == "Left hip: 67%"
  tab.press("n")
  expect text_of(tab, ".date") == "Day 13 of 42"
  expect described(tab) == "Right cheek: 103%, will split"
}

test "the news of a crack is kept back while Grandma's refusal is told, and then returns" {
  tab = open_plot(Plot { skies: ["cloudy", "shower"], stretches: [(1, 400), (7, 450)] })
  wait_out_warning(tab)
  for key in ["n", "g"] { tab.press(key) }
  expect said(tab).starts_with("Grandma didn't stay. Watering today")
  tab.press("z")
  expect said(tab).starts_with("Crack! There goes the left shoulder.")
}

test "neither a picked patch nor the news outlasts another tab's move, however it's learned of" {
  tab = open_game(idle_until(28))
  wait_out_warning(tab)
  tab.press("g")
  pick_left_hip(tab)
  is_heard = each(true, false)
  tab.store(:local, "turnip", Plot { stretches: [(7, 800)] }.json(), is_heard: is_heard)
  if not is_heard { tab.press("z") }
  expect described(tab) == "Right hip: 56%"
  expect said(tab) == "The skin has room to spare. More water, more turnip."
}

test "a picked patch doesn't outlast the year" {
  tab = open_plot(Plot { day: 42, flesh: 4000 })
  pick_left_hip(tab)
  tab.click("Fetch the rope")
  call_helpers(tab, 1)
  tab.click("Sow her seed")
  shown = described(tab)
  tab.reload()
  expect described(tab) == shown and not shown.starts_with("Left hip")
}
