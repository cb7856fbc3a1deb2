// What the page does with a save that can't be read.
import test_tabs { css, open_tab, wait }
import ./helpers/page { open_plot, open_save, text_of }
import ./helpers/plots { Plot }
import ./helpers/windows { expect_in_plain_view }

with test_tabs

const notice = "Your saved garden couldn't be read, so this is a new seed. "
  + "Your first move will set the old save aside."

test "a save that can't be read gets a notice, until the first move sets it aside" {
  (width, height) = each((1280, 800), (390, 760))
  tab = open_save("not a save", window: (width, height))
  expect_in_plain_view(tab, css("p", text: notice), width, height)
  tab.reload()
  expect_in_plain_view(tab, css("p", text: notice), width, height)
  expect tab.stored(:local, "turnip") == "not a save"
  tab.click("Water turnip")
  expect not tab.is_visible(notice) and tab.stored(:local, "turnip.unread") == "not a save"
  tab.reload()
  expect not tab.is_visible(notice) and text_of(tab, ".chores-left") == "1 left today"
}

test "a first visit and a readable save get no notice" {
  tab = if each(true, false) { open_tab("/") } else { open_plot(Plot {}) }
  expect not tab.is_visible(notice)
  tab.reload()
  expect not tab.is_visible(notice)
}

test "whatever is wrong with a save, the notice and the save both stay until a move is made" {
  set_time_limit(120s)
  whole = Plot { years: [(612, 2, 12)] }.json()
  against_the_rules = Plot { flesh: 900_000 }.json()
  cases: List<(Text, List<Text>)> = [
    ("", ["Next day"]),
    ("null", ["Shade left"]),
    ("\{}", ["Thin its leaf"]),
    (whole[..whole.size / 2], ["Harvest early", "Fetch the rope"]),
    (against_the_rules, ["Heap right", "Undo"]),
    (against_the_rules, ["Next day"]),
  ]

  (save, move) = each(cases)
  tab = open_save(save)
  expect text_of(tab, ".date") == "Day 1 of 42"
  idle_clicks = ["Sound", "Almanac", "Back to the garden", "Harvest early", "Keep growing"]
  for label in idle_clicks { tab.click(label) }
  tab.click(css(".bar:nth-of-type(5)"))
  tab.press("u")
  wait(2s)
  expect tab.stored(:local, "turnip") == save and tab.is_visible(notice)
  for label in move { tab.click(label) }
  expect tab.stored(:local, "turnip.unread") == save and not tab.is_visible(notice)
}

test "a garden whose save goes bad while it's open plays on, and isn't called a new seed" {
  tab = open_plot(Plot {})
  tab.store(:local, "turnip", "not a save", is_heard: each(true, false))
  expect not tab.is_visible(notice)
  tab.click("Next day")
  expect text_of(tab, ".date") == "Day 22 of 42" and not tab.is_visible(notice)
  expect tab.stored(:local, "turnip.unread") == "not a save"
}

test "the notice goes with the first move, even when nothing can be saved" {
  tab = open_save("not a save")
  tab.set_storage_full(true)
  expect tab.is_visible(notice)
  tab.click("Water turnip")
  expect not tab.is_visible(notice) and tab.stored(:local, "turnip") == "not a save"
}

test "the message of a failed save is above the notice, and the old save is still set aside" {
  tab = open_save("not a save", window: (390, 760))
  tab.set_storage_full(true)
  tab.click("Sound")
  unsaved = "Your changes couldn't be saved on this device."
  expect tab.texts(css("[role=alert]")) == [unsaved, notice]
  above = tab.bounding_box(css("p", text: unsaved))
  expect above.y + above.height <= tab.bounding_box(css("p", text: notice)).y
  tab.press("w")
  expect tab.texts(css("[role=alert]")) == [unsaved]
  tab.set_storage_full(false)
  tab.press("n")
  expect tab.count(css("[role=alert]")) == 0 and tab.stored(:local, "turnip.unread") == "not a save"
  tab.reload()
  expect text_of(tab, ".date") == "Day 2 of 42"
    and tab.attribute("Sound", "aria-pressed") == "false"
}

test "the notice goes from every tab when one of them makes a move" {
  first = open_save("not a save")
  second = open_tab("/")
  expect first.is_visible(notice) and second.is_visible(notice)
  second.click("Water turnip")
  expect not first.is_visible(notice) and text_of(first, ".chores-left") == "1 left today"
}

test "in any window the notice is in view and covers nothing, and no control moves when it goes" {
  set_time_limit(120s)
  (width, height) = each((320, 460), (390, 760), (600, 300), (640, 320), (932, 370), (1280, 800))
  tab = open_save("not a save", window: (width, height))
  tab.scroll_by(css(".panel"), 0.0, 2000.0)
  tab.reload()
  wait(1s)
  expect_in_plain_view(tab, css("p", text: notice), width, height)
  box = tab.bounding_box(css("p", text: notice))
  expect not tab.bounding_boxes(css("button, canvas, .speech")).any(part => part.overlaps(box))

  // Otherwise the second of two quick clicks on a chore could land on another.
  before = tab.bounding_boxes(css(".chore, #onward"))
  tab.press("z")
  expect not tab.is_visible(notice) and tab.bounding_boxes(css(".chore, #onward")) == before
}
