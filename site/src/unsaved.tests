// What the page says while a move hasn't been saved.
import test_tabs { BrowserTab, css, wait }
import ./helpers { expect_four_splits_drawn, expect_in_plain_view, idle_until, open_game, text_of }

with test_tabs

const message = "Your changes couldn't be saved on this device."

fn expect_message_in_view(tab: BrowserTab, width: Int, height: Int) {
  expect tab.texts(css("[role=alert]")) == [message] and not tab.is_visible("Dismiss")
  expect_in_plain_view(tab, css("[role=alert]"), width, height)
}

test "the message stays from a save that fails until one succeeds, and play goes on" {
  tab = open_game(idle_until(1))
  tab.resize(390, 760)
  expect not tab.is_visible(message)
  tab.set_storage_full(true)
  tab.press("g")
  expect text_of(tab, ".date") == "Day 8 of 42"
  expect_message_in_view(tab, 390, 760)
  tab.tap("Ask Grandma")
  expect text_of(tab, ".date") == "Day 12 of 42"
  expect_message_in_view(tab, 390, 760)
  tab.set_storage_full(false)
  tab.press("n")
  expect text_of(tab, ".date") == "Day 13 of 42" and not tab.is_visible(message)
  tab.reload()
  expect text_of(tab, ".date") == "Day 13 of 42" and not tab.is_visible(message)
}

test "the message leaves the ring, Grandpa's warning and both buttons in view" {
  set_time_limit(120s)
  (width, height) = each((1280, 800), (360, 640), (568, 280))
  tab = open_game(idle_until(27))
  tab.resize(width, height, pixel_ratio: 2.0)
  tab.set_storage_full(true)
  tab.press("n")
  wait(2s)
  expect text_of(tab, ".date, #onward") == "Day 28 of 42 | Let it split"
  expect_message_in_view(tab, width, height)
  for part in ["canvas", ".speech.alarming", "#onward", ".grandma"] {
    expect_in_plain_view(tab, css(part), width, height)
  }

  expect_four_splits_drawn(tab)
}
