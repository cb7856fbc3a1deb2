// What the page says while a move hasn't been saved.
import json
import random
import test_tabs { BrowserTab, css, open_blank_tab, open_tab, wait }
import ./helpers/gardeners { idle_until, pulled_up }
import ./helpers/page { open_game, open_on_longest_line, open_plot, text_of }
import ./helpers/pixels { expect_four_splits_drawn }
import ./helpers/plots { Plot }
import ./helpers/windows { draw_windows, expect_in_plain_view, sideways_phones }
import ./rules/game { Game }

with test_tabs

const message = "Your changes couldn't be saved on this device."

fn expect_message_in_view(tab: BrowserTab, width: Int, height: Int) {
  expect tab.texts(css("[role=alert]")) == [message] and not tab.is_visible("Dismiss")
  expect_in_plain_view(tab, css("[role=alert]"), width, height)
}

test "the message stays from a save that fails until one succeeds, and play goes on" {
  tab = open_game(idle_until(1))
  tab.resize(390, 760)
  expect not tab.is_visible(message)
  tab.set_storage_full(true)
  tab.press("g")
  expect text_of(tab, ".date") == "Day 8 of 42"
  expect_message_in_view(tab, 390, 760)
  tab.tap("Ask Grandma")
  expect text_of(tab, ".date") == "Day 12 of 42"
  expect_message_in_view(tab, 390, 760)
  tab.set_storage_full(false)
  tab.press("n")
  expect text_of(tab, ".date") == "Day 13 of 42" and not tab.is_visible(message)
  tab.reload()
  expect text_of(tab, ".date") == "Day 13 of 42" and not tab.is_visible(message)
}

test "the message leaves the ring, Grandpa's warning and both buttons in view" {
  set_time_limit(120s)
  (width, height) = each(sideways_phones + [(1280, 800), (360, 640)])
  tab = open_game(idle_until(27))
  tab.resize(width, height, pixel_ratio: 2.0)
  tab.set_storage_full(true)
  tab.press("n")
  wait(2s)
  expect text_of(tab, ".date, #onward") == "Day 28 of 42 | Let it split"
  expect_message_in_view(tab, width, height)
  for part in ["canvas", ".speech.alarming", "#onward", ".grandma"] {
    expect_in_plain_view(tab, css(part), width, height)
    expect not tab.bounding_box(css(part)).overlaps(tab.bounding_box(css("[role=alert]")))
  }

  expect_four_splits_drawn(tab)
}

type Step = next_day | grandma | chore | undo | sound | fill | free | dismiss | reload

// The only chore here is Heap left, so the day and the count of chores tell any two games apart.
fn would_lose_something(tab: BrowserTab) -> Bool {
  saved = json.decode<Game>(tab.stored(:local, "turnip") else "")
  saved_figures = "Day {saved.garden().day + 1} of 42 | {saved.chores_left()} left today"
  saved_sound = tab.stored(:local, "turnip-sound") else "true"
  text_of(tab, ".date, .chores-left") != saved_figures
    or tab.attribute("Sound", "aria-pressed") != saved_sound
}

// As a test's parameter, the steps would need 200 tabs, which is too slow.
test "the message is there whenever a reload would lose something, and not once all is saved" {
  set_time_limit(120s)
  tab = open_game(idle_until(1))
  tab.set_storage_full(true)
  var rng = random.new(each(0..10)), has_failed_save = false
  for _ in 0..25 {
    step = Step.all[rng.below(Step.all.size)]
    before = tab.stored(:local, "turnip")
    match step {
      :next_day => tab.press("n")
      :grandma => tab.press("g")
      :chore => tab.press("z")
      :undo => tab.press("u")
      :sound => tab.click("Sound")
      :fill | :free => tab.set_storage_full(step == :fill)
      :dismiss => if tab.is_visible("Dismiss") { tab.click("Dismiss") } else { tab.press("escape") }
      :reload => tab.reload()
    }

    would_lose = would_lose_something(tab)
    if step == :reload or tab.stored(:local, "turnip") != before { has_failed_save = false }
    if would_lose { has_failed_save = true }

    // A change that's been taken back may have failed to save too, and then there's nothing to
    // lose.
    if would_lose or not has_failed_save { expect tab.is_visible(message) == would_lose }
  }
}

test "each move of a harvest brings the message, until the next is saved" {
  set_time_limit(120s)
  tab = open_plot(Plot { day: 41, flesh: 4000 })
  tab.set_frame_rate(1)
  failing = each(0..4)
  for at, label in ["Next day", "Fetch the rope", "Call Grandpa", "Sow her seed", "Next day"] {
    tab.set_storage_full(at == failing)
    tab.click(label)
    wait(1500ms)
    expect tab.is_visible(message) == (at == failing)
  }
}

test "the game can be played when nothing can be saved" {
  tab = open_plot(Plot {})
  tab.set_storage_full(true)
  tab.click("Next day")
  wait(400ms)
  tab.click("Next day")
  expect text_of(tab, ".date") == "Day 23 of 42"
}

test "a first seed that can't be saved brings the message, and can be played" {
  tab = open_blank_tab()
  tab.set_storage_full(true)
  tab.visit("/")
  expect tab.is_visible(message)
  tab.click("Next day")
  wait(400ms)
  tab.click("Next day")
  expect text_of(tab, ".date") == "Day 3 of 42"
}

test "a sound setting that wasn't saved is saved with the next move" {
  tab = open_game(idle_until(1))
  tab.set_storage_full(true)
  tab.click("Sound")
  expect tab.is_visible(message)
  tab.set_storage_full(false)
  tab.press("n")
  expect not tab.is_visible(message)
  tab.reload()
  expect tab.attribute("Sound", "aria-pressed") == "false"
}

test "a tab with unsaved moves doesn't erase another's game, and goes on saying so" {
  tab = open_game(idle_until(1))
  tab.set_storage_full(true)
  tab.press("g")
  tab.set_storage_full(false)
  other = open_tab("/")
  other.press("n")
  tab.press("n")
  expect text_of(tab, ".date") == "Day 9 of 42" and tab.is_visible(message)
  expect text_of(other, ".date") == "Day 2 of 42" and not other.is_visible(message)
}

test "in any window the message is in view, covers nothing and moves no control" {
  set_time_limit(120s)
  tab = if each(true, false) {
    open_on_longest_line()
  } else {
    open_game(pulled_up(idle_until(43)))
  }

  tab.set_frame_rate(1)
  windows: List<(Int, Int)> = [
    (320, 150), (320, 280), (897, 225), (897, 279), (1200, 150), (568, 280),
  ]
  for (width, height) in windows + draw_windows(12, (320, 150), (1400, 1200)) {
    tab.resize(width, height)
    controls = tab.bounding_boxes(css("button, .speech"))
    tab.set_storage_full(true)
    tab.fire_event("Sound", "click")
    expect_message_in_view(tab, width, height)
    box = tab.bounding_box(css("[role=alert]"))
    expect tab.bounding_boxes(css("button, .speech")) == controls
    expect not tab.bounding_boxes(css("button, .speech, canvas")).any(part => part.overlaps(box))
    tab.set_storage_full(false)
    tab.fire_event("Sound", "click")
  }
}
