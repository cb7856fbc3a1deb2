// Opening the page on a game, playing it and reading its words.
import json
import test_tabs { BrowserTab, css, open_blank_tab, wait }
import ./plots { Plot }
import ../rules/game { Game }

pub fn open_plot(plot: Plot) -> BrowserTab { open_save(plot.json()) }

pub fn open_game(game: Game) -> BrowserTab { open_save(json.encode(game)) }

pub fn open_save(save: Str, window: (Int, Int)? = none) -> BrowserTab {
  tab = open_blank_tab()
  tab.set_frame_rate(5)
  if window is some((width, height)) { tab.resize(width, height) }
  tab.store(:local, "turnip", save)
  tab.visit("/")
  tab
}

// After Grandma's stay, Grandpa has two cracks to report and two more to warn of, which is the most
// that he ever says.
pub fn open_on_longest_line() -> BrowserTab {
  tab = open_plot(Plot {
    skies: ["cloudy", "cloudy", "downpour"],
    moisture: 30,
    stretches: [(1, 350), (10, 350), (2, 520), (9, 520)],
  })

  wait(2s)
  tab.press("g")
  expect text_of(tab, ".speech span").starts_with(
    "Grandma minded the garden for 2 days. Crack! There goes the left shoulder and the"
  )
  expect tab.has_text(css(".speech"), "the left cheek and the right cheek will split")
  tab.set_frame_rate(1)
  tab
}

// Waits until the day can pass, if this morning has a warning.
pub fn wait_out_warning(tab: BrowserTab) {
  if tab.is_visible("Let it split") { wait(2s) }
}

pub fn call_helpers(tab: BrowserTab, count: Int) {
  for _ in 0..count {
    tab.click(css("#onward"))
    wait(1500ms)
  }
}

pub fn text_of(tab: BrowserTab, selector: Str) -> Text { tab.texts(css(selector)).join(" | ") }
