// Asking Grandma to mind the garden.
import json
import test_tabs { BrowserTab, css, wait }
import ./helpers/gardeners { idle_until, like_vera_until }
import ./helpers/page { open_game, open_plot, text_of, wait_out_warning }
import ./helpers/plots { Plot, plain_summer }

with test_tabs

// The day, and then the weight, the soil's water and the cracks.
fn figures(tab: BrowserTab) -> Text { text_of(tab, ".date, .figures dd") }

test "one press brings day 8, with the save that the same chores by hand would have left" {
  tab = open_game(plain_summer())
  tab.click("Ask Grandma")
  for _ in 0..2 {
    expect figures(tab) == "Day 8 of 42 | 10 kg | 94% | 0"
    expect text_of(tab, ".chores-left") == "2 left today" and tab.is_disabled("Undo")
    expect text_of(tab, ".neighbors p") == "Place 3, 2 behind the best rival"
    tab.press("u")
    tab.reload()
  }

  minded = tab.stored(:local, "turnip")
  tab.store(:local, "turnip", json.encode(plain_summer()))
  for key in "w n w n n w n q w n w n n".words() { tab.press(key) }
  expect tab.stored(:local, "turnip") == minded
}

test "today's chores stand, and count toward her two" {
  (day, keys, after) = each(
    (1, "a s g", "Day 8 of 42 | 6 kg | 97% | 0"),
    (1, "w g", "Day 8 of 42 | 11 kg | 94% | 0"),
    (5, "s g", "Day 12 of 42 | 17 kg | 84% | 0"),
  )

  tab = open_game(idle_until(day))
  for key in keys.words() { tab.press(key) }
  expect figures(tab) == after
  expect tab.is_visible("Unshade left") == keys.contains("a")
  expect tab.is_visible("Unshade right") == keys.contains("s")
}

test "she leaves the rope untied, and can't be asked on harvest day or on the rope" {
  (day, kilos) = each((40, "222 kg"), (42, "218 kg"))
  tab = open_game(idle_until(day))
  tab.click("Ask Grandma")
  expect text_of(tab, ".date, .weight, .cracks") == "Harvest day | {kilos} | 6"
  for onward in ["Fetch the rope", "Call Grandpa"] {
    before = tab.stored(:local, "turnip")
    tab.press("g")
    expect tab.stored(:local, "turnip") == before
    expect text_of(tab, ".pace button") == onward and not tab.is_visible("Ask Grandma")
    tab.press("n")
  }
}

test "the rivals grow while she's there, and go behind their screens" {
  tab = open_game(like_vera_until(33))
  tab.click("Ask Grandma")
  expect text_of(tab, ".date, .weight, .cracks") == "Day 40 of 42 | 318 kg | 0"
  expect text_of(tab, ".neighbors p") == "Your rivals are behind screens"
  tab.click("Over the fence")
  expect tab.has_text(css(".lineup hgroup p"), "day 36")
  expect text_of(tab, ".entries li:not(.mine) dl div:last-child dd") == "200 | 245 | 435"
}

test "a double click asks her once, and two presses of G twice" {
  tab = open_game(plain_summer(suppleness: 9))
  tab.double_click("Ask Grandma")
  expect text_of(tab, ".date") == "Day 8 of 42"
  tab.store(:local, "turnip", json.encode(plain_summer(suppleness: 9)))
  for _ in 0..2 { tab.press("g") }
  expect text_of(tab, ".date, .weight") == "Day 15 of 42 | 46 kg"
}

test "a tap on her button holds back other taps for 0.3 seconds" {
  tab = open_game(plain_summer())
  tab.tap("Ask Grandma")
  wait(290ms)
  for label in ["Next day", "Shade left", "Ask Grandma"] { tab.tap(label) }
  expect text_of(tab, ".date, .chores-left") == "Day 8 of 42 | 2 left today"
  wait(20ms)
  tab.tap("Next day")
  expect text_of(tab, ".date") == "Day 9 of 42"
}

test "a click on her button holds back other clicks even if she doesn't stay" {
  tab = open_plot(Plot { stretches: [(7, 450)] })
  for label in ["Ask Grandma", "Next day"] { tab.click(label) }
  expect text_of(tab, ".date") == "Day 21 of 42"
}

test "G does nothing while a dialog is open" {
  tab = open_game(plain_summer())
  for dialog in ["How to play", "Almanac", "Harvest early", "Over the fence"] {
    tab.click(dialog)
    for key in ["g", "escape"] { tab.press(key) }
    expect text_of(tab, ".date") == "Day 1 of 42"
  }

  tab.press("g")
  expect text_of(tab, ".date") == "Day 8 of 42"
}

test "she stops on a morning that has a warning, which holds her back for the whole pause" {
  tab = open_plot(Plot { skies: ["cloudy", "downpour"], stretches: [(1, 520)] })
  tab.set_frame_rate(50)
  tab.press("g")
  expect text_of(tab, ".date, .cracks, .chores-left") == "Day 22 of 42 | 0 | 2 left today"
  expect tab.is_visible("Let it split") and tab.count(css(".bar.is-splitting")) == 1
  wait(790ms)
  tab.press("g")
  expect tab.attribute("Ask Grandma", "aria-disabled") == "true"
  expect text_of(tab, ".date, .cracks") == "Day 22 of 42 | 0"
  wait(40ms)
  tab.click("Ask Grandma")
  expect text_of(tab, ".date, .cracks") == "Day 29 of 42 | 1"
}

test "through a summer of asking her, the cracks are the ones that were shown when she was asked" {
  set_time_limit(120s)
  tab = open_game(plain_summer())
  tab.set_frame_rate(2)
  while tab.is_visible("Ask Grandma") {
    foretold = tab.texts(css(".bar")).map(bar => bar == "✕" or (bar.to_int() else 0) > 100)
    date = text_of(tab, ".date")
    wait_out_warning(tab)
    tab.press("g")
    if text_of(tab, ".date") == date { tab.press("n") }
    expect tab.texts(css(".bar")).map(bar => bar == "✕") == foretold
  }

  expect tab.count(css(".bar.is-cracked")) > 0 and tab.is_visible("Fetch the rope")
}

test "a tab that has fallen behind catches up, and doesn't hand her a garden that it never showed" {
  tab = open_plot(Plot {})
  tab.store(:local, "turnip", Plot { day: 30, stretches: [(1, 400)] }.json(), is_heard: false)
  tab.click("Ask Grandma")
  expect text_of(tab, ".date, .cracks") == "Day 31 of 42 | 0"
}

fn said(tab: BrowserTab) -> Text { text_of(tab, ".speech span") }

test "Grandpa's line begins with how long she stayed" {
  (day, line) = each(
    (
      1,
      "Grandma minded the garden for 7 days. Tight as a drum, but it'll hold tonight. "
        + "That's how prizes are won.",
    ),
    (40, "Grandma minded the garden for 3 days. That's the summer gone. Fetch the rope!"),
    (42, "Grandma minded the garden for 1 day. That's the summer gone. Fetch the rope!"),
  )

  tab = open_game(idle_until(day))
  tab.press("g")
  expect said(tab) == line
}

test "he says so until the next move in any tab, or a reload" {
  tab = open_game(plain_summer())
  tab.click("Ask Grandma")

  // None of these is a move: a click that comes too soon, an undo of nothing, a pick and a look.
  tab.click("Shade left")
  tab.press("u")
  tab.click(css(".bar:nth-of-type(5)"))
  for label in ["Harvest early", "Keep growing"] { tab.click(label) }
  expect said(tab).starts_with("Grandma minded the garden for 7 days. ")
  match each("chore", "day", "reload", "other tab") {
    "chore" => for key in ["a", "u"] { tab.press(key) }
    "day" => tab.press("n")
    "reload" => tab.reload()
    else => tab.store(:local, "turnip", Plot {}.json())
  }

  expect not said(tab).contains("Grandma")
}

test "when she goes home early, or doesn't stay, Grandpa's line shows why" {
  (plot, line) = each(
    (
      Plot { skies: ["cloudy", "downpour"], stretches: [(1, 520)] },
      "Grandma minded the garden for 1 day. Careful, the left shoulder will split tonight! "
        + "Thin a leaf or put up shade to slow the sugar.",
    ),
    (
      Plot { stretches: [(7, 450)] },
      "Grandma didn't stay. Watering today would split the skin, so she left it to you.",
    ),
    (
      Plot { stretches: [(1, 400), (7, 450)] },
      "Grandma didn't stay. Watering would split even more. Careful, the left shoulder will "
        + "split tonight! Thin a leaf or put up shade to slow the sugar.",
    ),
  )

  tab = open_plot(plot)
  wait(2s)
  tab.press("g")
  expect said(tab) == line and text_of(tab, ".cracks, .chores-left") == "0 | 2 left today"
}

test "a crack that she was asked to let open is reported after her stay" {
  tab = open_plot(Plot { stretches: [(1, 400)] })
  wait(2s)
  tab.press("g")
  expect said(tab)
    .starts_with("Grandma minded the garden for 7 days. Crack! There goes the left shoulder. ")
}

test "How to play explains her, and lists her key" {
  tab = open_plot(Plot {})
  tab.click("How to play")
  expect tab.has_text(css(".lessons"), "she minds the garden for up to seven days")
  expect tab.has_text(css(".shortcuts"), "Ask Grandma")
}
