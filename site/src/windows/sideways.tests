// Windows that are short and wide, as a phone's is when it's held sideways.
import test_tabs { BrowserTab, css, wait }
import ../helpers/gardeners { idle_until }
import ../helpers/page { open_game, open_on_longest_line, open_plot, text_of }
import ../helpers/pixels { expect_four_splits_drawn }
import ../helpers/plots { Plot }
import ../helpers/windows { draw_windows, expect_in_plain_view, sideways_phones }

with test_tabs

// The camera's tests keep the ring and its tags inside the canvas.
fn expect_strain_in_view(tab: BrowserTab, width: Int, height: Int) {
  for part in ["canvas", ".speech", "#onward", ".grandma"] {
    expect_in_plain_view(tab, css(part), width, height)
  }
}

test "on a sideways phone, the ring can be watched as it answers a chore" {
  set_time_limit(120s)
  (width, height) = each(sideways_phones)
  tab = open_plot(Plot { stretches: [(0, 400), (11, 400)] })
  tab.resize(width, height)
  expect text_of(tab, "#onward") == "Let it split" and tab.is_visible(css(".speech.alarming"))
  expect_strain_in_view(tab, width, height)
  for chore in ["Shade left", "Thin its leaf"] {
    tab.click(chore)
    expect_strain_in_view(tab, width, height)
  }

  expect text_of(tab, ".chores-left") == "0 left today"
}

test "a laptop's window that's zoomed to 640 by 360 has Grandpa's warning in it" {
  tab = open_plot(Plot { stretches: [(5, 400)] })
  tab.resize(640, 360)
  warning = tab.bounding_box(css(".speech.alarming"))
  expect warning.y + warning.height <= 360.0
}

// These are at the edges of the rule, and on each side of where the styles change.
const wide_edges: List<(Int, Int)> = [
  (568, 280), (568, 378), (640, 320), (640, 426), (896, 320), (896, 597), (897, 280), (897, 598),
  (960, 640), (962, 641), (1280, 500), (1280, 800), (2560, 280), (2560, 320),
]

fn wide_windows() -> List<(Int, Int)> {
  drawn = draw_windows(6, (568, 280), (1400, 500))
  wide_edges + drawn.map(((width, height)) => (width, min(height, width * 2 / 3)))
}

test "in any wide window, the strain and the forecast stay in view however it's scrolled" {
  set_time_limit(120s)
  tab = open_on_longest_line()
  (width, height) = each(wide_windows())
  tab.resize(width, height)
  for scroll in [0.0, 100.0, 2000.0] {
    for part in ["canvas", ".panel"] { tab.scroll_by(css(part), 0.0, scroll) }
    expect_strain_in_view(tab, width, height)
  }

  expect_in_plain_view(tab, css(".forecast"), width, height)
  expect not tab.overflows_horizontally(css("html, .panel, .forecast li"))

  // Nothing has been squeezed to make it fit.
  expect tab.bounding_boxes(css(".forecast span")).all(name => name.height >= 10.0)
  canvas = tab.bounding_box(css("canvas"))
  expect canvas.width >= F64(min(300, width - 330)) and canvas.height >= F64(min(300, height - 20))
}

// Turns the wheel until a control is as near the middle of the panel as it'll go.
fn bring_into_view(tab: BrowserTab, control: Str, width: Int, height: Int) {
  (box, panel) = (tab.bounding_box(control), tab.bounding_box(css(".panel")))
  tab.scroll_by(css(".panel"), 0.0, box.y + box.height / 2.0 - panel.y - panel.height / 2.0)
  expect_in_plain_view(tab, control, width, height)
}

test "a small sideways phone has the ring of a morning on which four patches will split" {
  set_time_limit(120s)
  (width, height) = each((568, 280), (568, 320), (667, 300), (844, 290))
  tab = open_game(idle_until(28))
  tab.resize(width, height, pixel_ratio: 2.0)
  wait(400ms)
  expect tab.texts(css(".bar.is-splitting")) == ["118", "117", "118", "120"]
  expect text_of(tab, "#onward") == "Let it split" and tab.is_visible(css(".speech.alarming"))
  expect_strain_in_view(tab, width, height)
  expect_four_splits_drawn(tab)
  bring_into_view(tab, "Shade left", width, height)
  tab.click("Shade left")
  wait(400ms)
  expect text_of(tab, ".chores-left") == "1 left today"
  expect_strain_in_view(tab, width, height)
  expect_four_splits_drawn(tab)
}

test "in the smallest wide windows, each control can be brought fully into view" {
  set_time_limit(120s)
  tab = open_plot(Plot { stretches: [(0, 400), (11, 400)] })
  (width, height) = each((568, 280), (640, 320))
  tab.resize(width, height)

  // This gives Undo something to do, since a disabled control can't be pointed at.
  tab.press("z")
  controls = [
    "Undo", "Water sister", "Water turnip", "Shade left", "Shade right", "Heap left", "Heap right",
    "Thin its leaf", "Over the fence", "How to play", "Almanac", "Harvest early", "Sound",
  ]
  for control in controls { bring_into_view(tab, control, width, height) }
  bring_into_view(tab, css(".bars"), width, height)
}

test "on a sideways phone, the harvest can be played through to next year" {
  set_time_limit(120s)
  (width, height) = each(sideways_phones)
  tab = open_plot(Plot { day: 41, flesh: 6000, ripeness: 60 })
  tab.set_frame_rate(1)
  tab.resize(width, height)
  for label in ["Next day", "Fetch the rope", "Call Grandpa", "Call Grandma"] {
    expect_in_plain_view(tab, label, width, height)
    tab.click(label)
    wait(1500ms)
  }

  expect_in_plain_view(tab, css(".verdict"), width, height)
  bring_into_view(tab, "Sow for suppleness: more stretch", width, height)
  tab.click("Sow for suppleness: more stretch")
  expect text_of(tab, "hgroup p") == "Year 2 · Day 1 of 42"
  expect_strain_in_view(tab, width, height)
}
