// Windows that are short and wide, as a phone's is when it's held sideways.
import test_tabs { BrowserTab, css, wait }
import ./helpers { Plot, expect_in_plain_view, open_plot, text_of }

with test_tabs

const phones = [(640, 320), (667, 331), (844, 340), (932, 370)]

// The camera's tests keep the ring and its tags inside the canvas.
fn expect_strain_in_view(tab: BrowserTab, width: Int, height: Int) {
  for part in ["canvas", ".speech", "#onward"] {
    expect_in_plain_view(tab, css(part), width, height)
  }
}

test "on a sideways phone, the ring can be watched as it answers a chore" {
  set_time_limit(120s)
  (width, height) = each(phones)
  tab = open_plot(Plot { stretches: [(0, 400), (11, 400)] })
  tab.resize(width, height)
  expect text_of(tab, "#onward") == "Let it split" and tab.is_visible(css(".speech.alarming"))
  expect_strain_in_view(tab, width, height)
  for chore in ["Shade left", "Thin its leaf"] {
    tab.click(chore)
    expect_strain_in_view(tab, width, height)
  }

  expect text_of(tab, ".chores-left") == "0 left today"
}
