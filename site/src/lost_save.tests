import test_tabs { BrowserTab, css, open_blank_tab, open_tab, wait }
import ./helpers { Plot, expect_in_plain_view, open_plot, text_of }

with test_tabs

const notice = "Your saved garden couldn't be read, so this is a new seed. "
  + "Your first move will set the old save aside."

fn open_on_save(save: Str, width: Int = 1280, height: Int = 800) -> BrowserTab {
  tab = open_blank_tab()
  tab.set_frame_rate(2)
  tab.resize(width, height)
  tab.store(:local, "turnip", save)
  tab.visit("/")
  tab
}

test "a save that can't be read gets a notice, until the first move sets it aside" {
  (width, height) = each((1280, 800), (390, 760))
  tab = open_on_save("not a save", width: width, height: height)
  expect_in_plain_view(tab, css("p", text: notice), width, height)
  tab.reload()
  expect_in_plain_view(tab, css("p", text: notice), width, height)
  expect tab.stored(:local, "turnip") == "not a save"
  tab.click("Water turnip")
  expect not tab.is_visible(notice) and tab.stored(:local, "turnip.unread") == "not a save"
  tab.reload()
  expect not tab.is_visible(notice) and text_of(tab, ".chores-left") == "1 left today"
}

test "a first visit and a readable save get no notice" {
  tab = if each(true, false) { open_tab("/") } else { open_plot(Plot {}) }
  expect not tab.is_visible(notice)
  tab.reload()
  expect not tab.is_visible(notice)
}
