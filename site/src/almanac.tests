import test_tabs { open_tab, wait }
import ./helpers { Plot, open_plot, text_of }

with test_tabs

test "the almanac starts empty" {
  tab = open_tab("/")
  tab.click("Almanac")
  expect tab.is_visible("No turnip has come up yet.")
}

test "the almanac lists each year once, both before and after the next seed is sown" {
  tab = open_plot(Plot { day: 42, flesh: 4000, years: [(612, 2, 12)], ripeness: 30 })
  tab.click("Fetch the rope")
  tab.click("Call Grandpa")
  wait(2s)
  rows = "1 | 612 | 2 | 12 | First prize | 2 | 30 | 0 | 1 | Thanks for coming"
  tab.click("Almanac")
  expect text_of(tab, "tbody td") == rows
  tab.click("Back to the garden")
  tab.click("Sow for vigor: more sugar")
  tab.click("Almanac")
  expect text_of(tab, "tbody td") == rows
  expect tab.is_visible("This year's seed has vigor 1 and suppleness 0.")
}
