import test_tabs { css, open_tab }

with test_tabs

test "the days pass one at a time" {
  tab = open_tab("/")
  expect tab.texts(css(".date")) == ["Day 1 of 42"]
  tab.click("Next day")
  expect tab.texts(css(".date")) == ["Day 2 of 42"]
}

test "the sound can be turned off, and stays off" {
  tab = open_tab("/")
  expect tab.attribute("Sound", "aria-pressed") == "true"
  tab.click("Sound")
  tab.reload()
  expect tab.attribute("Sound", "aria-pressed") == "false"
}
