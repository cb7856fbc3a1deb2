import test_tabs { BrowserTab, css, wait }
import ./helpers/gardeners { idle_until }
import ./helpers/page { open_game, text_of }

with test_tabs

// The speaker, if there is one, and then the words.
fn line_on(tab: BrowserTab) -> List<Text> { tab.texts(css(".speech strong, .speech span")) }

test "on the rope, a helper speaks while they heave, and the storyteller has no name" {
  tab = open_game(idle_until(29))
  expect line_on(tab)[0] == "Grandpa"
  for label in ["Harvest early", "Fetch the rope"] { tab.click(label) }
  expect line_on(tab) == ["And so the day came to pull up the turnip."]
  tab.click("Call Grandpa")
  expect line_on(tab) == ["Grandpa", "Stand back. I've pulled a turnip before."]
  wait(1500ms)
  expect line_on(tab) == ["He pulled and pulled, but the turnip would not come out."]
  tab.click("Call Grandma")
  expect line_on(tab) == ["Grandma", "Bend your knees, you old goat."]
  wait(1500ms)
  expect line_on(tab) == ["Grandma took hold, and out came the turnip!"]
  expect text_of(tab, ".figures dd") == "90 kg | 38 kg | 160 kg"
}
