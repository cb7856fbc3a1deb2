import test_tabs { css, wait }
import ./helpers/gardeners { idle_until, like_vera_until }
import ./helpers/page { call_helpers, open_game, open_plot, text_of, wait_out_warning }
import ./helpers/plots { Plot }

with test_tabs, Speaker = Ear {}

type Ear {}

Ear is Speaker {
  fn play(self, _sound: Sound) {}
}

fn heard() -> List<Sound> { Speaker.play.calls.map(call => call.args.sound) }

test "each chore, a night and a harvest have their sounds, and an undo has none" {
  tab = open_game(idle_until(28))
  for key in "w u q u t u a u z u".words() { tab.press(key) }
  chores: List<Sound> = [:pour, :pour, :snip, :thud, :thud]
  expect heard() == chores
  wait_out_warning(tab)
  tab.click("Let it split")
  wait(400ms)
  for label in ["Harvest early", "Fetch the rope"] { tab.click(label) }
  call_helpers(tab, 2)
  expect heard() == chores + [:day, :crack, :heave, :heave, :fanfare]
}

test "six cracks in one night play one crack's sound" {
  tab = open_plot(Plot { stretches: List.filled_by(6, place => (2 * place, 400)) })
  wait(2s)
  tab.click("Let it split")
  wait(2s)
  expect text_of(tab, ".cracks") == "6" and heard() == [:day, :crack]
}

test "a night sounds the same with any number of cracks, and is silent with the sound off" {
  set_time_limit(120s)
  tab = open_plot(Plot {})
  is_sound_on = each(true, false)
  if not is_sound_on { tab.click("Sound") }
  tab.set_frame_rate(1)
  for cracks in 0..=12 {
    plot = Plot { stretches: List.filled_by(cracks, place => (place, 400)) }
    tab.store(:local, "turnip", plot.json())
    wait(2s)
    earlier = heard().size
    tab.press("n")
    night: List<Sound> = if cracks == 0 { [:day] } else { [:day, :crack] }
    expect text_of(tab, ".cracks") == "{cracks}"
    expect if is_sound_on { heard()[earlier..] == night } else { heard().is_empty() }
  }
}

test "a rival's crack brings no warning or sound" {
  // Ivan's first crack opens tonight, and the player's turnip is in no danger.
  day = List
      .filled_by(35, at => at + 1)
      .first_where(day => idle_until(day + 1).over_the_fence().entries[1].card.cracks > 0)
    else panic("Ivan's turnip cracks")
  tab = open_game(like_vera_until(day))
  expect tab.count(css(".alarming")) == 0
  tab.click("Next day")
  wait(2s)
  expect heard() == [:day] and not tab.has_text(css(".speech"), "Crack!")
  tab.click("Over the fence")
  expect tab.texts(css(".entries li:nth-child(2) dd"))[2] != "0"
}

test "Grandma's week sounds like one night, and she's silent if she doesn't stay" {
  tab = open_plot(Plot { stretches: [(1, 400), (7, 450)] })
  wait(2s)
  tab.press("g")
  expect text_of(tab, ".date") == "Day 21 of 42" and heard().is_empty()
  tab.store(:local, "turnip", Plot { stretches: [(1, 400), (7, 400)] }.json())
  wait(2s)
  tab.press("g")
  expect text_of(tab, ".date, .cracks") == "Day 28 of 42 | 2" and heard() == [:day, :crack]
}
