import test_tabs { wait }
import ./helpers { Plot, open_plot, text_of }

with test_tabs, Speaker = Ear {}

type Ear {}

Ear is Speaker {
  fn play(self, _sound: Sound) {}
}

fn heard() -> List<Sound> { Speaker.play.calls.map(call => call.args.sound) }

test "six cracks in one night play one crack's sound" {
  tab = open_plot(Plot { stretches: List.filled_by(6, place => (2 * place, 400)) })
  wait(2s)
  tab.click("Let it split")
  wait(2s)
  expect text_of(tab, ".cracks") == "6" and heard() == [:day, :crack]
}

test "a night sounds the same with any number of cracks, and is silent with the sound off" {
  set_time_limit(120s)
  tab = open_plot(Plot {})
  is_sound_on = each(true, false)
  if not is_sound_on { tab.click("Sound") }
  tab.set_frame_rate(1)
  for cracks in 0..=12 {
    plot = Plot { stretches: List.filled_by(cracks, place => (place, 400)) }
    tab.store(:local, "turnip", plot.json())
    wait(2s)
    earlier = heard().size
    tab.press("n")
    night: List<Sound> = if cracks == 0 { [:day] } else { [:day, :crack] }
    expect text_of(tab, ".cracks") == "{cracks}"
    expect if is_sound_on { heard()[earlier..] == night } else { heard().is_empty() }
  }
}
