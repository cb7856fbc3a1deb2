import test_tabs { wait }
import ./helpers { Plot, open_plot, text_of }

with test_tabs, Speaker = Ear {}

type Ear {}

Ear is Speaker {
  fn play(self, _sound: Sound) {}
}

fn heard() -> List<Sound> { Speaker.play.calls.map(call => call.args.sound) }

test "six cracks in one night play one crack's sound" {
  tab = open_plot(Plot { stretches: List.filled_by(6, place => (2 * place, 400)) })
  wait(2s)
  tab.click("Let it split")
  wait(2s)
  expect text_of(tab, ".cracks") == "6" and heard() == [:day, :crack]
}
