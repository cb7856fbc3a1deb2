// The keyboard's shortcuts.
import widgets/shortcuts { Command }
import ./play
import ./rules/chore { Chore }

pub type Shortcut = onward | grandma | chore(Chore) | thin | undo

pub const commands: List<Command<Shortcut>> = [
  Command { id: :onward, label: "Next day, or next helper", keys: "n" },
  Command { id: :grandma, label: "Ask Grandma", keys: "g" },
  Command { id: :chore(:water_sister), label: "Water sister", keys: "q" },
  Command { id: :chore(:water), label: "Water turnip", keys: "w" },
  Command { id: :chore(:shade(:left)), label: "Shade left", keys: "a" },
  Command { id: :chore(:shade(:right)), label: "Shade right", keys: "s" },
  Command { id: :chore(:heap(:left)), label: "Heap left", keys: "z" },
  Command { id: :chore(:heap(:right)), label: "Heap right", keys: "x" },
  Command { id: :thin, label: "Thin the picked leaf", keys: "t" },
  Command { id: :undo, label: "Undo a chore", keys: "u" },
]

var listener = shortcuts.Listener()

pub fn press(event: KeyEvent) {
  // A key that's held down would use up the chores, or the summer.
  if event.repeat { return }
  shortcut = @listener.press(event, commands) else return
  match shortcut {
    :onward => go_onward()
    :grandma => play.ask_grandma(:key)
    :chore(chore) => play.do_chore(chore, :key)
    :thin => play.do_chore(:thin(play.focus), :key)
    :undo => play.undo_chore(:key)
  }
}

fn go_onward() {
  if play.game.is_growing() {
    play.pass_day(:key)
  } else if play.game.rope is none {
    play.begin_harvest(:key)
  } else {
    play.call_helper(:key)
  }
}
