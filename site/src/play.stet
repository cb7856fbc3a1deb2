// The game that's being played, and what the player can do to it.
import storage
import ./rules/game { Game }

var first_game = Game(new_luck())
live saved = storage.slot("turnip", @first_game)

pub live game = @saved.value
pub live garden = @game.garden()

fn new_luck() -> u32 { u32(Random.below(1_000_000_000)) }

// A move is meant for the garden that's on the screen. If another tab has played on, and this one
// hasn't heard yet, the move is dropped and the tab catches up.
fn make_move(move: fn(edit Game)) {
  shown = copy @game
  var next = copy @game
  move(edit next)
  @saved.change(newest => if newest == shown { newest = copy next })
}

pub fn pass_day() { make_move(game => game.pass_day()) }
