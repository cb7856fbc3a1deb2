// The saved game, which every tab shares.
import storage
import ./memory
import ./rules/game { Game }
import ./sound

pub fn new_luck() -> u32 { u32(Random.below(1_000_000_000)) }

var first_game = Game(new_luck())

live saved = storage.slot(
  "turnip",
  @first_game,
  shows_notice: false,
  on.outside_change: memory.note(:garden_replaced),
)

pub live game = @saved.value

// A first seed is saved at once, or a reload would bring other weather. A save that can't be read
// is left where it is until the player makes a move.
task keep_first_seed {
  if @saved.found is none and not @saved.is_unreadable {
    @saved.change(_ => {})
  }
}

// Whether the first seed stands in for a save that can't be read.
pub live has_lost_save = @saved.is_unreadable and @saved.found is none

// This is true from a save that fails until one succeeds.
pub live has_unsaved_changes = @saved.has_failed or sound.is_unsaved

// A move is meant for the garden that's on the screen. If another tab has played on, and this one
// hasn't heard yet, the move is dropped and the tab catches up. Returns whether it was made.
pub fn apply(move: fn(edit Game)) -> Bool {
  shown = copy @game
  var next = copy @game
  move(edit next)
  sound.save_again()
  @saved.change(newest => {
    is_current = newest == shown
    if is_current { newest = copy next }
    is_current
  })
}
