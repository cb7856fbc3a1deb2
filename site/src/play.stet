// The game that's being played, and what the player can do to it.
import ./rules/game { Game }

pub var game = Game(new_luck())
pub live garden = @game.garden()

fn new_luck() -> u32 { u32(Random.below(1_000_000_000)) }

pub fn pass_day() { @game.pass_day() }
