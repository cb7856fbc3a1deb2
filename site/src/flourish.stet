// Answers what happens in the garden with a sound and a moment of animation.
import ./picture/effects { Effect, effect_seconds }
import ./rules/chore { Chore }
import ./rules/outline { Place }
import ./sound { Sound }

pub var effects: List<Effect> = []

pub fn show_chore(chore: Chore) {
  @effects.push(Effect { happening: :chore(chore) })
  sound.play(sound_of(chore))
}

// Cracks that open together share one sound, since a sound for each would add up to a blast.
pub fn show_cracks(places: [Place]) {
  for place in places { @effects.push(Effect { happening: :crack(place) }) }
  if not places.is_empty() { sound.play(:crack) }
}

pub fn advance(seconds: F64) {
  for edit effect in @effects { effect.age += seconds }
  @effects.retain(effect => effect.age < effect_seconds)
}

fn sound_of(chore: Chore) -> Sound {
  match chore {
    :water | :water_sister => :pour
    :thin(_) => :snip
    :shade(_) | :heap(_) => :thud
  }
}
