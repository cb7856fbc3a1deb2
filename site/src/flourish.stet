// Answers what happens in the garden with a sound and a moment of animation.
import ./picture/effects { Effect, Happening, effect_seconds }
import ./sound { Sound }

pub var effects: List<Effect> = []

pub fn start(happening: Happening) {
  @effects.push(Effect { happening })
  sound.play(sound_of(happening))
}

pub fn advance(seconds: F64) {
  for edit effect in @effects { effect.age += seconds }
  @effects.retain(effect => effect.age < effect_seconds)
}

fn sound_of(happening: Happening) -> Sound {
  match happening {
    :chore(:water) | :chore(:water_sister) => :pour
    :chore(:thin(_)) => :snip
    :chore(_) => :thud
    :crack(_) => :crack
  }
}
