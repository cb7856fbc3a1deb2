// What the page remembers from one move to the next, but doesn't save.
import ./rules/outline { Place }

data Memory {
  picked: Place? = none,
  // The cracks that opened last night, or in Grandma's stay if she has just left.
  cracks: List<Place> = [],
  // How many days Grandma stayed, if asking her was the last move.
  stay: Int? = none,
}

pub type Occasion =
  | patch_picked(Place)
  | night_passed(cracks: List<Place>)
  | grandma_stayed(days: Int, cracks: List<Place>)
  | grandma_refused
  | leaf_thinned(place: Place, is_any_splitting: Bool)
  | other_move
  | garden_replaced

// Each line has all that's remembered afterward. Whatever it leaves out is forgotten.
fn Memory.after(self, occasion: Occasion) -> Memory {
  match occasion {
    :patch_picked(place) => Memory { picked: place, cracks: @cracks, stay: @stay }
    :night_passed(cracks) => Memory { cracks }
    :grandma_stayed(days, cracks) => Memory { cracks, stay: days }
    :grandma_refused => Memory { picked: @picked, cracks: @cracks, stay: 0 }

    // The thinned patch stays in view to show what good it did, unless another needs saving.
    :leaf_thinned(place, false) => Memory { picked: place, cracks: @cracks }
    :leaf_thinned(_, true) => Memory { cracks: @cracks }
    :other_move => Memory { picked: @picked, cracks: @cracks }
    :garden_replaced => Memory {}
  }
}

var memory = Memory {}
pub live picked_patch = @memory.picked
pub live fresh_cracks = @memory.cracks
pub live grandmas_stay = @memory.stay

pub fn note(occasion: Occasion) { @memory = @memory.after(occasion) }
