// Works out what's under the pointer.
import ./foliage { stalk_of }
import ./gauge { patch_at }
import ./geometry { Point }
import ./motion { Motion }
import ./scissors { scissors_radius, scissors_spot }
import ../rules/outline { Place, patch_count }

pub type Target = patch(Place) | leaf(Place)

// The ring and its tags come first, since they're drawn over the leaves.
pub fn target_at(motion: Motion, point: Point, tagged: [Place], scissors_on: Place?) -> Target? {
  bulb = motion.bulb()
  if patch_at(bulb, tagged, point) is some(patch) { return :patch(patch) }
  if scissors_on is some(picked) {
    scissors = scissors_spot(motion, picked, tagged)
    if point.distance_to(scissors) <= scissors_radius { return :leaf(picked) }
  }

  stalks =
    List.filled_by(patch_count, place => (place, stalk_of(bulb, place, motion.leaves[place])))
  (place, stalk) =
    try stalks.min_by(((_, each)) => each.blade().distance_to(point).to_int_clamped())
  if stalk.blade().distance_to(point) <= 0.3 * stalk.length { :leaf(place) } else { none }
}
