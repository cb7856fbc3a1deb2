// Works out what's under the pointer.
import ./bulb { patch_angle }
import ./foliage { scissors_radius, stalk_of }
import ./gauge { ring_end }
import ./geometry { Point }
import ./motion { Motion }
import ../rules/outline { Place, patch_count }

pub type Target = patch(Place) | leaf(Place)

// The scissors come first, since those on a young leaf are drawn over the ring.
pub fn target_at(motion: Motion, point: Point, scissors_on: Place?) -> Target? {
  bulb = motion.bulb()
  if scissors_on is some(picked) {
    scissors = stalk_of(bulb, picked, motion.leaves[picked]).blade()
    if point.distance_to(scissors) <= scissors_radius { return :leaf(picked) }
  }

  middle = Point { x: 0.0, y: 0.0 }
  angle = (-point.x).atan2(-point.y)
  if point.distance_to(middle) <= bulb.edge(angle, outside: ring_end).distance_to(middle) {
    return :patch((angle / patch_angle).floor().to_int_clamped().floor_mod(patch_count))
  }

  stalks =
    List.filled_by(patch_count, place => (place, stalk_of(bulb, place, motion.leaves[place])))
  (place, stalk) =
    try stalks.min_by(((_, each)) => each.blade().distance_to(point).to_int_clamped())
  if stalk.blade().distance_to(point) <= 0.3 * stalk.length { :leaf(place) } else { none }
}
