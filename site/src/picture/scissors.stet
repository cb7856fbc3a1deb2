// The scissors, which mark the leaf that a click would thin.
import browser
import math { tau }
import ./bulb { Bulb }
import ./foliage { stalk_of }
import ./gauge { patch_at }
import ./geometry { Point }
import ./motion { Motion }
import ./pen { Pen, dot, ink, line, place_at }
import ../rules/outline { Place }

pub const scissors_radius = 16.5

// They lie on the leaf's blade. If the ring or a tag is there, they rise until they're clear.
pub fn scissors_spot(motion: Motion, place: Place, tagged: [Place]) -> Point {
  bulb = motion.bulb()
  var spot = stalk_of(bulb, place, motion.leaves[place]).blade()
  while touches_ring(bulb, tagged, spot) { spot.y -= 2.0 }
  spot
}

fn touches_ring(bulb: Bulb, tagged: [Place], spot: Point) -> Bool {
  List
    .filled_by(24, step => spot.moved(tau * F64(step) / 24.0, scissors_radius + 2.0))
    .any(point => patch_at(bulb, tagged, point) is not none)
}

pub fn draw_scissors(pen: Pen, at: Point) {
  place_at(pen, at.x, at.y, 1.0, 0.0, () => {
    dot(pen, ink, 0.0, 0.0, scissors_radius)
    dot(pen, "#fffaee", 0.0, 0.0, scissors_radius - 1.5)
    line(
      pen,
      ink,
      2.0,
      "M-4 -3 L8 8 M-4 3 L8 -8 M-4 -3 a3 3 0 1 0 -0.1 0.1 M-4 3 a3 3 0 1 1 -0.1 -0.1",
    )
  })
}
