// The twelve leaves, which fan out from the crown in the order of the patches that they feed.
import browser
import ./bulb { Bulb }
import ./geometry { Point, ramp, rgb, scatter }
import ./motion { Motion }
import ./pen { Pen, line, place_at, shape }
import ../rules/outline { Place, depth_of, patch_count }

// The tilt is clockwise from straight up.
pub data Stalk { base: Point, tilt: F64, length: F64 }

// The middle of the leaf's blade.
pub fn Stalk.blade(self) -> Point { @base.moved(@tilt, 0.76 * @length) }

pub fn stalk_of(bulb: Bulb, place: Place, size: F64) -> Stalk {
  spread = (F64(place) + 0.5) / F64(patch_count) * 2.0 - 1.0
  crown = bulb.edge(0.0)
  stagger = if depth_of(place) % 2 == 0 { 0.84 } else { 1.04 }
  Stalk {
    base: Point { x: spread * bulb.radius * 0.17, y: crown.y + 8.0 },
    tilt: spread * 1.3,
    length: (150.0 + 0.36 * bulb.radius) * stagger * (0.26 + 0.74 * size.sqrt()),
  }
}

// The longer leaves go behind the shorter ones.
const back_to_front: List<Place> = [1, 10, 3, 8, 5, 6, 0, 11, 2, 9, 4, 7]

pub fn draw_foliage(pen: Pen, bulb: Bulb, motion: Motion, picked: Place?) {
  thirst = ramp(motion.moisture, 0.34, 0.05)
  for order, place in back_to_front {
    stalk = stalk_of(bulb, place, motion.leaves[place])
    breeze = (0.02 + 0.05 * motion.air.rain) * (motion.time * 1.4 + F64(place) * 0.9).sin()
    green = rgb(0x2f7440).toward(rgb(0x6cb452), F64(order / 6) * 0.6 + 0.4 * scatter(place, 3))
    color = green.toward(rgb(0xb3ac4e), thirst * 0.6).css()
    tilt = stalk.tilt * (1.0 + 0.1 * thirst) + breeze
    place_at(pen, stalk.base.x, stalk.base.y, stalk.length / 100.0, tilt, () => {
      if picked == place { line(pen, "#fffaee", 4.0, leaf_path) }
      draw_leaf(pen, if picked == place { "#8ccb4f" } else { color })
    })
  }
}

// A lobed leaf, 100 long, that points up from the origin.
const leaf_path = """
  M0 -28 q-9 1 -7 -8 q1 -3 4 -4 q-12 -1 -9 -10 q1 -3 5 -4 q-12 -4 -9 -16 q-2 -12 5 -19 q3 -10 11 -11
  q8 1 11 11 q7 7 5 19 q3 12 -9 16 q4 1 5 4 q3 9 -9 10 q3 1 4 4 q2 9 -7 8z
  """

pub fn draw_leaf(pen: Pen, color: Str) {
  shape(pen, color, leaf_path)
  line(pen, "#1d4a2a66", 0.7, leaf_path)
  line(pen, "#b9dc8f", 2.4, "M0 0 V-50")
  line(pen, "#b9dc8f", 1.3, "M0 -50 V-92")
  line(pen, "#b9dc8f90", 0.8, "M-10 -70 L0 -58 L10 -70 M-9 -82 L0 -71 L9 -82 M-5 -91 L0 -83 L5 -91")
  line(pen, "#a8528f", 2.6, "M0 0 V-11")
}
