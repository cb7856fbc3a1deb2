// The people, both the family and the rivals. Each is drawn facing left, in centimeters, with their
// feet at the origin.
import browser
import ./geometry { Point, blend }
import ./pen { Pen, dot, ink, line, oval, place_at, shape }

pub type Hair = straw_hat | headscarf | pigtails | mustache | bun | cap

pub data Outfit { hair: Hair, accent: Text, coat: Text, below: Text, has_skirt: Bool = false }

// Effort runs from 0, which is standing, to 1, which is leaning right back on the rope.
pub data Pose { effort: F64 = 0.0, stride: F64 = 0.0, cheer: F64 = 0.0 }

pub const hands = Point { x: -30.0, y: -74.0 }

const skin_color = "#f2c4a0"

pub fn draw_person(pen: Pen, outfit: Outfit, pose: Pose) {
  hip = Point { x: 12.0 * pose.effort, y: -52.0 + 7.0 * pose.effort }
  tilt = 0.4 * pose.effort
  shoulder = Point { x: hip.x + 50.0 * tilt.sin(), y: hip.y - 50.0 * tilt.cos() }
  draw_arm(pen, outfit, shoulder, Point {
    x: blend(hands.x + 9.0, 34.0, pose.cheer),
    y: blend(hands.y, -148.0, pose.cheer),
  })

  for foot in [-9.0 - 18.0 * pose.effort + 12.0 * pose.stride, 10.0 - 12.0 * pose.stride] {
    line(
      pen,
      if outfit.has_skirt { "#f4e9d4" } else { outfit.below },
      14.0,
      "M{hip.x + foot * 0.4} {hip.y} L{foot} -10",
    )
    shape(pen, "#43291c", "M{foot + 8.0} 0 v-15 h-15 v5 q-11 1 -11 10z")
  }

  place_at(pen, hip.x, hip.y, 1.0, tilt, () => {
    draw_body(pen, outfit)
    place_at(pen, -2.0, -77.0, 1.0, 0.0, () => draw_head(pen, outfit, pose))
  })

  draw_arm(pen, outfit, shoulder, Point {
    x: blend(hands.x, -40.0, pose.cheer),
    y: blend(hands.y, -140.0, pose.cheer),
  })
}

fn draw_arm(pen: Pen, outfit: Outfit, shoulder: Point, hand: Point) {
  arm = "M{shoulder.x} {shoulder.y} Q{blend(shoulder.x, hand.x, 0.35)} {max(shoulder.y, hand.y) + 2.0} {hand.x} {hand.y}"
  line(pen, "#00000030", 13.0, arm)
  line(pen, outfit.coat, 11.0, arm)
  dot(pen, skin_color, hand.x - 2.0, hand.y, 6.5)
}

fn draw_body(pen: Pen, outfit: Outfit) {
  shape(pen, outfit.coat, "M-22 8 Q-26 -58 0 -61 Q24 -58 22 8z")
  if outfit.has_skirt {
    shape(pen, outfit.below, "M-21 -16 L-31 30 Q0 37 31 30 L21 -16z")
    line(pen, outfit.accent, 3.5, "M-28 23 Q0 30 28 23")
    shape(pen, "#fff8e8", "M-21 -16 L-28 15 Q-16 20 -5 16 L-5 -16z")
  } else {
    line(pen, "#43291c", 4.5, "M-21 -7 H21")
  }
}

fn draw_head(pen: Pen, outfit: Outfit, pose: Pose) {
  dot(pen, skin_color, 0.0, 0.0, 20.0)
  draw_hair(pen, outfit)
  oval(pen, "#ec7f7480", -1.0, 6.0, 4.0 + 2.5 * pose.effort, 3.0 + 2.0 * pose.effort)
  dot(pen, "#e8a684", -19.0, 3.0, 4.5)
  if pose.effort > 0.7 {
    line(pen, ink, 1.8, "M-6 -5 l-6 3 l6 2")
    oval(pen, "#7c2d26", -10.0, 12.0, 3.5, 2.5)
  } else {
    dot(pen, ink, -10.0, -2.0, 2.2)
    line(pen, "#7c2d26", 1.6, "M-14 11 q4 4 8 0")
  }
}

fn draw_hair(pen: Pen, outfit: Outfit) {
  fringe = "M-20 -7 Q-14 -25 5 -22 Q27 -16 19 11 Q8 6 7 -8 Q-6 -12 -20 -7z"
  match outfit.hair {
    :straw_hat => {
      shape(pen, "#f7f4ee", "M-20 6 Q-26 30 -12 40 Q12 32 20 4 L19 -10 H9 Q10 10 -20 6z")
      shape(pen, "#e6bf62", "M-17 -13 Q-16 -35 1 -35 Q18 -35 19 -13z")
      line(pen, outfit.accent, 4.0, "M-15 -18 H17")
      oval(pen, "#d9ad4b", 0.0, -12.0, 33.0, 4.5)
    }
    :headscarf => {
      shape(
        pen,
        outfit.accent,
        "M-21 -6 Q-16 -27 5 -24 Q26 -18 24 4 L32 20 L4 22 l-8 10 l-8 -12 Q16 10 4 -9 Q-8 -14 -21 -6z",
      )
      for (x, y) in [(-5.0, -18.0), (9.0, -15.0), (17.0, -4.0), (14.0, 11.0)] {
        dot(pen, "#fff8e8", x, y, 2.0)
      }
    }
    :pigtails => {
      shape(pen, outfit.accent, fringe)
      line(pen, outfit.accent, 8.0, "M17 -4 q16 4 16 24")
      shape(pen, "#d8392f", "M32 12 l-9 -5 v11z M32 12 l9 -6 v11z")
    }
    :mustache => {
      shape(pen, outfit.accent, "M8 -10 h10 q5 10 0 20 q-9 -5 -10 -20z")
      line(pen, outfit.accent, 4.5, "M-26 7 q6 5 11 1 q7 3 12 -1")
    }
    :bun => {
      shape(pen, outfit.accent, fringe)
      dot(pen, outfit.accent, 13.0, -24.0, 10.0)
    }
    :cap => {
      shape(pen, "#6b4226", fringe)
      shape(pen, outfit.accent, "M-33 -8 l14 -6 Q-12 -29 4 -27 Q21 -24 21 -8z")
    }
  }
}
