// The sister plant, whose flowers turn to pods as she ripens.
import browser
import math { tau }
import ./bulb { Bulb }
import ./foliage { draw_leaf }
import ./geometry { Point, ramp }
import ./pen { Pen, dot, ink, line, oval, place_at, shape }
import ../rules/sister { most_pods, ripeness_per_pod }

pub fn sister_spot(bulb: Bulb) -> Point { Point { x: -262.0 - bulb.radius * 0.3, y: 0.0 } }

pub fn draw_sister(pen: Pen, bulb: Bulb, ripeness: F64, is_thirsty: Bool, time: F64) {
  spot = sister_spot(bulb)
  droop = if is_thirsty { 1.55 } else { 1.0 }
  place_at(pen, spot.x, spot.y, 0.7 + bulb.radius / 500.0 + ripeness / 600.0, 0.0, () => {
    for pod in 0..most_pods {
      lean = (F64(pod) - 1.0) * 0.24 + 0.03 * (time + F64(pod)).sin()
      place_at(
        pen,
        0.0,
        -20.0,
        1.0,
        lean,
        () => draw_stem(pen, ripeness / F64(ripeness_per_pod) - F64(pod)),
      )
    }

    for tilt in [-0.95, 0.95, -0.45, 0.45] {
      green = if is_thirsty { "#a9a94c" } else { "#4f9c4a" }
      place_at(pen, 0.0, -20.0, 0.56, tilt * droop, () => draw_leaf(pen, green))
    }

    draw_root(pen, is_thirsty)
  })
}

// A stem rises and flowers as its progress nears 1, and then bears a pod.
fn draw_stem(pen: Pen, progress: F64) {
  if progress <= 0.0 { return }
  top = -40.0 - 50.0 * min(progress, 1.0)
  line(pen, "#5e9a48", 2.5, "M0 0 V{top}")
  if progress > 0.99 {
    oval(pen, "#8a6124", 0.0, top - 12.0, 7.0, 18.0)
    oval(pen, "#e2b455", 0.0, top - 12.0, 5.5, 16.5)
    for seed in 0..3 { dot(pen, "#8a6124", 0.0, top - 4.0 - 8.0 * F64(seed), 2.4) }
    return
  }

  size = 2.0 + 3.5 * ramp(progress, 0.0, 0.8)
  for petal in 0..4 {
    angle = tau * (F64(petal) + 0.5) / 4.0
    dot(pen, "#ffdc3e", size * angle.cos(), top + size * angle.sin(), size)
  }

  dot(pen, "#c98a1c", 0.0, top, 2.2)
}

fn draw_root(pen: Pen, is_thirsty: Bool) {
  outline = "M0 -22 C34 -22 34 16 0 28 C-34 16 -34 -22 0 -22z"
  line(pen, "#efdfbd", 2.5, "M0 26 q5 12 -2 24")
  shape(pen, "#fbf0da", outline)
  shape(pen, "#a9459a", "M-24 -7 Q-19 -22 0 -22 Q19 -22 24 -7 Q0 0 -24 -7z")
  line(pen, "#4c1f4a", 1.8, outline)
  for x in [-7.0, 7.0] { dot(pen, ink, x, 4.0, 2.0) }
  line(pen, ink, 1.4, if is_thirsty { "M-4 13 q4 -4 8 0" } else { "M-4 10 q4 5 8 0" })
}
