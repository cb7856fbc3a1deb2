// Brief flourishes that answer a chore or a crack. Each is drawn from nothing but its age.
import browser
import math { pi }
import ./bulb { Bulb, angle_of }
import ./foliage { draw_leaf, stalk_of }
import ./geometry { Point, blend, ramp, scatter }
import ./pen { Pen, dot, line, oval, place_at, shape }
import ./shelter { direction_of }
import ./sister_plant { sister_spot }
import ../rules/chore { Chore }
import ../rules/outline { Place }

pub const effect_seconds = 1.1

pub type Happening = chore(Chore) | crack(Place)
pub data Effect { happening: Happening, age: F64 = 0.0 }

pub fn draw_effect(pen: Pen, bulb: Bulb, effect: Effect) {
  progress = effect.age / effect_seconds
  pen.global_alpha = ramp(progress, 1.0, 0.75)
  match effect.happening {
    :chore(:water) => draw_pouring(pen, Point { x: bulb.radius + 50.0, y: -270.0 }, progress)
    :chore(:water_sister) =>
      draw_pouring(pen, Point { x: sister_spot(bulb).x + 55.0, y: -170.0 }, progress)
    :chore(:thin(place)) => draw_clipping(pen, bulb, place, progress)
    :chore(:heap(side)) => {
      foot = Point { x: direction_of(side) * (bulb.radius + 70.0), y: -20.0 }
      draw_spray(pen, "#5b3a24", foot, 0.0, progress)
    }
    :chore(:shade(_)) => {}
    :crack(place) =>
      draw_spray(pen, "#fff3c4", bulb.edge(angle_of(place)), angle_of(place), progress)
  }

  pen.global_alpha = 1
}

fn draw_pouring(pen: Pen, spout: Point, progress: F64) {
  for drop in 0..36 {
    fall = (progress - 0.12 - 0.4 * scatter(drop, 1)) / 0.4
    if not (0.0 < fall < 1.0) { continue }
    x = spout.x - fall * (25.0 + 60.0 * scatter(drop, 2))
    oval(pen, "#4aa8e0", x, spout.y * (1.0 - fall * fall), 2.6, 4.5)
  }

  place_at(pen, spout.x, spout.y, 1.0, -0.6 * ramp(progress, 0.0, 0.2), () => {
    line(pen, "#4d7f8c", 6.0, "M88 2 q30 0 24 24 q-4 14 -22 16")
    line(pen, "#6aa3b0", 9.0, "M4 3 L46 40")
    shape(pen, "#6aa3b0", "M44 -6 h46 l4 58 h-54z M-8 8 l14 -17 l7 20z")
    line(pen, "#4d7f8c", 3.0, "M45 6 h44 M43 42 h48")
  })
}

// A thinned leaf flutters over to the sister plant.
fn draw_clipping(pen: Pen, bulb: Bulb, place: Place, progress: F64) {
  stalk = stalk_of(bulb, place, 1.0)
  way = ramp(progress, 0.0, 1.0)
  x = blend(stalk.base.x, sister_spot(bulb).x + 40.0, way)
  y = stalk.base.y * (1.0 - way) - 110.0 * (way * pi).sin()
  scale = stalk.length / 100.0 * (1.0 - 0.65 * way)
  place_at(pen, x, y, scale, blend(stalk.tilt, -1.5, way), () => draw_leaf(pen, "#7cc25c"))
}

// The angle is measured as it is round the turnip, so 0 is straight up.
fn draw_spray(pen: Pen, color: Str, from: Point, angle: F64, progress: F64) {
  for speck in 0..22 {
    heading = angle + 1.6 * (scatter(speck, 3) - 0.5)
    distance = (70.0 + 170.0 * scatter(speck, 4)) * progress
    y = from.y - heading.cos() * distance + 170.0 * progress * progress
    dot(pen, color, from.x - heading.sin() * distance, y, 2.0 + 4.0 * scatter(speck, 5))
  }
}
