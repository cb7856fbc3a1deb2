// Heaped soil and parasols. Each is drawn for the right side, and mirrored for the left.
import browser
import ./bulb { Bulb, patch_angle }
import ./land { soil_color }
import ./pen { Pen, dot, line, place_at, shape }
import ../rules/weather { Side }

pub fn direction_of(side: Side) -> F64 {
  if side == :left { -1.0 } else { 1.0 }
}

// Each heap brings the soil up past one more patch.
pub fn draw_mound(pen: Pen, bulb: Bulb, side: Side, heaps: F64, moisture: F64) {
  if heaps < 0.02 { return }
  top = bulb.edge(-direction_of(side) * (3.0 - heaps) * patch_angle)
  peak = top.x.abs() + 42.0
  foot = bulb.radius * 1.07 + 74.0 + 14.0 * heaps
  slope = "M0 {top.y} H{peak} C{foot - 15.0} {top.y} {foot - 30.0} 0 {foot + 20.0} 0"
  pen.save()
  pen.scale(direction_of(side), 1)
  shape(pen, soil_color(moisture), "{slope} v8 H0z")
  line(pen, "#24120a50", 2.0, slope)
  pen.restore()
}

pub fn draw_parasol(pen: Pen, bulb: Bulb, side: Side, openness: F64, time: F64) {
  if openness < 0.02 { return }
  foot = bulb.radius * 1.07 + 64.0
  x = bulb.radius * 0.5 + 84.0
  y = -(bulb.radius * 1.05 + 165.0) * (0.6 + 0.4 * openness)
  pen.save()
  pen.scale(direction_of(side), 1)
  pen.global_alpha = openness
  shape(pen, "#1c2b4a20", "M{x - 122.0} {y - 40.0} L{x + 122.0} {y + 40.0} L{foot + 30.0} 0 H0z")
  line(pen, "#7a5536", 5.0, "M{foot} 4 Q{foot} {y * 0.45} {x - 16.0} {y + 60.0} L{x} {y}")
  place_at(
    pen,
    x,
    y,
    0.4 + 0.6 * openness,
    0.32 + 0.012 * (time * 1.1).sin(),
    () => draw_canopy(pen),
  )
  pen.restore()
}

fn draw_canopy(pen: Pen) {
  dot(pen, "#7a5536", 0.0, -64.0, 5.0)
  for stripe in 0..6 {
    left = -129.0 + 43.0 * F64(stripe)
    right = left + 43.0
    gore = "M0 -62 Q{left * 0.85} -56 {left} 0 q21.5 15 43 0 Q{right * 0.85} -56 0 -62z"
    shape(pen, if stripe % 2 == 0 { "#2f7f9e" } else { "#fff6e2" }, gore)
  }
}
