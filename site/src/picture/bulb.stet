// The turnip's shape on the stage. Its middle is the origin, and y runs downward.
import math { pi, tau }
import ./geometry { Point, blend, ramp }
import ../rules/outline { Place, patch_count }

// Angles start at the crown and run down the left side, as the patches do.
pub const patch_angle = tau / F64(patch_count)

pub fn angle_of(place: Place) -> F64 { (F64(place) + 0.5) * patch_angle }

pub data Bulb { radius: F64, radii: List<F64> }

// The view backs away as the turnip grows, so a seedling can be seen and a giant still fits.
pub fn Bulb.new(flesh: [F64]) -> Bulb {
  mean = flesh.sum() / F64(patch_count)
  radius = 200.0 - 155.0 * (-mean / 8500.0).exp()
  Bulb { radius, radii: flesh.map(each => radius * each / mean) }
}

// How large people and fences are drawn. They shrink as the view backs away.
pub fn Bulb.folk_scale(self) -> F64 { 2.55 - @radius / 112.0 }

// A point on the outline, or that far outside it.
pub fn Bulb.edge(self, angle: F64, outside: F64 = 0.0) -> Point {
  radius = @radius_at(angle) * turnip_profile(angle) + outside
  Point { x: -angle.sin() * radius, y: -angle.cos() * radius }
}

// A spline through the patches, so that the outline has no corners.
fn Bulb.radius_at(self, angle: F64) -> F64 {
  position = angle / patch_angle - 0.5
  first = position.floor().to_int_clamped()
  near = List.filled_by(4, step => @radii[(first + step - 1).floor_mod(patch_count)])
  part = position - position.floor()
  left = blend(
    blend(near[0], near[1], (part + 2.0) / 3.0),
    blend(near[1], near[2], (part + 1.0) / 3.0),
    (part + 1.0) / 2.0,
  )
  right = blend(
    blend(near[1], near[2], (part + 1.0) / 3.0),
    blend(near[2], near[3], part / 3.0),
    part / 2.0,
  )
  blend(left, right, part)
}

// A turnip is flat on top, broad in the shoulder, and tapers to its root.
fn turnip_profile(angle: F64) -> F64 {
  from_root = (angle.floor_mod(tau) - pi).abs()
  0.9
    + 0.17 * angle.sin().powi(2)
    + 0.25 * (-from_root * 3.2).exp()
    + 0.03 * ramp(from_root, 1.5, 0.0)
}

// SVG path data for a stretch of the outline.
pub fn Bulb.arc(self, from: F64, to: F64, outside: F64 = 0.0) -> Text {
  steps = ((to - from).abs() / patch_angle * 8.0).round().to_int_clamped(1, 200)
  var path = ""
  for step in 0..=steps {
    point = @edge(blend(from, to, F64(step) / F64(steps)), outside: outside)
    path.add("{point.x.to_fixed(1)} {point.y.to_fixed(1)} ")
  }

  path
}
