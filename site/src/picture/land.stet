// The hills, the house and the fence, and the soil in cross-section.
import browser
import ./camera { Frame }
import ./geometry { ramp, rgb, scatter }
import ./motion { Motion }
import ./pen { Pen, dot, line, oval, place_at, shape }

pub fn draw_countryside(pen: Pen, frame: Frame, motion: Motion) {
  gloom = motion.air.rain * 0.45
  draw_hill(pen, frame, rgb(0xb5d2a6).toward(rgb(0x5c7580), gloom).css(), 135.0, 0.6)
  place_at(pen, -415.0, -92.0, 0.75, 0.0, () => draw_house(pen))
  for x in [-680.0, -540.0, -490.0, 415.0, 480.0, 790.0, 1240.0] {
    place_at(pen, x, -62.0, 0.8 + 0.4 * (x * 0.7).sin().abs(), 0.0, () => draw_tree(pen))
  }

  draw_hill(pen, frame, rgb(0x97bf7c).toward(rgb(0x4a6660), gloom).css(), 84.0, 3.4)

  // The fence fades at the harvest, so that the smaller pets can be seen.
  pen.global_alpha = 1.0 - 0.75 * motion.harvest
  draw_fence(pen, frame, motion.bulb().folk_scale() * 0.55)
  pen.global_alpha = 1
}

fn draw_hill(pen: Pen, frame: Frame, color: Str, height: F64, phase: F64) {
  var path = "M{frame.left} 1"
  for step in 0..=40 {
    x = frame.left + frame.width() * F64(step) / 40.0
    path.add("L{x} {-height - 20.0 * (x / 190.0 + phase).sin()}")
  }

  shape(pen, color, "{path} V1z")
}

fn draw_house(pen: Pen) {
  shape(pen, "#9c6b55", "M20 -112 h14 v36 h-14z")
  shape(pen, "#f6ead0", "M-48 30 v-88 l48 -44 l48 44 v88z")
  line(pen, "#b9573f", 12.0, "M-56 -54 L0 -106 L56 -54")
  shape(pen, "#6d9bb0", "M-32 -48 h20 v24 h-20z M12 -48 h20 v24 h-20z")
  dot(pen, "#6d9bb0", 0.0, -72.0, 7.0)
}

fn draw_tree(pen: Pen) {
  line(pen, "#8b7a5c", 7.0, "M0 10 V-70")
  oval(pen, "#82b07c", 0.0, -88.0, 30.0, 42.0)
  oval(pen, "#92bd88", -8.0, -96.0, 18.0, 28.0)
}

pub fn draw_fence(pen: Pen, frame: Frame, scale: F64) {
  line(
    pen,
    "#cdbb94",
    7.0 * scale,
    "M{frame.left} {-16.0 * scale} H{frame.right} M{frame.left} {-44.0 * scale} H{frame.right}",
  )
  place_at(pen, 0.0, 0.0, scale, 0.0, () => {
    var pickets = ""
    for post in cells(frame.left / scale, frame.right / scale, 30.0) {
      pickets.add("M{post * 30} 0 v{-58.0 - 6.0 * scatter(post, 1)} l8 -9 l8 9 V0z")
    }

    shape(pen, "#e9dcba", pickets)
  })
}

// The numbers of the cells of this width that cover a span.
fn cells(from: F64, to: F64, width: F64) -> List<Int> {
  first = (from / width).floor().to_int_clamped() - 1
  List.filled_by(((to - from) / width).to_int_clamped(0, 500) + 3, step => first + step)
}

// Soil is pale when it's dry, and dark when it's wet.
pub fn soil_color(moisture: F64) -> Text { rgb(0xb88e5f).toward(rgb(0x4d3122), moisture).css() }

pub fn draw_soil(pen: Pen, frame: Frame, motion: Motion) {
  shape(
    pen,
    soil_color(motion.moisture),
    "M{frame.left} 0 H{frame.right} V{frame.bottom} H{frame.left}z",
  )
  for depth in [80.0, 165.0, 245.0] { draw_stratum(pen, frame, depth) }
  columns = cells(frame.left, frame.right, 46.0)
  for column in columns { draw_stones(pen, column) }
  draw_dry_cracks(pen, columns, ramp(motion.moisture, 0.36, 0.1))
  draw_worm(pen, motion.time)
  draw_turf(pen, frame, motion)
}

fn draw_stratum(pen: Pen, frame: Frame, depth: F64) {
  var path = "M{frame.left} {frame.bottom}"
  for step in 0..=40 {
    x = frame.left + frame.width() * F64(step) / 40.0
    path.add("L{x} {depth + 10.0 * (x / 90.0 + depth).sin()}")
  }

  shape(pen, "#24120a20", "{path} V{frame.bottom}z")
}

fn draw_stones(pen: Pen, column: Int) {
  for row in 0..4 {
    x = (F64(column) + scatter(column, row)) * 46.0
    y = 22.0 + (F64(row) + scatter(column, row + 10)) * 85.0
    size = 1.5 + 8.0 * scatter(column, row + 20).powi(4)
    oval(pen, "#f3dfbd2b", x, y, size * 1.4, size)
  }
}

fn draw_dry_cracks(pen: Pen, columns: [Int], dryness: F64) {
  if dryness < 0.02 { return }
  for column in columns {
    place_at(pen, F64(column) * 46.0, 4.0, dryness * (0.3 + scatter(column, 7)), 0.0, () => {
      shape(pen, "#4d312290", "M-4 0 l5 14 l-5 12 l7 22 l-2 -22 l6 -12 l-3 -14z")
    })
  }
}

fn draw_worm(pen: Pen, time: F64) {
  var path = "M"
  for ring in 0..12 {
    path.add("{-345 + ring * 5} {172.0 + 5.0 * (F64(ring) * 0.8 - time * 2.0).sin()} ")
  }

  line(pen, "#dc9484", 7.0, path)
}

fn draw_turf(pen: Pen, frame: Frame, motion: Motion) {
  color = rgb(0xb5ad55).toward(rgb(0x5c9a43), ramp(motion.moisture, 0.0, 0.5)).css()
  var blades = "M{frame.left} -2 H{frame.right} v8 H{frame.left}z"
  for tuft in cells(frame.left, frame.right, 17.0) {
    lean = 3.0 + 3.0 * (motion.time * 1.3 + F64(tuft)).sin()
    blades.add("M{tuft * 17} 0 l{lean} {-7.0 - 10.0 * scatter(tuft, 8)} L{tuft * 17 + 8} 0z")
  }

  shape(pen, color, blades)
}
