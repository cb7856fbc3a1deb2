// The trimmings of the village show. Sizes are in the same units as people's.
import browser
import math { tau }
import ./geometry { scatter }
import ./pen { Pen, dot, letter, line, oval, shape }
import ../rules/judging { Standing }
import ../rules/prize { Prize }

const flag_colors: List<Text> = ["#d8392f", "#ffd24d", "#2f7f9e", "#a9459a", "#5c9a43"]

// A striped tent, with confetti in the air and a swag of bunting for each of its bays.
pub fn draw_marquee(pen: Pen, width: F64, height: F64, bays: Int) {
  bay = width / F64(bays)
  shape(pen, "#d5e9e4", "M0 0 H{width} V{height} H0z")
  for stripe in 0..3 * bays {
    shape(
      pen,
      "#bcdcd8",
      "M{bay * (F64(stripe) + 0.25) / 3.0} 0 h{bay / 6.0} V{height} h{-bay / 6.0}z",
    )
  }

  for piece in 0..(width / 14.0).to_int_clamped() {
    (x, y) = (width * scatter(piece, 1), height * 0.7 * scatter(piece, 2))
    oval(pen, flag_colors[piece % flag_colors.size], x, y, 3.0, 1.0 + 2.0 * scatter(piece, 3))
  }

  for at in 0..bays { draw_bunting(pen, bay * F64(at), bay) }
}

fn draw_bunting(pen: Pen, left: F64, width: F64) {
  flags = (width / 28.0).to_int_clamped()
  for flag in 0..flags {
    (from, to) = (F64(flag) / F64(flags), F64(flag + 1) / F64(flags))
    (x, across) = (left + width * from, width / F64(flags))
    path = "M{x} {sag(from)} L{x + across} {sag(to)} l{-across / 2.0} 28z"
    shape(pen, flag_colors[flag % flag_colors.size], path)
  }

  line(
    pen,
    "#6d4620",
    2.0,
    "M{left} {sag(0.0)} q{width / 2.0} {2.0 * (sag(0.5) - sag(0.0))} {width} 0",
  )
}

// How far down a swag hangs, this far along it.
fn sag(along: F64) -> F64 { 3.0 + 80.0 * along * (1.0 - along) }

// The bench's top is at the origin.
pub fn draw_bench(pen: Pen, width: F64, depth: F64) {
  shape(pen, "#86307f", "M0 0 H{width} V{depth} H0z")
  for scallop in 0..=(width / 24.0).to_int_clamped() {
    oval(pen, "#fffaee", 24.0 * F64(scallop), 10.0, 12.0, 10.0)
  }

  shape(pen, "#fffaee", "M0 0 H{width} v10 H0z")
}

// A heap of straw for a turnip to sit in.
pub fn draw_straw(pen: Pen, radius: F64) {
  oval(pen, "#d9ad4b", 0.0, 0.0, radius * 0.85, radius * 0.55)
  var stalks = ""
  for stalk in 0..26 {
    across = F64(stalk) / 12.5 - 1.0
    rise = radius * (0.25 + 0.25 * scatter(stalk, 4))
    stalks.add("M{across * radius * 0.6} 0 l{across * radius * 0.4} {-rise}")
  }

  line(pen, "#a9783f", radius * 0.025, stalks)
}

// These match the rosettes in the style sheet.
table color_of(prize: Prize) -> Str {
  :thanks              => "#8a7f78"
  :commended           => "#5c9a43"
  :third               => "#c9861a"
  :second              => "#2f6fae"
  :first               => "#c8302a"
  :champion or :legend => "#86307f"
}

pub fn draw_rosette(pen: Pen, standing: Standing) {
  color = color_of(standing.prize())
  ribbons = "M-14 10 l-9 36 l10 -5 l6 9 L0 14 l7 36 l6 -9 l10 5 l-9 -36z"
  line(pen, "#ffd24d", 4.0, ribbons)
  shape(pen, color, ribbons)
  for pleat in 0..14 {
    angle = tau * F64(pleat) / 14.0
    dot(pen, "#ffd24d", 20.0 * angle.sin(), 20.0 * angle.cos(), 6.0)
  }

  dot(pen, color, 0.0, 0.0, 20.0)
  letter(pen, "#fff", "bold 28px sans-serif", "{standing.rank}", 0.0, 10.0)
}
