// The turnip itself: its flesh, the sugar that flows into it, and the state of its skin.
import browser
import math { tau }
import ./bulb { Bulb, angle_of, patch_angle }
import ./geometry { Point, blend, scatter }
import ./pen { Pen, dot, ink, line, oval, place_at, shape }
import ../rules/garden { Garden }
import ../rules/outline { Place, patch_count }
import ../rules/skin { stiffest }

pub type Mood = content | uneasy | alarmed

pub fn draw_turnip(pen: Pen, bulb: Bulb, garden: Garden, mood: Mood, time: F64) {
  outline = "M{bulb.arc(0.0, tau)}z"
  draw_roots(pen, bulb)
  pen.save()
  pen.clip(Path2D(outline))
  draw_flesh(pen, bulb)
  for place in 0..patch_count { draw_cork(pen, bulb, place, stiffness(garden, place)) }

  pen.restore()
  line(pen, "#4c1f4a", 2.5, outline)
  for place, patch in garden.patches {
    if patch.is_cracked { draw_crack(pen, bulb, place) }
  }

  place_at(pen, 0.0, bulb.radius * 0.16, bulb.radius / 100.0, 0.0, () => draw_face(pen, mood, time))
}

// From 0 for skin at its best, to 1 for the stiffest that there is.
fn stiffness(garden: Garden, place: Place) -> F64 {
  best = garden.seed.best_stretch()
  F64(best - garden.patches[place].stretch) / F64(best - stiffest)
}

fn draw_roots(pen: Pen, bulb: Bulb) {
  tip = bulb.edge(tau / 2.0)
  place_at(pen, tip.x, tip.y, 0.35 + bulb.radius / 190.0, 0.0, () => {
    shape(pen, "#efdfbd", "M-13 -14 Q-1 16 6 36 Q9 52 -3 74 Q14 54 11 34 Q7 14 13 -14z")
    line(
      pen,
      "#efdfbdb0",
      1.4,
      "M4 22 q-16 6 -28 24 M9 34 q16 2 26 18 M8 52 q-12 0 -20 10 M7 10 q22 0 36 14",
    )
  })
}

fn draw_flesh(pen: Pen, bulb: Bulb) {
  size = bulb.radius
  blush = pen.create_radial_gradient(0, -size * 1.9, size, 0, -size * 1.9, size * 3.0)
  for (stop, color) in [
    (0.0, "#6f2372"), (0.3, "#a9459a"), (0.42, "#dc9cc4"), (0.52, "#fdf4e3"), (1.0, "#efdcb4"),
  ] {
    blush.add_color_stop(stop, color)
  }

  pen.fill_style = blush
  pen.fill_rect(-2.0 * size, -2.0 * size, 4.0 * size, 4.0 * size)
  line(pen, "#5b2a4418", size * 0.3, "M{bulb.arc(2.6, 5.6)}")
  line(pen, "#ffffff50", size * 0.07, "M{bulb.arc(0.6, 1.1, outside: -0.2 * size)}")
}

// Beads of sugar run from the crown to each patch. The faster it's swelling, the bigger they are.
pub fn draw_sugar(pen: Pen, bulb: Bulb, garden: Garden, time: F64) {
  pen.save()
  pen.clip(Path2D("M{bulb.arc(0.0, tau)}z"))
  for place in 0..patch_count { draw_vein(pen, bulb, place, garden.growth(place), time) }
  pen.restore()
}

fn draw_vein(pen: Pen, bulb: Bulb, place: Place, growth: Int, time: F64) {
  start = bulb.edge(0.0)
  end = bulb.edge(angle_of(place), outside: -4.0)
  bend = Point {
    x: end.x * (1.05 + max(end.y, 0.0) / bulb.radius * 0.9),
    y: blend(start.y, end.y, 0.3),
  }

  line(pen, "#b0679a30", 1.5, "M{start.x} {start.y} Q{bend.x} {bend.y} {end.x} {end.y}")
  size = min(F64(growth) / 85.0, 5.0) * (0.4 + bulb.radius / 230.0)
  for bead in 0..3 {
    along = (time * 0.22 + F64(bead) / 3.0 + scatter(place, 9)).floor_mod(1.0)
    x = blend(blend(start.x, bend.x, along), blend(bend.x, end.x, along), along)
    y = blend(blend(start.y, bend.y, along), blend(bend.y, end.y, along), along)
    dot(pen, "#f7c03ed0", x, y, size * min(along * 4.0, 1.0))
  }
}

// Stiff skin grows a brown, corky rind.
fn draw_cork(pen: Pen, bulb: Bulb, place: Place, amount: F64) {
  if amount < 0.03 { return }
  thickness = amount * bulb.radius * 0.17
  from = F64(place) * patch_angle
  line(pen, "#a9783fe0", 2.0 * thickness, "M{bulb.arc(from + 0.08, from + patch_angle - 0.08)}")
  for ridge in 1..6 {
    angle = from + patch_angle * F64(ridge) / 6.0
    outer = bulb.edge(angle)
    inner = bulb.edge(angle, outside: -thickness * 0.75)
    line(pen, "#6d4620", 1.3, "M{outer.x} {outer.y} {inner.x} {inner.y}")
  }
}

fn draw_crack(pen: Pen, bulb: Bulb, place: Place) {
  gash = "M-9 -1 l5 10 l-5 8 l7 8 l-3 7 l6 13 l0 -13 l5 -8 l-4 -8 l5 -7 l-2 -10z"
  at = bulb.edge(angle_of(place))
  place_at(pen, at.x, at.y, bulb.radius / 130.0, -angle_of(place), () => {
    line(pen, "#fff3d6", 4.0, gash)
    shape(pen, "#4a2418", gash)
  })
}

fn draw_face(pen: Pen, mood: Mood, time: F64) {
  is_blinking = time.floor_mod(4.3) > 4.17
  for side in [-1.0, 1.0] {
    oval(pen, "#f08f9a70", side * 39.0, 13.0, 10.0, 6.5)
    oval(pen, ink, side * 23.0, 0.0, 5.0, if is_blinking { 1.0 } else { 6.5 })
    if not is_blinking { dot(pen, "#fff", side * 23.0 - 1.6, -2.4, 1.8) }
    if mood != :content { line(pen, ink, 2.2, "M{side * 31.0} -10 L{side * 17.0} -16") }
  }

  match mood {
    :content => line(pen, ink, 2.6, "M-10 14 Q0 25 10 14")
    :uneasy => line(pen, ink, 2.6, "M-12 19 q4 -5 8 0 t8 0 t8 0")
    :alarmed => oval(pen, ink, 0.0, 21.0, 7.0, 9.0)
  }
}
