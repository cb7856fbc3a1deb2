// The pets. Like the people, they face left, in centimeters, with their feet at the origin.
import browser
import ./pen { Pen, dot, ink, line, oval, shape }

// Four legs under a body, braced forward by the effort.
fn draw_legs(pen: Pen, color: Str, spread: F64, height: F64, width: F64, effort: F64) {
  for x in [-spread, -spread + width * 1.3, spread - width * 1.3, spread] {
    line(pen, color, width, "M{x} {-height} L{x - effort * height * 0.45} {-width / 2.0}")
  }
}

pub fn draw_dog(pen: Pen, effort: F64) {
  draw_legs(pen, "#b9793d", 18.0, 26.0, 7.0, effort)
  line(pen, "#b9793d", 6.0, "M22 -38 q12 -4 10 -20")
  oval(pen, "#d39552", 0.0, -33.0, 26.0, 14.0)
  oval(pen, "#fff3dc", 6.0, -38.0, 10.0, 7.0)
  dot(pen, "#d39552", -22.0, -50.0, 13.0)
  oval(pen, "#fff3dc", -34.0, -46.0, 10.0, 6.5)
  oval(pen, "#6b4226", -14.0, -49.0, 5.5, 11.0)
  dot(pen, ink, -43.0, -49.0, 3.0)
  dot(pen, ink, -26.0, -54.0, 2.0)
}

pub fn draw_cat(pen: Pen, effort: F64) {
  fur = "#3b3640"
  draw_legs(pen, fur, 12.0, 17.0, 5.0, effort)
  line(pen, fur, 5.0, "M15 -25 q12 -4 7 -17 q-3 -9 5 -12")
  oval(pen, fur, 0.0, -22.0, 18.0, 10.0)
  dot(pen, fur, -17.0, -34.0, 10.5)
  shape(pen, fur, "M-27 -37 l0 -14 l9 8z M-16 -43 l8 -8 l1 14z")
  for x in [-22.0, -14.0] { oval(pen, "#d6e86a", x, -35.0, 2.0, 2.6) }
  dot(pen, "#f0a0a8", -19.0, -30.5, 1.5)
}

pub fn draw_mouse(pen: Pen, effort: F64) {
  draw_legs(pen, "#e8a6a6", 5.0, 6.0, 2.0, effort)
  line(pen, "#e8a6a6", 1.6, "M9 -8 q10 3 9 -6 q-1 -6 5 -7")
  shape(pen, "#8d8790", "M-17 -12 Q-6 -21 4 -18 Q14 -14 9 -5 Q-4 -1 -17 -12z")
  dot(pen, "#8d8790", -4.0, -21.0, 5.5)
  dot(pen, "#f0b9b9", -4.0, -21.0, 3.4)
  dot(pen, ink, -10.0, -13.5, 1.2)
}

pub fn draw_goat(pen: Pen, effort: F64) {
  draw_legs(pen, "#d9d2c2", 20.0, 38.0, 6.0, effort)
  line(pen, "#8a6124", 4.0, "M-26 -80 q4 -16 17 -12")
  oval(pen, "#fbf8ef", 0.0, -46.0, 28.0, 16.0)
  line(pen, "#fbf8ef", 15.0, "M-17 -50 L-26 -74 L-39 -68")
  shape(pen, "#d9d2c2", "M-41 -62 l3 15 l5 -16z M-22 -78 l15 3 l-14 5z M24 -54 l9 -10 l-3 14z")
  dot(pen, ink, -31.0, -75.0, 2.0)
}

pub fn draw_hen(pen: Pen, effort: F64) {
  draw_legs(pen, "#e9a72c", 2.0, 13.0, 2.4, effort)
  for x in [-16.0, -12.0, -8.0] { dot(pen, "#d8392f", x, -47.0, 3.2) }
  shape(pen, "#e9a72c", "M-18 -41 l-9 4 l9 3z")
  shape(pen, "#b85a2b", "M-20 -38 a8 8 0 0 1 16 -2 Q2 -26 19 -42 Q22 -10 0 -10 Q-22 -12 -20 -38z")
  oval(pen, "#8f3f1d", 1.0, -22.0, 9.0, 6.0)
  dot(pen, ink, -14.0, -40.0, 1.5)
}

pub fn draw_pig(pen: Pen, effort: F64) {
  draw_legs(pen, "#e2928f", 20.0, 20.0, 8.0, effort)
  line(pen, "#e2928f", 2.5, "M31 -38 q10 -2 7 -9 q-6 -2 -3 5 q3 4 9 -1")
  oval(pen, "#f6b3ad", 0.0, -34.0, 34.0, 23.0)
  oval(pen, "#e2928f", -35.0, -35.0, 6.0, 8.0)
  shape(pen, "#e2928f", "M-22 -50 l-2 -14 l14 9z")
  dot(pen, ink, -22.0, -42.0, 2.2)
}

pub fn draw_donkey(pen: Pen, effort: F64) {
  hide = "#8f8a8c"
  draw_legs(pen, "#736e72", 29.0, 56.0, 9.0, effort)
  line(pen, "#4a4448", 4.0, "M38 -76 q10 8 7 32")
  line(pen, "#736e72", 8.0, "M-38 -116 l-2 -24 M-31 -114 l7 -22")
  line(pen, "#4a4448", 9.0, "M-27 -108 L-14 -84")
  oval(pen, hide, 0.0, -68.0, 41.0, 23.0)
  line(pen, hide, 23.0, "M-24 -74 L-37 -106 L-52 -92")
  dot(pen, "#e6dfd6", -55.0, -88.0, 11.5)
  shape(pen, "#c8452f", "M-10 -91 h28 v28 h-28z")
  dot(pen, ink, -43.0, -106.0, 2.4)
}
