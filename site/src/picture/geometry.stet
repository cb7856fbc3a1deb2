// Points, colors and the arithmetic of blending them.

pub data Point { x: F64, y: F64 }

pub fn Point.distance_to(self, other: Point) -> F64 { (@x - other.x).hypot(@y - other.y) }

// The heading is clockwise from straight up.
pub fn Point.moved(self, heading: F64, distance: F64) -> Point {
  Point { x: @x + distance * heading.sin(), y: @y - distance * heading.cos() }
}

pub fn blend(from: F64, to: F64, amount: F64) -> F64 { from + (to - from) * amount }

// Rises smoothly from 0 to 1 as the value goes from `start` to `end`.
pub fn ramp(value: F64, start: F64, end: F64) -> F64 {
  part = ((value - start) / (end - start)).clamp(0.0, 1.0)
  part * part * (3.0 - 2.0 * part)
}

// A number from 0 to 1 that looks random, but is the same on every frame.
pub fn scatter(index: Int, salt: Int) -> F64 {
  ((F64(index) * 12.9898 + F64(salt) * 78.233).sin() * 43758.5453).floor_mod(1.0)
}

pub data Color { red: F64, green: F64, blue: F64 }

pub fn rgb(hex: Int) -> Color {
  Color { red: F64(hex >> 16), green: F64((hex >> 8) & 0xff), blue: F64(hex & 0xff) }
}

pub fn Color.toward(self, other: Color, amount: F64) -> Color {
  Color {
    red: blend(@red, other.red, amount),
    green: blend(@green, other.green, amount),
    blue: blend(@blue, other.blue, amount),
  }
}

pub fn Color.css(self) -> Text { "rgb({@red.round()} {@green.round()} {@blue.round()})" }
