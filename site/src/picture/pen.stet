// Small tools that all the drawings share.
import browser
import math { tau }

pub type Pen = CanvasRenderingContext2D

pub const ink = "#33231b"

pub fn oval(pen: Pen, color: Str, x: F64, y: F64, radius_x: F64, radius_y: F64) {
  pen.fill_style = color
  pen.begin_path()
  pen.ellipse(x, y, radius_x, radius_y, 0, 0, tau)
  pen.fill()
}

pub fn dot(pen: Pen, color: Str, x: F64, y: F64, radius: F64) {
  oval(pen, color, x, y, radius, radius)
}

// Fills a shape that's given as SVG path data.
pub fn shape(pen: Pen, color: Str, path: Str) {
  pen.fill_style = color
  pen.fill(Path2D(path))
}

// Draws a line that's given as SVG path data.
pub fn line(pen: Pen, color: Str, width: F64, path: Str) {
  pen.stroke_style = color
  pen.line_width = width
  pen.stroke(Path2D(path))
}

// Draws something that has its own origin, size and tilt.
pub fn place_at(pen: Pen, x: F64, y: F64, scale: F64, tilt: F64, draw: fn()) {
  pen.save()
  pen.translate(x, y)
  pen.rotate(tilt)
  pen.scale(scale, scale)
  draw()
  pen.restore()
}

// Draws an edge for words that are about to be lettered at the origin.
pub fn edge_letters(pen: Pen, color: Str, width: F64, font: Str, words: Str) {
  pen.stroke_style = color
  pen.line_width = width
  pen.font = font
  pen.text_align = :center
  pen.stroke_text(words, 0, 0)
}

// Writes words that are centered on a point of their baseline.
pub fn letter(pen: Pen, color: Str, font: Str, words: Str, x: F64, y: F64) {
  pen.fill_style = color
  pen.font = font
  pen.text_align = :center
  pen.fill_text(words, x, y)
}
