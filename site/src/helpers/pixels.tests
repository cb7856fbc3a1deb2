// Reading a canvas's pixels. Every color is a TestColor, as `tab.color_at` gives it.
import test_tabs { BrowserTab, TestColor, css }
import ./gardeners { idle_until }
import ../picture/bulb { angle_of }
import ../picture/camera { Camera }
import ../picture/geometry { Point }
import ../picture/motion { Motion }

pub fn rgb(hex: Int) -> TestColor {
  TestColor { r: hex >> 16, g: (hex >> 8) & 0xff, b: hex & 0xff, a: 0xff }
}

// The gauges, the plate of a tag that warns, and a crack.
pub const green = rgb(0x4fc3a1)
pub const amber = rgb(0xffb627)
pub const red = rgb(0xe5302a)
pub const warning_plate = rgb(0xb81d18)
pub const gash = rgb(0x4a2418)

// The color at a point of a drawing, whose origin and scale are given in the canvas's pixels.
pub fn color_drawn(
  tab: BrowserTab,
  canvas: Str,
  origin: Point,
  scale: F64,
  at: Point,
) -> TestColor {
  tab.color_at(css(canvas), origin.x + at.x * scale, origin.y + at.y * scale)
}

// Where a point of the stage is on the canvas, in the summer. The turnip's middle is the origin.
// This is worked out apart from Camera, so that it checks it.
pub fn on_canvas(tab: BrowserTab, x: F64, y: F64) -> (F64, F64) {
  box = tab.bounding_box(css("canvas"))
  scale = min(box.width / 740.0, box.height / 700.0)
  (box.width / 2.0 + x * scale, box.height * 0.63 + y * scale)
}

pub fn color_on_stage(tab: BrowserTab, x: F64, y: F64) -> TestColor {
  (across, down) = on_canvas(tab, x, y)
  tab.color_at(css("canvas"), across, down)
}

// Expects the canvas to have the ring of the plain summer's day 28, with no chores done: four red
// gauges with their tags, two cracked ones, and six green.
pub fn expect_four_splits_drawn(tab: BrowserTab) {
  box = tab.bounding_box(css("canvas"))
  motion = Motion(idle_until(28).garden(), none)
  camera = Camera(box.width, box.height, motion)
  for place in 0..12 {
    in_gauge = motion.bulb().edge(angle_of(place), outside: 13.0)
    gauge = color_drawn(tab, "canvas", camera.origin, camera.scale, in_gauge)
    will_split = place is 0..=2 | 11
    expect (gauge == red) == will_split and (gauge == green) == (place is 3..=8)

    // A tag is tiny here, and most of it is lettering.
    tag = motion.bulb().edge(angle_of(place), outside: 66.0)
    has_tag = [-9.0, -8.0, 8.0, 9.0].any(down => {
      on_plate = Point { x: tag.x, y: tag.y + down }
      color_drawn(tab, "canvas", camera.origin, camera.scale, on_plate) == warning_plate
    })

    expect has_tag == will_split
  }
}
