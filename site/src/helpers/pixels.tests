// Reading a canvas's pixels.
import test_tabs { BrowserTab, css }
import ./gardeners { idle_until }
import ../picture/bulb { angle_of }
import ../picture/camera { Camera }
import ../picture/geometry { Point }
import ../picture/motion { Motion }

// Where a point of the stage is on the canvas, in the summer. The turnip's middle is the origin.
pub fn on_canvas(tab: BrowserTab, x: F64, y: F64) -> (F64, F64) {
  box = tab.bounding_box(css("canvas"))
  scale = min(box.width / 740.0, box.height / 700.0)
  (box.width / 2.0 + x * scale, box.height * 0.63 + y * scale)
}

pub fn color_on_stage(tab: BrowserTab, x: F64, y: F64) -> (Int, Int, Int) {
  (across, down) = on_canvas(tab, x, y)
  color = tab.color_at(css("canvas"), across, down)
  (color.r, color.g, color.b)
}

// Expects the canvas to have the ring of the plain summer's day 28, with no chores done: four red
// gauges with their tags, two cracked ones, and six green.
pub fn expect_four_splits_drawn(tab: BrowserTab) {
  box = tab.bounding_box(css("canvas"))
  motion = Motion(idle_until(28).garden(), none)
  camera = Camera(box.width, box.height, motion)
  for place in 0..12 {
    gauge = color_seen(tab, camera, motion.bulb().edge(angle_of(place), outside: 13.0))
    will_split = place is 0..=2 | 11
    expect (gauge == 0xe5302a) == will_split and (gauge == 0x4fc3a1) == (place is 3..=8)

    // A tag is tiny here, and most of it is lettering.
    tag = motion.bulb().edge(angle_of(place), outside: 66.0)
    has_tag = [-9.0, -8.0, 8.0, 9.0].any(down => {
      color_seen(tab, camera, Point { x: tag.x, y: tag.y + down }) == 0xb81d18
    })

    expect has_tag == will_split
  }
}

fn color_seen(tab: BrowserTab, camera: Camera, point: Point) -> Int {
  (x, y) = (camera.origin.x + point.x * camera.scale, camera.origin.y + point.y * camera.scale)
  color = tab.color_at(css("canvas"), x, y)
  (color.r << 16) | (color.g << 8) | color.b
}
