// Fits the stage into a canvas of any shape.
import ./gauge { ring_extent }
import ./geometry { Point, blend }
import ./motion { Motion }

// At least this much of the stage is always in view.
const stage_width = 740.0
const stage_height = 700.0

// This much of the summer's view is above the ground.
const sky_share = 0.63

// The size of the canvas, the pixels to a unit of the stage, and the pixel that its origin is at.
pub data Camera { width: F64, height: F64, scale: F64, origin: Point }

// In the summer the turnip is in the middle. At the harvest the view swings right, and backs away
// until the whole team is in it.
pub fn Camera.new(width: F64, height: F64, motion: Motion) -> Camera {
  left = -stage_width / 2.0 - 40.0 * motion.harvest
  right = blend(stage_width / 2.0, max(motion.reach, 480.0), motion.harvest)
  usual = min(width / (right - left), height / (stage_height + 200.0 * motion.harvest))
  scale = blend(min(usual, scale_for_ring(width, height, motion)), usual, motion.harvest)
  ground = blend(height * sky_share, max(height * 0.7, height - 330.0 * scale), motion.harvest)
  Camera {
    width,
    height,
    scale,
    origin: Point { x: (width - (left + right) * scale) / 2.0, y: ground },
  }
}

// The largest scale that has the whole ring in view. A giant or lopsided turnip outgrows the stage.
fn scale_for_ring(width: F64, height: F64, motion: Motion) -> F64 {
  extent = ring_extent(motion.bulb())
  upright = height * min(sky_share / extent.up, (1.0 - sky_share) / extent.down)
  min(upright, width / 2.0 / extent.sideways)
}

pub fn Camera.to_stage(self, x: F64, y: F64) -> Point {
  Point { x: (x - @origin.x) / @scale, y: (y - @origin.y) / @scale }
}

// The part of the stage that's in view.
pub data Frame { left: F64, top: F64, right: F64, bottom: F64 }

pub fn Camera.frame(self) -> Frame {
  first = @to_stage(0.0, 0.0)
  last = @to_stage(@width, @height)
  Frame { left: first.x, top: first.y, right: last.x, bottom: last.y }
}

pub fn Frame.width(self) -> F64 { @right - @left }
pub fn Frame.height(self) -> F64 { @bottom - @top }
