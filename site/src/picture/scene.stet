// Paints one frame, from back to front.
import browser
import ./camera { Camera }
import ./foliage { draw_foliage }
import ./land { draw_countryside, draw_soil }
import ./motion { Motion }
import ./pen { Pen }
import ./sky { draw_rain, draw_sky }
import ./turnip { draw_turnip }
import ../rules/garden { Garden }

pub fn draw_scene(pen: Pen, camera: Camera, garden: Garden, motion: Motion) {
  pen.set_transform(camera.scale, 0, 0, camera.scale, camera.origin.x, camera.origin.y)
  pen.line_cap = :round
  pen.line_join = :round
  frame = camera.frame()
  draw_sky(pen, frame, motion.air, motion.time)
  draw_countryside(pen, frame, motion)
  draw_soil(pen, frame, motion)
  bulb = motion.bulb()
  draw_foliage(pen, bulb, motion)
  draw_turnip(pen, bulb, garden, :content, motion.time)
  draw_rain(pen, frame, motion.air, motion.time)
}
