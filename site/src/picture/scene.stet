// Paints one frame, from back to front.
import browser
import ./camera { Camera }
import ./land { draw_countryside, draw_soil }
import ./motion { Motion }
import ./pen { Pen }
import ./sky { draw_rain, draw_sky }

pub fn draw_scene(pen: Pen, camera: Camera, motion: Motion) {
  pen.set_transform(camera.scale, 0, 0, camera.scale, camera.origin.x, camera.origin.y)
  pen.line_cap = :round
  pen.line_join = :round
  frame = camera.frame()
  draw_sky(pen, frame, motion.air, motion.time)
  draw_countryside(pen, frame, motion)
  draw_soil(pen, frame, motion)
  draw_rain(pen, frame, motion.air, motion.time)
}
