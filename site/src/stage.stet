// The canvas, and the loop that paints it.
import browser
import ./flourish
import ./picture/camera { Camera }
import ./picture/effects { draw_effect }
import ./picture/motion { Motion }
import ./picture/scene { Scene, draw_scene }
import ./play

var motion = Motion(play.garden, play.game.rope)
live goal = Motion(play.garden, play.game.rope)

live scene = Scene {
  garden: play.garden,
  readings: play.readings,
  focus: play.focus,
  rope: play.game.rope,
}

fn animate(canvas: HTMLCanvasElement) {
  pen = canvas.get_context("2d") else return
  var last_frame = await Window.next_frame()
  loop {
    now = await Window.next_frame()

    // A hidden tab gets no frames, so the gap is limited.
    advance(min(now - last_frame, 250.0) / 1000.0)
    last_frame = now
    draw_scene(pen, fit(canvas), @scene, @motion)
    for effect in flourish.effects { draw_effect(pen, @motion.bulb(), effect) }
  }
}

fn advance(seconds: F64) {
  @motion.advance(@goal, seconds)
  flourish.advance(seconds)

  // For someone who has asked for less motion, the breeze, the rain and the clouds stand still.
  if Window.matches_media("(prefers-reduced-motion: reduce)") { @motion.time = 0.0 }
}

// Gives the canvas a pixel for each of the screen's, up to two across.
fn fit(canvas: HTMLCanvasElement) -> Camera {
  density = min(window.device_pixel_ratio, 2.0)
  width = (F64(canvas.client_width) * density).to_int_clamped(1, 8000)
  height = (F64(canvas.client_height) * density).to_int_clamped(1, 8000)
  if canvas.width != width { canvas.width = width }
  if canvas.height != height { canvas.height = height }
  Camera(F64(width), F64(height), @motion)
}

pub view Stage() {
  <div class="stage">
    <canvas role="img" aria-label="The garden" on.mount={await animate(element)}></canvas>
  </div>
}
