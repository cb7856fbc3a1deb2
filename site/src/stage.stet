// The canvas, and the loop that paints it.
import browser
import ./flourish
import ./picture/camera { Camera }
import ./picture/gauge { tagged_places }
import ./picture/motion { Motion }
import ./picture/pen { line, oval, shape }
import ./picture/scene { Scene, draw_scene }
import ./picture/target { Target, target_at }
import ./play
import ./press { Press, press_of }
import ./words { in_kilos }

var motion = Motion(play.garden, play.game.rope)
live goal = Motion(play.garden, play.game.rope)

live scene = Scene {
  garden: play.garden,
  readings: play.readings,
  focus: play.focus,
  can_thin: play.game.can_do(:thin(play.focus)),
  rope: play.game.rope,
}

fn animate(canvas: HTMLCanvasElement) {
  // All that's in a frame is drawn by draw_scene, which keeps the ring on top.
  claim never uses shape except [draw_scene]
  claim never uses line except [draw_scene]
  claim never uses oval except [draw_scene]

  pen = canvas.get_context("2d") else return
  var last_frame = await Window.next_frame()
  loop {
    now = await Window.next_frame()

    // A hidden tab gets no frames, so the gap is limited.
    advance(min(now - last_frame, 250.0) / 1000.0)
    last_frame = now
    draw_scene(pen, fit(canvas), @scene, @motion, flourish.effects)
  }
}

fn advance(seconds: F64) {
  @motion.advance(@goal, seconds)
  flourish.advance(seconds)

  // For someone who has asked for less motion, the breeze, the rain and the clouds stand still.
  if Window.matches_media("(prefers-reduced-motion: reduce)") { @motion.time = 0.0 }
}

fn fit(canvas: HTMLCanvasElement) -> Camera {
  (width, height) = sharpen(canvas)
  Camera(width, height, @motion)
}

// Gives a canvas a pixel for each of the screen's, up to two across. Returns its width and height.
pub fn sharpen(canvas: HTMLCanvasElement) -> (F64, F64) {
  density = min(window.device_pixel_ratio, 2.0)
  width = (F64(canvas.client_width) * density).to_int_clamped(1, 8000)
  height = (F64(canvas.client_height) * density).to_int_clamped(1, 8000)
  if canvas.width != width { canvas.width = width }
  if canvas.height != height { canvas.height = height }
  (F64(width), F64(height))
}

fn target_of(event: PointerEvent) -> Target? {
  if play.game.rope is not none { return none }
  point = Camera(event.width, event.height, @motion).to_stage(event.x, event.y)
  tagged = tagged_places(play.readings, play.focus)
  target_at(@motion, point, tagged, if @scene.can_thin { play.focus } else { none })
}

// A click picks a patch or its leaf, and a click on the leaf that's already picked thins it.
fn click(target: Target, press: Press) {
  match target {
    :leaf(place) if place == play.focus => play.do_chore(:thin(place), press)
    :leaf(place) | :patch(place) => play.choose(place)
  }
}

pub view Stage() {
  var is_over_target = false
  live cracks = play.garden.cracks().with_noun("crack", "cracks")

  // The pointer is only a shortcut here. The panel has a button for everything that it does.
  <div
    class="stage"
    class.pointing={@is_over_target}
    role="presentation"
    on.pointermove={@is_over_target = target_of(event) is not none}
    on.click={if target_of(event) is some(target) { click(target, press_of(event)) }}
  >
    <canvas
      role="img"
      aria-label="A turnip of {in_kilos(play.garden.kilos())}, with {@cracks}"
      on.mount={await animate(element)}
    ></canvas>
  </div>
}
