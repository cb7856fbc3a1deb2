// Paints one frame, from back to front.
import browser
import ./bulb { Bulb }
import ./camera { Camera }
import ./foliage { draw_foliage }
import ./gauge { draw_gauges }
import ./land { draw_countryside, draw_soil }
import ./motion { Motion }
import ./pen { Pen, place_at }
import ./people { Outfit, Pose, draw_person }
import ./shelter { draw_mound, draw_parasol }
import ./sister_plant { draw_sister }
import ./sky { draw_rain, draw_sky }
import ./turnip { Mood, draw_turnip }
import ../rules/garden { Garden }
import ../rules/outline { Place }
import ../rules/reading { Reading }
import ../rules/weather { Side }

// The facts that a frame shows.
pub data Scene { garden: Garden, readings: List<Reading>, focus: Place }

pub fn draw_scene(pen: Pen, camera: Camera, scene: Scene, motion: Motion) {
  pen.set_transform(camera.scale, 0, 0, camera.scale, camera.origin.x, camera.origin.y)
  pen.line_cap = :round
  pen.line_join = :round
  frame = camera.frame()
  bulb = motion.bulb()
  draw_sky(pen, frame, motion.air, motion.time)
  draw_countryside(pen, frame, motion)
  draw_soil(pen, frame, motion)
  for at, side in Side.all {
    draw_parasol(pen, bulb, side, motion.parasols[at], motion.time)
    draw_mound(pen, bulb, side, motion.heaps[at], motion.moisture)
  }

  is_thirsty = scene.garden.sister.is_thirsty(scene.garden.sky())
  draw_sister(pen, bulb, motion.ripeness, is_thirsty, motion.time)
  draw_foliage(pen, bulb, motion)
  draw_turnip(pen, bulb, scene.garden, scene.mood(), motion.time)
  draw_gardener(pen, bulb, motion.time)
  draw_rain(pen, frame, motion.air, motion.time)
  draw_gauges(pen, bulb, scene.readings, scene.focus, motion.time)
}

fn Scene.mood(self) -> Mood {
  if @readings.any(reading => reading.alarm == :splitting) { return :alarmed }
  if @readings.any(reading => reading.alarm == :taut) { :uneasy } else { :content }
}

fn draw_gardener(pen: Pen, bulb: Bulb, time: F64) {
  outfit = Outfit { hair: :straw_hat, accent: "#86307f", coat: "#c8452f", below: "#3f5876" }
  pose = Pose { effort: 0.05 + 0.04 * (time * 1.5).sin() }
  place_at(
    pen,
    268.0 + bulb.radius * 0.3,
    2.0,
    bulb.folk_scale(),
    0.0,
    () => draw_person(pen, outfit, pose),
  )
}
