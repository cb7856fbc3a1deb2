// Paints one frame, from back to front.
import browser
import ./bulb { Bulb }
import ./camera { Camera, Frame }
import ./cast { draw_helper }
import ./effects { Effect, draw_effect }
import ./foliage { draw_foliage }
import ./gauge { draw_ring, tagged_places }
import ./land { draw_countryside, draw_soil }
import ./motion { Motion }
import ./pen { Pen, line, oval, place_at, shape }
import ./people { Pose }
import ./scissors { draw_scissors, scissors_spot }
import ./shelter { draw_mound, draw_parasol }
import ./sister_plant { draw_sister }
import ./sky { draw_rain, draw_sky }
import ./tug { Tug, draw_banner, draw_hole, draw_team }
import ./turnip { Mood, draw_sugar, draw_turnip }
import ../rules/garden { Garden }
import ../rules/outline { Place }
import ../rules/reading { Reading }
import ../rules/rope { Rope }
import ../rules/weather { Side }

// The facts that a frame shows.
pub data Scene {
  garden: Garden,
  readings: List<Reading>,
  focus: Place,
  can_thin: Bool,
  rope: Rope?,
}

pub fn draw_scene(pen: Pen, camera: Camera, scene: Scene, motion: Motion, effects: [Effect]) {
  // The ring is the last thing in a frame, so nothing is drawn over a gauge or a tag.
  claim before shape { draw_ring never returned _ }
  claim before line { draw_ring never returned _ }
  claim before oval { draw_ring never returned _ }

  pen.set_transform(camera.scale, 0, 0, camera.scale, camera.origin.x, camera.origin.y)
  pen.line_cap = :round
  pen.line_join = :round
  frame = camera.frame()
  draw_sky(pen, frame, motion.air, motion.time)
  draw_countryside(pen, frame, motion)
  draw_soil(pen, frame, motion)
  draw_bed(pen, scene.garden, motion)
  draw_rain(pen, frame, motion.air, motion.time)
  match scene.rope {
    some(rope) =>
      draw_harvest(pen, frame, scene.garden, Tug { rope, age: motion.since_call }, motion)
    none => draw_summer(pen, scene, motion, effects)
  }
}

fn draw_bed(pen: Pen, garden: Garden, motion: Motion) {
  bulb = motion.bulb()
  for at, side in Side.all {
    draw_parasol(pen, bulb, side, motion.parasols[at], motion.time)
    draw_mound(pen, bulb, side, motion.heaps[at], motion.moisture)
  }

  draw_sister(pen, bulb, motion.ripeness, garden.sister.is_thirsty(garden.sky()), motion.time)
}

fn draw_summer(pen: Pen, scene: Scene, motion: Motion, effects: [Effect]) {
  bulb = motion.bulb()
  draw_gardener(pen, bulb, motion.time)
  draw_foliage(pen, bulb, motion, scene.focus)
  draw_turnip(pen, bulb, scene.garden, mood_of(scene.readings), motion.time)
  draw_sugar(pen, bulb, scene.garden, motion.time)
  if scene.can_thin {
    tagged = tagged_places(scene.readings, scene.focus)
    draw_scissors(pen, scissors_spot(motion, scene.focus, tagged))
  }

  for effect in effects { draw_effect(pen, bulb, effect) }
  draw_ring(pen, bulb, scene.readings, scene.focus, motion.time)
}

fn draw_harvest(pen: Pen, frame: Frame, garden: Garden, tug: Tug, motion: Motion) {
  bulb = motion.bulb()
  perch = tug.perch(bulb)
  draw_hole(pen, bulb, tug)
  place_at(pen, perch.x, perch.y, 1.0, perch.tilt, () => {
    draw_foliage(pen, bulb, motion, none)
    draw_turnip(
      pen,
      bulb,
      garden,
      if tug.is_straining() { :alarmed } else { :content },
      motion.time,
    )
  })

  draw_team(pen, bulb, tug, motion.time)
  draw_banner(pen, frame, tug)
}

fn mood_of(readings: [Reading]) -> Mood {
  if readings.any(reading => reading.alarm == :splitting) { return :alarmed }
  if readings.any(reading => reading.alarm == :taut) { :uneasy } else { :content }
}

fn draw_gardener(pen: Pen, bulb: Bulb, time: F64) {
  pose = Pose { effort: 0.05 + 0.04 * (time * 1.5).sin() }
  x = 268.0 + bulb.radius * 0.3
  place_at(pen, x, 2.0, bulb.folk_scale(), 0.0, () => draw_helper(pen, :grandpa, 0, pose))
}
