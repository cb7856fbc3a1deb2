// The tug of war. Each new helper runs in, everyone heaves, and the turnip holds or flies out.
import browser
import math { pi, tau }
import ./bulb { Bulb }
import ./camera { Frame }
import ./cast { build_of, draw_helper }
import ./geometry { Point, blend, ramp, scatter }
import ./pen { Pen, edge_letters, letter, line, oval, place_at, shape }
import ./people { Pose }
import ../rules/family { helper_at }
import ../rules/rope { Rope }
import ../words { in_kilos }

// The time from a call until the heave is over.
pub const heave_time = 1400ms
const heave_seconds = F64(heave_time.ms()) / 1000.0

// The seconds that a newcomer takes to run in.
const arrival = 0.5

// A rope, and the seconds since its newest helper was called.
pub data Tug { rope: Rope, age: F64 }

fn Tug.effort(self) -> F64 {
  if @rope.helpers == 0 { return 0.0 }
  ramp(@age, arrival, arrival + 0.25) * ramp(@age, heave_seconds + 0.4, heave_seconds)
}

// The seconds since the turnip came out, or 0 while it's still in.
pub fn Tug.time_out(self) -> F64 {
  if @rope.is_out() { max(@age - heave_seconds, 0.0) } else { 0.0 }
}

pub fn Tug.is_straining(self) -> Bool { @effort() > 0.5 and @time_out() == 0.0 }

pub data Perch { x: F64 = 0.0, y: F64 = 0.0, tilt: F64 = 0.0 }

// The closer the pull is to enough, the more the turnip gives. Once out, it leaps, and lands on its
// side.
pub fn Tug.perch(self, bulb: Bulb) -> Perch {
  closeness = min(F64(@rope.pull()) / F64(@rope.weight + @rope.grip), 1.0)
  give = @effort() * closeness * (1.0 + 0.15 * (@age * 40.0).sin())
  flight = min(@time_out() / 0.9, 1.0)
  Perch {
    x: -0.25 * bulb.radius * flight,
    y: -14.0 * give - 0.97 * bulb.radius * flight - 150.0 * (flight * pi).sin(),
    tilt: 0.13 * give - 0.55 * flight,
  }
}

// Where each of the first few helpers stands, along the ground.
pub fn spots_for(bulb: Bulb, count: Int) -> List<F64> {
  var spots = List<F64>(), edge = bulb.radius * 1.1 + 70.0
  for position in 0..count {
    room = build_of(helper_at(position)).room * bulb.folk_scale()
    spots.push(edge + room / 2.0)
    edge += room
  }

  spots
}

// The hole caves in while the turnip is in the air.
pub fn draw_hole(pen: Pen, bulb: Bulb, tug: Tug) {
  pen.save()
  pen.scale(1, 1.0 - 0.8 * ramp(tug.time_out(), 0.4, 1.0))
  shape(pen, "#24120ac0", "M{bulb.arc(tau / 4.0, tau * 0.75)}z")
  pen.restore()
}

pub fn draw_team(pen: Pen, bulb: Bulb, tug: Tug, time: F64) {
  // Grandpa is there from the start, waiting to be asked.
  spots = spots_for(bulb, max(tug.rope.helpers, 1))
  cheer = ramp(tug.time_out(), 0.4, 0.9)
  var holds = List<Point>()
  for position, spot in spots {
    helper = helper_at(position)
    build = build_of(helper)
    scale = bulb.folk_scale() * build.size
    is_newest = position > 0 and position == spots.size - 1
    to_run = if is_newest { ramp(tug.age, arrival, 0.0) } else { 0.0 }
    x = spot + 220.0 * to_run + 12.0 * tug.effort()
    y = 2.0 - 16.0 * cheer * (time * 5.0 + F64(position) * 1.3).sin().abs()
    pose = Pose {
      effort: max(tug.effort(), 0.2 * (1.0 - cheer)),
      stride: to_run * (tug.age * 30.0).sin(),
      cheer,
    }

    place_at(pen, x, y, scale, 0.0, () => {
      pen.global_alpha = ramp(to_run, 1.0, 0.7)
      draw_helper(pen, helper, position, pose)
    })

    if to_run < 0.05 {
      holds.push(Point { x: x + build.hold.x * scale, y: build.hold.y * scale })
    }
  }

  if tug.time_out() == 0.0 {
    draw_rope(pen, bulb, tug, holds)
  } else {
    draw_confetti(pen, tug.time_out())
  }
}

fn draw_rope(pen: Pen, bulb: Bulb, tug: Tug, holds: [Point]) {
  perch = tug.perch(bulb)
  crown = bulb.edge(0.0, outside: 16.0)
  var last = Point { x: -crown.y * perch.tilt.sin(), y: crown.y + perch.y }
  knot = bulb.radius * 0.24
  var path = "M{last.x - knot} {last.y + 2.0} q{knot} 8 {2.0 * knot} 0 m0 -7 q{-knot} 8 {-2.0 * knot} 0 M{last.x + knot} {last.y}"
  for hold in holds {
    sag = (1.0 - tug.effort()) * min((hold.x - last.x) * 0.12, 12.0)
    path.add("Q{blend(last.x, hold.x, 0.5)} {blend(last.y, hold.y, 0.5) + sag} {hold.x} {hold.y}")
    last = hold
  }

  path.add("Q{last.x + 6.0} 0 {last.x + 60.0} -2")
  line(pen, "#6d4620", 5.5, path)
  line(pen, "#e6c380", 3.2, path)
}

const confetti_colors: List<Text> = [
  "#ffd24d", "#e5302a", "#fff6e2", "#a9459a", "#2f7f9e", "#5b3a24",
]

fn draw_confetti(pen: Pen, age: F64) {
  if age > 4.0 { return }
  for piece in 0..140 {
    spread = 1.0 - (-2.5 * age).exp()
    x = (scatter(piece, 1) - 0.35) * 1100.0 * spread + 14.0 * (age * 4.0 + F64(piece)).sin()
    y = -(120.0 + 520.0 * scatter(piece, 2)) * spread + 45.0 * age * age
    flutter = 1.5 + 5.0 * (age * 7.0 + F64(piece)).sin().abs()
    if y < 0.0 {
      oval(pen, confetti_colors[piece % confetti_colors.size], x, y, 7.0, flutter)
    }
  }
}

// The weight is written across the sky, above the team.
pub fn draw_banner(pen: Pen, frame: Frame, tug: Tug) {
  claim before letter(words: said) {
    last in_kilos(kilos) returned text and kilos == tug.rope.weight and said == text
  }

  claim before edge_letters(words: said) {
    last in_kilos(kilos) returned text and kilos == tug.rope.weight and said == text
  }

  size = ramp(tug.time_out(), 0.7, 1.1) * min(frame.width(), frame.height() * 1.4) / 1000.0
  if size == 0.0 { return }
  place_at(pen, frame.left + frame.width() * 0.66, frame.top * 0.6, size, -0.05, () => {
    font = "bold 116px 'Iowan Old Style', 'Palatino Linotype', Palatino, Georgia, serif"
    edge_letters(pen, "#fffaee", 14.0, font, in_kilos(tug.rope.weight))
    letter(pen, "#86307f", font, in_kilos(tug.rope.weight), 0.0, 0.0)
  })
}
