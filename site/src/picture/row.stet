// The four turnips in a row, at one scale. Each shares a quarter of the width with its grower.
import browser
import math { pi, tau }
import ./bulb { Bulb }
import ./camera { Frame }
import ./cast { draw_grower }
import ./foliage { draw_leaf }
import ./geometry { Point, blend, ramp }
import ./land { draw_fence, soil_color }
import ./marquee { draw_bench, draw_marquee, draw_rosette, draw_straw }
import ./pen { Pen, line, place_at, shape }
import ./people { Pose }
import ./turnip { draw_turnip }
import ../rules/garden { Garden }
import ../rules/judging { growers }
import ../rules/lineup { Lineup }

// Where a turnip's middle is on the canvas, and the pixels to a unit of its bulb.
pub data Spot { bulb: Bulb, middle: Point, scale: F64 }

// These are shares of a quarter's width. The turnip is left of center, to make room for its grower.
const turnip_across = 0.38
const turnip_reach = 0.36
const grower_across = 0.85

// These are shares of the height.
const soil_down = 0.58
const bench_down = 0.82
const turnip_rise = 0.34

// The stage backs away as a turnip grows, so that a bulb's size isn't in proportion to its flesh.
// This undoes that, and then shrinks all four alike until each fits its quarter.
pub fn spots_in(width: F64, height: F64, gardens: [Garden], is_on_bench: Bool) -> List<Spot> {
  quarter = width / F64(growers)
  fleshes = gardens.map(garden => garden.patches.map(patch => F64(patch.flesh)))
  var zoom = F64.max_value(), largest = 0.0
  for flesh in fleshes {
    largest = max(largest, mean_of(flesh))
    for point in outline_of(Bulb { radius: mean_of(flesh), radii: flesh }) {
      zoom = min(zoom, quarter * turnip_reach / max(point.x.abs(), 1.0))
      zoom = min(zoom, height * turnip_rise / max(point.y.abs(), 1.0))
    }
  }

  // Seedlings leave some room to grow into.
  zoom *= blend(0.6, 1.0, ramp(largest, 1500.0, 6000.0))
  List.filled_by(fleshes.size, at => {
    bulb = Bulb(fleshes[at])
    scale = zoom * mean_of(fleshes[at]) / bulb.radius
    y = if is_on_bench {
      height * bench_down - scale * (outline_of(bulb).map(point => point.y).max() else 0.0)
    } else {
      height * soil_down
    }

    Spot { bulb, middle: Point { x: quarter * (F64(at) + turnip_across), y }, scale }
  })
}

fn mean_of(flesh: [F64]) -> F64 { flesh.sum() / F64(flesh.size) }

fn outline_of(bulb: Bulb) -> List<Point> {
  List.filled_by(48, step => bulb.edge(tau * F64(step) / 48.0))
}

pub fn draw_row(pen: Pen, width: F64, height: F64, lineup: Lineup) {
  pen.line_cap = :round
  pen.line_join = :round

  // All but the turnips are drawn to the scale of the growers, who are about 165 high and 70 wide.
  folk_scale = min(height / 310.0, width / 1050.0)
  room = Frame { left: 0.0, top: 0.0, right: width / folk_scale, bottom: height / folk_scale }
  is_show = lineup.phase == :judged
  place_at(pen, 0.0, 0.0, folk_scale, 0.0, () => {
    if is_show { draw_tent(pen, room, lineup) } else { draw_allotments(pen, room, lineup) }
  })

  gardens = lineup.entries.map(entry => entry.garden)
  for at, spot in spots_in(width, height, gardens, is_show) {
    place_at(pen, spot.middle.x, spot.middle.y, spot.scale, 0.0, () => {
      draw_exhibit(pen, spot.bulb, gardens[at], is_show)
    })
  }

  if is_show {
    place_at(pen, 0.0, 0.0, folk_scale, 0.0, () => draw_prizes(pen, room, lineup))
  }
}

// A point that's this share of the way across a grower's quarter.
fn across(room: Frame, at: Int, share: F64) -> F64 {
  room.width() * (F64(at) + share) / F64(growers)
}

fn draw_allotments(pen: Pen, room: Frame, lineup: Lineup) {
  shape(pen, "#bfe0ea", "M0 0 H{room.right} V{room.bottom} H0z")
  place_at(pen, 0.0, room.bottom * soil_down, 1.0, 0.0, () => {
    shape(pen, "#97bf7c", "M0 -45 H{room.right} V1 H0z")
    draw_fence(pen, room, 1.0)
    shape(pen, soil_color(0.5), "M0 0 H{room.right} V{room.bottom} H0z")
    line(pen, "#5c9a43", 6.0, "M0 0 H{room.right}")
    for at, entry in lineup.entries {
      place_at(pen, across(room, at, grower_across), 0.0, 1.0, 0.0, () => {
        draw_grower(pen, entry.grower, Pose {})
      })

      if lineup.phase == :screened and entry.grower != :player {
        place_at(pen, across(room, at, 0.0), 0.0, 1.0, 0.0, () => {
          draw_screen(pen, across(room, 0, 1.0))
        })
      }
    }
  })
}

fn draw_tent(pen: Pen, room: Frame, lineup: Lineup) {
  draw_marquee(pen, room.right, room.bottom, growers)
  for at, entry in lineup.entries {
    cheer = if lineup.winners().has(entry.grower) { 1.0 } else { 0.0 }
    place_at(pen, across(room, at, grower_across), room.bottom * bench_down, 1.0, 0.0, () => {
      draw_grower(pen, entry.grower, Pose { cheer })
    })
  }
}

// The bench hides the roots, and the rosettes hang from it, clear of the turnips.
fn draw_prizes(pen: Pen, room: Frame, lineup: Lineup) {
  place_at(pen, 0.0, room.bottom * bench_down, 1.0, 0.0, () => {
    draw_bench(pen, room.right, room.bottom)
    for at in 0..growers {
      standing = lineup.standing(at) else continue
      place_at(pen, across(room, at, 0.65), 8.0, 0.9, -0.1, () => draw_rosette(pen, standing))
    }
  })
}

fn draw_exhibit(pen: Pen, bulb: Bulb, garden: Garden, is_show: Bool) {
  if is_show {
    place_at(pen, 0.0, bulb.edge(pi).y, 1.0, 0.0, () => draw_straw(pen, bulb.radius))
  }

  draw_tuft(pen, bulb)
  draw_turnip(pen, bulb, garden, if garden.cracks() > 0 { :uneasy } else { :content }, 0.0)
}

// A striped windbreak, which a grower can just peer over.
fn draw_screen(pen: Pen, width: F64) {
  stripe = (width - 16.0) / 9.0
  for at in 0..9 {
    color = if at % 2 == 0 { "#5d8fa8" } else { "#e4eef0" }
    shape(pen, color, "M{8.0 + F64(at) * stripe} 2 v-120 h{stripe} v120z")
  }

  line(pen, "#6d4620", 5.0, "M8 0 V-126 M{width - 8.0} 0 V-126")
}

// The leaves are trimmed, so that they keep out of the next turnip's way.
fn draw_tuft(pen: Pen, bulb: Bulb) {
  crown = bulb.edge(0.0, outside: -6.0)
  for (tilt, color) in [
    (-0.9, "#2f7440"), (0.9, "#2f7440"), (-0.45, "#47924a"), (0.45, "#47924a"), (0.0, "#5ca84e"),
  ] {
    place_at(pen, crown.x, crown.y, bulb.radius / 125.0, tilt, () => draw_leaf(pen, color))
  }
}
