// The four turnips in a row, at one scale. Each shares a quarter of the width with its grower.
import browser
import math { tau }
import ./bulb { Bulb }
import ./camera { Frame }
import ./cast { draw_grower }
import ./foliage { draw_leaf }
import ./geometry { Point, blend, ramp }
import ./land { draw_fence, soil_color }
import ./pen { Pen, line, place_at, shape }
import ./people { Pose }
import ./turnip { draw_turnip }
import ../rules/garden { Garden }
import ../rules/judging { growers }
import ../rules/lineup { Lineup }

// Where a turnip's middle is on the canvas, and the pixels to a unit of its bulb.
pub data Spot { bulb: Bulb, middle: Point, scale: F64 }

// These are shares of a quarter's width. The turnip is left of center, to make room for its grower.
const turnip_across = 0.4
const turnip_reach = 0.37
const grower_across = 0.87

// These are shares of the height.
const soil_down = 0.58
const turnip_rise = 0.36

// The stage backs away as a turnip grows, so that a bulb's size isn't in proportion to its flesh.
// This undoes that, and then shrinks all four alike until each fits its quarter.
pub fn spots_in(width: F64, height: F64, gardens: [Garden]) -> List<Spot> {
  quarter = width / F64(growers)
  fleshes = gardens.map(garden => garden.patches.map(patch => F64(patch.flesh)))
  var zoom = F64.max_value(), largest = 0.0
  for flesh in fleshes {
    largest = max(largest, mean_of(flesh))
    for point in outline_of(Bulb { radius: mean_of(flesh), radii: flesh }) {
      zoom = min(zoom, quarter * turnip_reach / max(point.x.abs(), 1.0))
      zoom = min(zoom, height * turnip_rise / max(point.y.abs(), 1.0))
    }
  }

  // Seedlings leave some room to grow into.
  zoom *= blend(0.6, 1.0, ramp(largest, 1500.0, 6000.0))
  List.filled_by(fleshes.size, at => {
    bulb = Bulb(fleshes[at])
    Spot {
      bulb,
      middle: Point { x: quarter * (F64(at) + turnip_across), y: height * soil_down },
      scale: zoom * mean_of(fleshes[at]) / bulb.radius,
    }
  })
}

fn mean_of(flesh: [F64]) -> F64 { flesh.sum() / F64(flesh.size) }

fn outline_of(bulb: Bulb) -> List<Point> {
  List.filled_by(48, step => bulb.edge(tau * F64(step) / 48.0))
}

pub fn draw_row(pen: Pen, width: F64, height: F64, lineup: Lineup) {
  pen.line_cap = :round
  pen.line_join = :round
  quarter = width / F64(growers)
  ground = height * soil_down

  // A grower is about 165 high and 70 wide.
  folk_scale = min(height / 330.0, quarter / 250.0)
  draw_allotments(pen, width, height, folk_scale)
  for at, entry in lineup.entries {
    place_at(pen, quarter * (F64(at) + grower_across), ground, folk_scale, 0.0, () => {
      draw_grower(pen, entry.grower, Pose {})
    })

    if lineup.phase == :screened and entry.grower != :player {
      place_at(pen, quarter * F64(at), ground, folk_scale, 0.0, () => {
        draw_screen(pen, quarter / folk_scale)
      })
    }
  }

  // The turnips come last, so that nothing hides an outline or a crack.
  spots = spots_in(width, height, lineup.entries.map(entry => entry.garden))
  for at, spot in spots {
    place_at(pen, spot.middle.x, spot.middle.y, spot.scale, 0.0, () => {
      draw_tuft(pen, spot.bulb)
      garden = lineup.entries[at].garden
      draw_turnip(pen, spot.bulb, garden, if garden.cracks() > 0 { :uneasy } else { :content }, 0.0)
    })
  }
}

fn draw_allotments(pen: Pen, width: F64, height: F64, folk_scale: F64) {
  ground = height * soil_down
  shape(pen, "#bfe0ea", "M0 0 H{width} V{height} H0z")
  shape(pen, "#97bf7c", "M0 {ground - 45.0 * folk_scale} H{width} V{height} H0z")
  place_at(pen, 0.0, ground, 1.0, 0.0, () => {
    draw_fence(pen, Frame { left: 0.0, top: -ground, right: width, bottom: 0.0 }, folk_scale)
  })

  shape(pen, soil_color(0.5), "M0 {ground} H{width} V{height} H0z")
  line(pen, "#5c9a43", 6.0 * folk_scale, "M0 {ground} H{width}")
}

// A striped windbreak, which a grower can just peer over.
fn draw_screen(pen: Pen, width: F64) {
  stripe = (width - 16.0) / 9.0
  for at in 0..9 {
    color = if at % 2 == 0 { "#5d8fa8" } else { "#e4eef0" }
    shape(pen, color, "M{8.0 + F64(at) * stripe} 2 v-120 h{stripe} v120z")
  }

  line(pen, "#6d4620", 5.0, "M8 0 V-126 M{width - 8.0} 0 V-126")
}

// The leaves are trimmed, so that they keep out of the next turnip's way.
fn draw_tuft(pen: Pen, bulb: Bulb) {
  crown = bulb.edge(0.0, outside: -6.0)
  for (tilt, color) in [
    (-0.9, "#2f7440"), (0.9, "#2f7440"), (-0.45, "#47924a"), (0.45, "#47924a"), (0.0, "#5ca84e"),
  ] {
    place_at(pen, crown.x, crown.y, bulb.radius / 125.0, tilt, () => draw_leaf(pen, color))
  }
}
