// The ring of gauges round the outline. Each fills outward, and its outer edge is the skin's limit.
import browser
import ./bulb { Bulb, angle_of, patch_angle }
import ./geometry { Point }
import ./pen { Pen, ink, letter, line, place_at, shape }
import ../rules/outline { Place, patch_count }
import ../rules/reading { Alarm, Reading }

const ring_start = 6.0
const ring_width = 26.0
const ring_end = ring_start + ring_width

// A splitting patch's gauge overflows, and throbs out to here.
const overflow_end = ring_start + 1.45 * ring_width
const tag_distance = ring_end + 34.0

// Half of a tag's width and height, with a little to spare.
const tag_room = Point { x: 34.0, y: 16.0 }

table color_of(alarm: Alarm) -> Str {
  :easy      => "#4fc3a1"
  :taut      => "#ffb627"
  :splitting => "#e5302a"
  :cracked   => "#8a7f78"
}

// How far the ring and its tags can reach from the turnip's middle.
pub data Extent { up: F64 = 0.0, down: F64 = 0.0, sideways: F64 = 0.0 }

pub fn ring_extent(bulb: Bulb) -> Extent {
  tags = List.filled_by(patch_count, place => tag_spot(bulb, place))
  rim = List.filled_by(4 * patch_count, step => {
    bulb.edge(F64(step) / 4.0 * patch_angle, outside: ring_end)
  })

  var extent = Extent {}
  for point in tags + rim {
    extent.up = max(extent.up, tag_room.y - point.y)
    extent.down = max(extent.down, tag_room.y + point.y)
    extent.sideways = max(extent.sideways, tag_room.x + point.x.abs())
  }

  extent
}

fn tag_spot(bulb: Bulb, place: Place) -> Point { bulb.edge(angle_of(place), outside: tag_distance) }

fn has_tag(reading: Reading, focus: Place) -> Bool {
  reading.alarm == :splitting or (reading.place == focus and reading.alarm == :taut)
}

pub fn tagged_places(readings: [Reading], focus: Place) -> List<Place> {
  readings.filter(reading => has_tag(reading, focus)).map(reading => reading.place)
}

// The patch whose tag, gauge or flesh is at this point.
pub fn patch_at(bulb: Bulb, tagged: [Place], point: Point) -> Place? {
  for place in reverse tagged {
    tag = tag_spot(bulb, place)
    if (point.x - tag.x).abs() <= tag_room.x and (point.y - tag.y).abs() <= tag_room.y {
      return place
    }
  }

  middle = Point { x: 0.0, y: 0.0 }
  angle = (-point.x).atan2(-point.y)
  rim = bulb.edge(angle, outside: overflow_end)
  if point.distance_to(middle) > rim.distance_to(middle) { return none }
  (angle / patch_angle).floor().to_int_clamped().floor_mod(patch_count)
}

pub fn draw_ring(pen: Pen, bulb: Bulb, readings: [Reading], focus: Place, time: F64) {
  for reading in readings { draw_gauge(pen, bulb, reading, time) }
  line(pen, ink, 6.0, band(bulb, focus, 1.0))
  line(pen, "#fff", 3.0, band(bulb, focus, 1.0))
  for reading in readings {
    if has_tag(reading, focus) { draw_tag(pen, bulb, reading) }
  }
}

fn draw_gauge(pen: Pen, bulb: Bulb, reading: Reading, time: F64) {
  track = band(bulb, reading.place, 1.0)
  if reading.alarm == :cracked {
    shape(pen, "{color_of(reading.alarm)}70", track)
    return
  }

  throb = if reading.alarm == :splitting { 0.12 + 0.08 * (time * 7.0).sin() } else { 0.0 }
  fullness = F64(min(reading.percent, 125)) / 100.0 + throb
  shape(pen, "#fffaeec0", track)
  shape(pen, color_of(reading.alarm), band(bulb, reading.place, fullness))
  line(pen, "#33231b90", 1.2, track)
}

fn band(bulb: Bulb, place: Place, fullness: F64) -> Text {
  from = (F64(place) + 0.06) * patch_angle
  to = (F64(place) + 0.94) * patch_angle
  inner = bulb.arc(from, to, outside: ring_start)
  outer = bulb.arc(to, from, outside: ring_start + ring_width * fullness)
  "M{inner}{outer}z"
}

fn draw_tag(pen: Pen, bulb: Bulb, reading: Reading) {
  // A tag says its reading, and nothing else.
  claim letter called
  claim before letter(words: said) { said == "{reading.percent}%" }

  at = tag_spot(bulb, reading.place)
  place_at(pen, at.x, at.y, 1.0, 0.0, () => {
    plate = "M-18 -12 h36 a12 12 0 0 1 0 24 h-36 a12 12 0 0 1 0 -24z"
    shape(pen, if reading.alarm == :splitting { "#b81d18" } else { ink }, plate)
    line(pen, "#fff", 1.5, plate)
    letter(pen, "#fff", "bold 16px system-ui, sans-serif", "{reading.percent}%", 0.0, 5.5)
  })
}
