// The summer's weather, which is settled on the day that the seed is sown.
import json { Json }
import random

pub const summer_days = 42

pub type Side = left | right
pub Side is Json

// Rain and drying are in points of the soil's moisture, which runs from 0 to 100.
pub table Sky | label: Str  | rain: Int | drying: Int {
  cloudy      | "Cloudy"    | 0         | 5
  morning_sun | "Sun left"  | 0         | 10
  evening_sun | "Sun right" | 0         | 10
  scorcher    | "Scorcher"  | 0         | 18
  shower      | "Shower"    | 16        | 4
  downpour    | "Downpour"  | 55        | 4
}

pub Sky is Json

// How strongly the sun falls on one side of the turnip, from 0 to 3.
pub table sunshine(sky: Sky, side: Side) -> Int {
  :scorcher                    | _      => 3
  :morning_sun                 | :left  => 2
  :evening_sun                 | :right => 2
  :morning_sun or :evening_sun | _      => 1
  _                            | _      => 0
}

// A summer is a run of spells: a few mild days, then a dry stretch, and then the storm that
// breaks it. The dry stretches get hotter as the summer goes on.
pub fn draw_summer(edit rng: random.Rng) -> List<Sky> {
  claim result.size == summer_days

  var days: List<Sky> = [:morning_sun, :cloudy]
  while days.size < summer_days {
    for _ in 0..rng.between(2, 4) { days.push(mild_day(edit rng)) }
    sunny = if rng.chance(0.5) { Sky.morning_sun } else { Sky.evening_sun }
    heat = 0.25 + F64(days.size) / 80.0
    for _ in 0..rng.between(4, 6) {
      days.push(if rng.chance(heat) { :scorcher } else { sunny })
    }

    days.push(:downpour)
  }

  days.truncate(summer_days)
  days
}

fn mild_day(edit rng: random.Rng) -> Sky {
  match rng.below(5) {
    0 => :morning_sun
    1 => :evening_sun
    2 => :shower
    else => :cloudy
  }
}
