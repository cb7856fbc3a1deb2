// The game moves in whole days, but the picture moves smoothly. This is what's on the screen now,
// which is always easing toward the garden.
import ./bulb { Bulb }
import ./geometry { blend }
import ./tug { spots_for }
import ../rules/garden { Garden }
import ../rules/rope { Rope }
import ../rules/weather { Side, Sky }

// The sun's place runs from -1 on the left to 1 on the right. The rest run from 0 to 1.
pub data Air { sun_place: F64, heat: F64, cloud: F64, rain: F64 }

table air_of(sky: Sky) -> Air {
  :cloudy      => Air { sun_place: 0.0, heat: 0.0, cloud: 0.65, rain: 0.0 }
  :morning_sun => Air { sun_place: -1.0, heat: 0.2, cloud: 0.0, rain: 0.0 }
  :evening_sun => Air { sun_place: 1.0, heat: 0.2, cloud: 0.0, rain: 0.0 }
  :scorcher    => Air { sun_place: 0.0, heat: 1.0, cloud: 0.0, rain: 0.0 }
  :shower      => Air { sun_place: 0.0, heat: 0.0, cloud: 0.8, rain: 0.25 }
  :downpour    => Air { sun_place: 0.0, heat: 0.0, cloud: 1.0, rain: 1.0 }
}

const long_ago = 60.0

pub data Motion {
  // Seconds of breeze, drifting cloud and flowing sugar.
  time: F64 = 0.0,
  air: Air,
  moisture: F64,
  flesh: List<F64>,
  leaves: List<F64>,
  // These two have the left side, and then the right.
  heaps: List<F64>,
  parasols: List<F64>,
  ripeness: F64,
  // From 0 in the summer to 1 at the harvest, and how far to the right the rope's team reaches.
  harvest: F64,
  reach: F64,
  // How many are on the rope, and the seconds since the last of them was called.
  helpers: Int,
  since_call: F64 = long_ago,
}

pub fn Motion.new(garden: Garden, rope: Rope?) -> Motion {
  flesh = garden.patches.map(patch => F64(patch.flesh))
  helpers = rope?.helpers else 0
  is_harvest = rope is not none
  Motion {
    air: air_of(if is_harvest { :evening_sun } else { garden.sky() }),
    moisture: F64(garden.bed.wetness(garden.sky())) / 100.0,
    flesh,
    leaves: garden.leaves.map(leaf => F64(leaf.size) / 100.0),
    heaps: Side.all.map(side => F64(garden.bed.shelter(side).heap)),
    parasols: Side.all.map(side => if garden.bed.shelter(side).is_shaded and not is_harvest {
      1.0
    } else {
      0.0
    }),
    ripeness: F64(garden.sister.ripeness),
    harvest: if is_harvest { 1.0 } else { 0.0 },
    reach: spots_for(Bulb(flesh), helpers + 1)[helpers] + 60.0,
    helpers,
  }
}

pub fn Motion.bulb(self) -> Bulb { Bulb(@flesh) }

pub fn Motion.advance(edit self, goal: Motion, seconds: F64) {
  amount = 1.0 - (-6.0 * seconds).exp()
  @time += seconds
  @air = @air.toward(goal.air, amount)
  @moisture = blend(@moisture, goal.moisture, amount)
  ease_all(edit @flesh, goal.flesh, amount)
  ease_all(edit @leaves, goal.leaves, amount)
  ease_all(edit @heaps, goal.heaps, amount)
  ease_all(edit @parasols, goal.parasols, amount)
  @ripeness = blend(@ripeness, goal.ripeness, amount)
  @harvest = blend(@harvest, goal.harvest, amount)
  @reach = blend(@reach, goal.reach, amount)
  @since_call = if goal.helpers > @helpers { 0.0 } else { @since_call + seconds }
  @helpers = goal.helpers
}

fn Air.toward(self, goal: Air, amount: F64) -> Air {
  Air {
    sun_place: blend(@sun_place, goal.sun_place, amount),
    heat: blend(@heat, goal.heat, amount),
    cloud: blend(@cloud, goal.cloud, amount),
    rain: blend(@rain, goal.rain, amount),
  }
}

fn ease_all(edit values: [F64], goals: [F64], amount: F64) {
  for at, goal in goals { values[at] = blend(values[at], goal, amount) }
}
