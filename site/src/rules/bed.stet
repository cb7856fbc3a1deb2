// The ground that the turnip grows in, and the shelter that the gardener has put round it.
import json { Json }
import ./outline { Place, depth_of, side_of }
import ./weather { Side, Sky, sunshine }

pub const dry_below = 30
pub const highest_heap = 2

pub type Moisture = Int where 0 <= it <= 100
pub type Heap = Int where 0 <= it <= highest_heap

pub data Shelter { heap: Heap = 0, is_shaded: Bool = false }
pub Shelter is Json

pub data Bed {
  moisture: Moisture = 55,
  // The moisture that the roots have grown used to over the last few days.
  usual: Moisture = 55,
  left: Shelter = Shelter {},
  right: Shelter = Shelter {},
}

pub Bed is Json

pub fn Bed.shelter(self, side: Side) -> edit Shelter {
  if side == :left { @left } else { @right }
}

// The lower half of the turnip is underground. One heap covers a cheek, and two a shoulder.
pub fn Bed.is_buried(self, place: Place) -> Bool {
  depth_of(place) + @shelter(side_of(place)).heap >= 3
}

// How wet the soil gets today, once any rain has fallen.
pub fn Bed.wetness(self, sky: Sky) -> Moisture { min(@moisture + sky.rain, 100) }

pub fn Bed.is_dry(self, sky: Sky) -> Bool { @wetness(sky) < dry_below }

// How much wetter the soil is today than the roots are ready for. They gulp all of it.
pub fn Bed.soaking(self, sky: Sky) -> Moisture { max(@wetness(sky) - @usual - 15, 0) }

// How fast today's water lets the turnip swell, as a percentage.
pub fn Bed.swelling_percent(self, sky: Sky) -> Int { 30 + @wetness(sky) + 3 * @soaking(sky) }

// How much light the leaves on one side get, as a percentage.
pub fn Bed.light_percent(self, sky: Sky, side: Side) -> Int {
  if @shelter(side).is_shaded { 70 } else { 85 + 12 * sunshine(sky, side) }
}

// How much stretch a patch gains today, or loses if it's negative.
pub fn Bed.weathering(self, sky: Sky, place: Place) -> Int {
  spec is_bare = not (@is_buried(place) or @shelter(side_of(place)).is_shaded)
  claim (result < 0) == (@is_dry(sky) or (is_bare and sunshine(sky, side_of(place)) > 0))

  side = side_of(place)
  sun = if @is_buried(place) or @shelter(side).is_shaded { 0 } else { sunshine(sky, side) }
  drought = max(dry_below - @wetness(sky), 0)
  if sun == 0 and drought == 0 { 25 } else { -22 * sun - 3 * drought }
}

// The bed on the next morning. Shade keeps it damp, and a downpour washes a heap off each side.
pub fn Bed.after_day(self, sky: Sky) -> Bed {
  wetness = @wetness(sky)
  shades = Side.all.count(side => @shelter(side).is_shaded)
  drying = sky.drying * (5 - shades) / 5 * (wetness + 50) / 100
  washed = if sky == :downpour { 1 } else { 0 }
  Bed {
    moisture: max(wetness - drying, 0),
    usual: (@usual + wetness) / 2,
    left: Shelter { ..@left, heap: max(@left.heap - washed, 0) },
    right: Shelter { ..@right, heap: max(@right.heap - washed, 0) },
  }
}
