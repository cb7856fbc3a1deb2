// One summer's plant, and how it grows from one morning to the next.
import json { Json }
import random
import ./bed { Bed, Shelter, highest_heap }
import ./chore { Chore }
import ./outline { Place, neighbors_of, patch_count, side_of }
import ./seed { Seed }
import ./sister { Sister }
import ./skin { Growth, Patch, fastest_growth, seedling_radius, stiffest }
import ./weather { Side, Sky, draw_summer, summer_days }

const full_leaf = 100
const leaf_growth = 11
const canful = 15
const bulk_per_kilo = 50_000_000

// This is more than a turnip would weigh if it grew as fast as it could on every day.
const heaviest = 400_000

pub type Day = Int where 0 <= it <= summer_days
pub type LeafSize = Int where 0 <= it <= full_leaf
pub type LeafVigor = Int where 75 <= it <= 135

// Some leaves are greedier than others, which is why no turnip comes out round.
pub data Leaf { size: LeafSize, vigor: LeafVigor }
pub Leaf is Json

pub type Garden {
  pub readonly seed: Seed,
  pub readonly weather: List<Sky>,
  // How many days have passed.
  pub readonly day: Day,
  pub readonly bed: Bed,
  pub readonly leaves: List<Leaf>,
  pub readonly patches: List<Patch>,
  pub readonly sister: Sister,
}
  claim @weather.size == summer_days
  claim @leaves.size == patch_count and @patches.size == patch_count
  claim every patch in @patches { patch.flesh <= seedling_radius + @day * fastest_growth }

pub Garden is Json

// The same luck always brings the same weather and the same leaves.
pub fn Garden.new(seed: Seed, luck: u32) -> Garden {
  claim result.day == 0 and result.seed == seed
  claim every patch in result.patches { not patch.is_cracked }

  var rng = random.new(luck)
  weather = draw_summer(edit rng)
  seedling(seed, weather, List.filled_by(patch_count, _ => rng.between(75, 135)))
}

// The first morning of this same summer, if this seed had been sown.
pub fn Garden.resown(self, seed: Seed) -> Garden {
  claim result.day == 0 and result.seed == seed and result.weather == @weather
  claim result.vigors() == @vigors()

  seedling(seed, @weather, @vigors())
}

pub fn Garden.vigors(self) -> List<LeafVigor> { @leaves.map(leaf => leaf.vigor) }

fn seedling(seed: Seed, weather: List<Sky>, vigors: List<LeafVigor>) -> Garden {
  proved require weather.size == summer_days and vigors.size == patch_count

  leaves = vigors.map(vigor => Leaf { size: 40, vigor })
  patches = List.filled(patch_count, Patch(seed.best_stretch()))
  Garden { seed, weather, day: 0, bed: Bed {}, leaves, patches, sister: Sister {} }
}

pub fn Garden.is_over(self) -> Bool { @day == summer_days }

// Harvest day is always overcast.
pub fn Garden.sky(self) -> Sky { @weather.get(@day) else :cloudy }

// The sugar that one leaf makes today.
pub fn Garden.sugar(self, place: Place) -> Int {
  leaf = @leaves[place]
  light = @bed.light_percent(@sky(), side_of(place))
  leaf.size * leaf.vigor * light * @seed.sugar_percent() / 500_000
}

// Two thirds of a leaf's sugar go to its own patch, and the rest to the two beside it. Every crack
// bleeds a little from the whole root, and half of what reaches a cracked patch leaks away.
fn Garden.sugar_kept(self, place: Place) -> Int {
  (before, after) = neighbors_of(place)
  sugar = (@sugar(before) + 4 * @sugar(place) + @sugar(after)) / 6 * (100 - 2 * @cracks()) / 100
  if @patches[place].is_cracked { sugar / 2 } else { sugar }
}

// How much a patch swells today.
pub fn Garden.growth(self, place: Place) -> Growth {
  claim never panics

  // Nothing swells without a leaf to feed it.
  claim {
    (first, second) = neighbors_of(place)
    @leaves[first].size + @leaves[place].size + @leaves[second].size > 0 or result == 0
  }

  // A leaf that's a third grown swells its patch on any day of the summer, whatever else is wrong.
  claim if not @is_over() and 3 * @leaves[place].size >= full_leaf { result > 0 }

  if @is_over() { return 0 }
  swelling = @sugar_kept(place) * @appetite_percent(place) * @bed.swelling_percent(@sky()) / 10_000
  swelling.clamp(0, fastest_growth)
}

// A patch that lags behind its neighbors makes more of its sugar, which keeps the outline smooth.
fn Garden.appetite_percent(self, place: Place) -> Int {
  spec own = @patches[place].flesh
  spec beside = @patches[neighbors_of(place).0].flesh + @patches[neighbors_of(place).1].flesh
  claim if 2 * own <= beside { 100 <= result <= 160 } else { 50 <= result <= 100 }

  // Being 1% smaller or larger than the neighbors' mean is enough to make a difference.
  claim if 2 * own * 100 <= beside * 99 { result > 100 }
  claim if 2 * own * 100 >= beside * 101 { result < 100 }

  (before, after) = neighbors_of(place)
  flesh = @patches[place].flesh
  lag = @patches[before].flesh + @patches[after].flesh - 2 * flesh
  (100 + 250 * lag / flesh).clamp(50, 160)
}

// What the gauge shows: the strain that a patch will be under by tonight, as a percentage.
pub fn Garden.strain_tonight(self, place: Place) -> Int {
  @patches[place].strain_after(@growth(place))
}

pub fn Garden.will_split(self, place: Place) -> Bool {
  not @patches[place].is_cracked and @strain_tonight(place) > 100
}

// Whether a chore would make any difference.
pub fn Garden.has_use_for(self, chore: Chore) -> Bool {
  match chore {
    :water => @bed.wetness(@sky()) < 100
    :water_sister => @sister.wetness(@sky()) < 100
    :shade(_) => true
    :heap(side) => @bed.shelter(side).heap < highest_heap
    :thin(place) => @leaves[place].size > 0
  }
}

// What a day's growing takes from the morning's work.
spec fn Garden.outlook(self) -> (Int, Int, Shelter, Shelter, List<Leaf>) {
  (@bed.wetness(@sky()), @sister.after_day(@sky()).moisture, @bed.left, @bed.right, @leaves)
}

pub fn Garden.apply(edit self, chore: Chore) {
  // No chore touches the turnip itself, so none can crack it before the gauge has been seen.
  claim @patches == old @patches and @day == old @day
  claim @weather == old @weather and @seed == old @seed and @vigors() == old @vigors()

  // A chore has a use exactly when the day would go differently for it.
  claim old @has_use_for(chore) == (@outlook() != old @outlook())

  // Grandpa's remedies for a coming split never make any patch's strain worse.
  spec is_remedy =
    chore is :thin(_) or (chore is :shade(side) and not old @bed.shelter(side).is_shaded)
  claim if is_remedy {
    every place: Place { @strain_tonight(place) <= (old self).strain_tonight(place) }
  }

  match chore {
    :water => @bed.moisture = min(@bed.moisture + canful, 100)
    :water_sister => @sister = @sister.watered()
    :shade(side) => @bed.shelter(side).is_shaded = not @bed.shelter(side).is_shaded
    :heap(side) => @bed.shelter(side).heap = min(@bed.shelter(side).heap + 1, highest_heap)
    :thin(place) => {
      @leaves[place].size = 0
      @sister = @sister.mulched()
    }
  }

  prove every place: Place { not is_remedy or @growth(place) <= (old self).growth(place) } by {
    if is_remedy { less_sugar_swells_less(old self, self, place) }
  }
}

proof fn less_sugar_swells_less(rich: Garden, poor: Garden, place: Place) {
  require poor.patches == rich.patches and poor.day == rich.day
  require poor.bed.swelling_percent(poor.sky()) == rich.bed.swelling_percent(rich.sky())
  require every leaf: Place { poor.sugar(leaf) <= rich.sugar(leaf) }
  claim poor.growth(place) <= rich.growth(place)

  prove poor.cracks() == rich.cracks()
  prove poor.appetite_percent(place) == rich.appetite_percent(place)
  prove 0 <= poor.sugar_kept(place) <= rich.sugar_kept(place)
}

pub fn Garden.after_day(self) -> Garden {
  proved require not @is_over()
  claim never panics
  claim result.day == @day + 1 and result.seed == @seed and result.weather == @weather
  claim result.vigors() == @vigors()

  // A crack opens where the flesh has outgrown the skin by more than it can stretch, and only
  // there.
  claim every place: Place {
    before = @patches[place]
    after = result.patches[place]
    after.is_cracked == (before.is_cracked or after.flesh - before.skin > before.stretch)
  }

  // No crack comes as a surprise, and no warning is a false alarm.
  claim every place: Place {
    result.patches[place].is_cracked == (@patches[place].is_cracked or @strain_tonight(place) > 100)
  }

  // What the gauge showed is the strain that the day really brought, rounded up.
  claim every place: Place {
    before = @patches[place]
    gap = result.patches[place].flesh - before.skin
    (@strain_tonight(place) - 1) * before.stretch
      < gap * 100
      <= @strain_tonight(place) * before.stretch
  }

  // Skin stiffens in harsh weather and softens in any other, as far as it can.
  claim every place: Place {
    before = @patches[place].stretch
    after = result.patches[place].stretch
    if @bed.weathering(@sky(), place) < 0 {
      after < before or after == stiffest
    } else {
      after > before or after == @seed.best_stretch()
    }
  }

  claim every place: Place { result.patches[place].skin >= @patches[place].skin }

  // A Growth is never negative, so flesh never shrinks either.
  claim every place: Place {
    result.patches[place].flesh == @patches[place].flesh + @growth(place)
  }

  Garden {
    ..copy self,
    day: @day + 1,
    bed: @bed.after_day(@sky()),
    leaves: @leaves.map(leaf => Leaf { ..leaf, size: min(leaf.size + leaf_growth, full_leaf) }),
    patches: List.filled_by(patch_count, place => @patch_after_day(place)),
    sister: @sister.after_day(@sky()),
  }
}

fn Garden.patch_after_day(self, place: Place) -> Patch {
  patch = @patches[place]
  stretch = patch.stretch + @bed.weathering(@sky(), place)
  patch.after_day(@growth(place), stretch.clamp(stiffest, @seed.best_stretch()))
}

pub fn Garden.cracks(self) -> Int { @patches.count(patch => patch.is_cracked) }

pub fn Garden.kilos(self) -> Int {
  claim never panics
  claim 1 <= result <= heaviest

  var bulk = 0
  for place, patch in @patches {
    invariant 0 <= bulk <= place * (heaviest * bulk_per_kilo / patch_count)

    bulk += bulk_of(patch)
  }

  max(bulk / bulk_per_kilo, 1)
}

// Each patch is a wedge of a ball. One that has cracked has wept away half of its weight.
fn bulk_of(patch: Patch) -> Int {
  size = patch.flesh / 10
  size * size * size * (if patch.is_cracked { 1 } else { 2 })
}

// How hard the ground holds on, in kilos. Heaped soil holds on too.
pub fn Garden.grip(self) -> Int {
  claim never panics
  claim result == 20 + @kilos() / 5 + Side.all.sum(side => 20 * @bed.shelter(side).heap)

  20 + @kilos() / 5 + 20 * (@bed.left.heap + @bed.right.heap)
}
