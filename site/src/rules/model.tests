// A plain model of a summer, which pins down the amounts that the claims leave open. It calls none
// of the rules, and takes only the weather and the leaves' vigor from the real garden.
import ./chore { Chore }
import ./garden { Garden }
import ./seed { Seed }
import ./weather { Sky }

// A list of two has the left side and then the right, and a list of twelve has the patches.
data Model {
  moisture: Int = 55,
  usual: Int = 55,
  heaps: List<Int> = [0, 0],
  shades: List<Bool> = [false, false],
  leaves: List<Int> = List.filled(12, 40),
  flesh: List<Int> = List.filled(12, 1500),
  skin: List<Int> = List.filled(12, 1500),
  stretch: List<Int>,
  cracked: List<Bool> = List.filled(12, false),
  sister_moisture: Int = 55,
  ripeness: Int = 0,
}

data Weather { rain: Int = 0, drying: Int, sun: List<Int> = [0, 0] }

table weather_of(sky: Sky) -> Weather {
  :cloudy      => Weather { drying: 5 }
  :morning_sun => Weather { drying: 10, sun: [2, 1] }
  :evening_sun => Weather { drying: 10, sun: [1, 2] }
  :scorcher    => Weather { drying: 18, sun: [3, 3] }
  :shower      => Weather { rain: 16, drying: 4 }
  :downpour    => Weather { rain: 55, drying: 4 }
}

// The day's rain is counted before the chores, as it is on the page.
fn Model.take_rain(edit self, sky: Sky) {
  @moisture = min(@moisture + weather_of(sky).rain, 100)
  @sister_moisture = min(@sister_moisture + weather_of(sky).rain, 100)
}

fn Model.do_chore(edit self, chore: Chore) {
  match chore {
    :water => @moisture = min(@moisture + 15, 100)
    :water_sister => @sister_moisture = min(@sister_moisture + 35, 100)
    :shade(side) => @shades[Int(side)] = not @shades[Int(side)]
    :heap(side) => @heaps[Int(side)] = min(@heaps[Int(side)] + 1, 2)
    :thin(place) => if @leaves[place] > 0 {
      @leaves[place] = 0
      @ripeness = min(@ripeness + 1, 90)
    }
  }
}

fn Model.growths(self, weather: Weather, seed: Seed, vigors: [Int]) -> List<Int> {
  sugars = List.filled_by(12, at => {
    light = if @shades[at / 6] { 70 } else { 85 + 12 * weather.sun[at / 6] }
    @leaves[at] * vigors[at] * light * (100 + 5 * seed.vigor) / 500_000
  })

  water = 30 + @moisture + 3 * max(@moisture - @usual - 15, 0)
  List.filled_by(12, at => {
    (last, next) = ((at + 11) % 12, (at + 1) % 12)
    var sugar = (sugars[last] + 4 * sugars[at] + sugars[next]) / 6
    sugar = sugar * (100 - 2 * @cracked.count(is_cracked => is_cracked)) / 100
    if @cracked[at] { sugar /= 2 }
    lag = @flesh[last] + @flesh[next] - 2 * @flesh[at]
    min(sugar * (100 + 250 * lag / @flesh[at]).clamp(50, 160) * water / 10_000, 2000)
  })
}

fn Model.pass_day(edit self, sky: Sky, seed: Seed, vigors: [Int]) {
  weather = weather_of(sky)
  growths = @growths(weather, seed, vigors)
  for at, growth in growths {
    heaps_to_bury = [3, 2, 1, 0, 0, 0, 0, 0, 0, 1, 2, 3][at]
    is_covered = @shades[at / 6] or @heaps[at / 6] >= heaps_to_bury
    harm = 3 * max(30 - @moisture, 0) + (if is_covered { 0 } else { 22 * weather.sun[at / 6] })
    @flesh[at] += growth
    gap = @flesh[at] - @skin[at]
    if gap > @stretch[at] { @cracked[at] = true }
    @stretch[at] += if harm == 0 { 25 } else { -harm }
    @stretch[at] = @stretch[at].clamp(350, 1000 + 60 * seed.suppleness)
    @skin[at] = @flesh[at] - (if @cracked[at] { 0 } else { min(gap * 2 / 3, @stretch[at]) })
    @leaves[at] = min(@leaves[at] + 11, 100)
  }

  @usual = (@usual + @moisture) / 2
  drying = weather.drying * (5 - @shades.count(is_up => is_up)) / 5
  @moisture = max(@moisture - drying * (@moisture + 50) / 100, 0)
  if sky == :downpour { @heaps = @heaps.map(heap => max(heap - 1, 0)) }

  if @sister_moisture >= 40 { @ripeness = min(@ripeness + 2, 90) }
  @sister_moisture = max(@sister_moisture - weather.drying - 3, 0)
}

fn Model.kilos(self) -> Int {
  wedges = List.filled_by(12, at => (@flesh[at] / 10).pow(3) * (if @cracked[at] { 1 } else { 2 }))
  max(wedges.sum() / 50_000_000, 1)
}

fn model_of(garden: Garden) -> Model {
  Model {
    moisture: garden.bed.moisture,
    usual: garden.bed.usual,
    heaps: [garden.bed.left.heap, garden.bed.right.heap],
    shades: [garden.bed.left.is_shaded, garden.bed.right.is_shaded],
    leaves: garden.leaves.map(leaf => Int(leaf.size)),
    flesh: garden.patches.map(patch => patch.flesh),
    skin: garden.patches.map(patch => patch.skin),
    stretch: garden.patches.map(patch => Int(patch.stretch)),
    cracked: garden.patches.map(patch => patch.is_cracked),
    sister_moisture: garden.sister.moisture,
    ripeness: garden.sister.ripeness,
  }
}

// The routine is repeated all summer, two entries a day, and none is a rest.
test "every morning of a summer agrees with a plain model" (
  seed: Seed,
  luck: u32,
  routine: List<Chore?>,
) {
  var garden = Garden(seed, luck)
  var model = Model { stretch: List.filled(12, 1000 + 60 * seed.suppleness) }
  vigors = garden.leaves.map(leaf => Int(leaf.vigor))
  for day, sky in copy garden.weather {
    model.take_rain(sky)
    for turn in 2 * day..2 * day + 2 {
      if routine.is_empty() { break }
      chore = routine[turn % routine.size] else continue
      before = copy model
      model.do_chore(chore)
      expect garden.has_use_for(chore) == (model != before)
      if model != before { garden.apply(chore) }
    }

    garden = garden.after_day()
    model.pass_day(sky, seed, vigors)
    expect model_of(garden) == model
    expect garden.kilos() == model.kilos() and garden.sister.pods() == model.ripeness / 30
  }
}
